// Writes the page that stands in for a file that was split into parts.
import ./pages { Link, Page, Slot, Span }
import ./tree
import ./urls { Address }

// These keep each line short enough for the smallest sheet.
const max_label_size = 50
const max_suffix_size = 256

const head = "<!doctype html>\n<meta charset=\"utf-8\">\n<title>A file in parts</title>\n<body>\n"

data Draft { bytes: List<u8>, slots: List<Slot> = [], breaks: List<Size> = [] }

// The parts are in the same folder as this page. If the file is itself a page, pass its working
// links as `links`, so that they can still be followed on the device.
pub fn page(source: Str, part_names: [Text], links: [Address]) -> Page {
  claim result.anchors.is_empty() and result.slots.size == links.size

  var contents = Draft { bytes: copy head.bytes }
  contents.bytes.extend(
    "<p>{label(source)} is too large for this device. Join these parts, in order, to get it.</p>\n"
  )
  for i, name in part_names {
    contents.breaks.push(contents.bytes.size)
    contents.bytes.extend(
      "<p><a download href=\"{name.percent_encode()}\">Part {i + 1} of {part_names.size}</a></p>\n"
    )
  }

  if not links.is_empty() { contents.bytes.extend("<p>It has these links.</p>\n") }
  for address in links { add_link(edit contents, address) }

  Page {
    bytes: take contents.bytes,
    slots: take contents.slots,
    anchors: Map(),
    breaks: take contents.breaks,
    body_start: head.size,
    is_utf8: true,
  }
}

fn add_link(edit contents: Draft, take address: Address) {
  contents.breaks.push(contents.bytes.size)
  contents.bytes.extend("<p><a href=\"")
  span = Span { start: contents.bytes.size, end: contents.bytes.size }
  contents.bytes.extend("\">{label(address.path.trim_suffix("/"))}</a></p>\n")
  short = if address.suffix.size <= max_suffix_size {
    address
  } else {
    Address { path: address.path }
  }

  contents.slots.push(Slot { span, content: :link(Link { address: short }) })
}

fn label(path: Str) -> Text {
  if path.is_empty() { return "/" }
  tree.name(path).first_bytes(max_label_size).replace("&", "&amp;").replace("<", "&lt;")
}
