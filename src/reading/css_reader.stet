// Finds the links in a style sheet. It has no anchors, and no place to cut it.
import ../pages { Page, Slot, Span, Units }
import ./documents { Document, Written }
import ./embedded
import ./encodings

pub fn parse(path: Str, take bytes: List<u8>) -> Page {
  slots = if encodings.from_utf16(bytes) is some(css) {
    slots_in_utf16(path, css, encodings.units_of(bytes))
  } else {
    slots_in(path, bytes)
  }

  is_utf8 = bytes.utf8() is not none
  Page { bytes, slots, anchors: Map(), breaks: [], body_start: 0, is_utf8 }
}

fn slots_in(path: Str, css: [u8]) -> List<Slot> {
  var document = Document(css)
  if css.strip_prefix("@charset \"") is some(rest) {
    document.encoding.declare_by_name(rest.cut('"').0)
  }

  whole = Written { span: Span { start: 0, end: css.size }, has_references: false, is_css: true }
  document.urls_in(whole, embedded.in_css).filter_map(url => document.slot_for(url, path))
}

// Finds the slots in `css`, which is a copy in UTF-8, and returns where each is in the original.
fn slots_in_utf16(path: Str, css: [u8], units: Units) -> List<Slot> {
  var origins = List<Size>(), at: Size = 0
  for c in css.utf8_lossy().chars {
    origins.grow_by(c.utf8_size(), at)
    at += if Int(c) > 0xffff { 4 } else { 2 }
  }

  origins.push(at)
  slots_in(path, css).map(slot => Slot {
    ..slot,
    span: Span { start: origins[slot.span.start], end: origins[slot.span.end] },
    units,
  })
}
