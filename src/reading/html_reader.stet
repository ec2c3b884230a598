// Reads an index page from start to end. Each thing that's looked for has a type of its own, and
// this module tells them what it meets, in the order that they need.
//
// Three of them follow open elements, and no one would do for another. Pages are often badly
// nested, and each has to err in its own way:
// - `Enclosures` says where the page mustn't be cut. An end tag also ends all that was left open
//   inside it, or one stray tag in a link would leave no place to cut the rest.
// - `Nesting` says which end tags a sheet needs. An element stays open unless it has plainly ended,
//   since a spare end tag is harmless, but a missing one may hide the link to the next sheet.
// - `Tables` says which start tags a sheet needs. Those would show if they were wrong, so it does
//   just what a browser does, and even adds the rows and groups that the page leaves out.
import html
import html/scan
import ../image_maps { ImageMaps }
import ../nesting { Nesting }
import ../pages { Page, Span }
import ../split_pictures { Pictures }
import ../tables { Tables }
import ./anchors { Anchors }
import ./breaks { Breaks }
import ./documents { Document }
import ./embedded { spaces }
import ./enclosures { Enclosures }
import ./encodings
import ./heads { Head }
import ./html_links { Links }
import ./tags { Tag }

const text_break_spacing = 256  // Long text may be cut at a space after about this many bytes.

type Reader {
  document: Document,
  head: Head = Head(),
  links: Links = Links(),
  pictures: Pictures = Pictures(),
  anchors: Anchors = Anchors(),
  maps: ImageMaps = ImageMaps(),
  breaks: Breaks = Breaks(),
  enclosures: Enclosures = Enclosures(),
  nesting: Nesting = Nesting(),
  tables: Tables = Tables(),
}

pub fn parse(path: Str, take file: List<u8>) -> Page {
  bytes = encodings.from_utf16(file) else file
  var reader = Reader { document: Document(bytes) }
  reader.read_all()

  // If the base is on another site, so is every link, and so would be one to the next sheet.
  base = reader.links.base_path(reader.document, path)
  Page {
    slots: if base is some(it) {
      reader.links.slots(reader.document, path, it, reader.pictures)
    } else {
      []
    },
    anchors: reader.anchors.by_fragment(reader.document),
    breaks: if base is none { [] } else { reader.breaks.places },
    lead_ins: reader.anchors.lead_ins,
    elements: reader.nesting.elements,
    table_parts: reader.tables.parts,
    map_uses: reader.maps.uses(),
    body_start: reader.head.end(),
    is_utf8: reader.document.encoding.is_utf8,
    bytes,
  }
}

fn Reader.read_all(edit self) {
  bytes = @document.bytes
  var at = 0
  while at < bytes.size {
    at = match scan.markup_at(bytes, at) {
      :start_tag => @read_element(tags.start_tag_at(bytes, at) else break)
      :end_tag => @read_end_tag(tags.end_tag_at(bytes, at) else break)
      :empty_end_tag => at + "</>".size
      :comment => scan.comment(bytes, at).end
      :text => @read_text(Span { start: at, end: scan.text_end(bytes, at) })
    }
  }

  // Any notices that are left were waiting for the end of a link that's never closed.
  @pictures.place_notices(bytes.size)
}

// Reads a start tag, and any text after it that can't hold tags. Like the other `read` methods that
// return a place, it returns where the reading goes on.
fn Reader.read_element(edit self, tag: Tag) -> Size {
  // These are about the place before the tag, so they come before its element is opened.
  if tag.element == "a" { @end_unclosed_link(tag.span.start) }
  @add_break(tag.span.start)

  @open_element(tag)
  @read_attributes_in_order(tag)

  // A picture may have an anchor itself, so the anchors come first.
  @anchors.read_tag(tag)
  is_image = tag.is_image(@document)
  if is_image or tag.element is "svg" | "object" | "embed" | "video" { @show(tag.span.start) }

  picture_urls = @links.read_tag(@document, tag)
  match tag.element {
    "picture" => @pictures.start_picture()
    "source" => @pictures.add_source(picture_urls)
    else => if is_image { @pictures.add_image(picture_urls) }
  }

  // This is about the place after the tag, so it comes last.
  @place_notices(tag.span.end)
  if tag.element is "script" | "style" | "title" | "textarea" | "xmp" {
    @read_raw_text(tag)
  } else {
    tag.span.end
  }
}

// A link ends the one before it. The notices for that one's pictures go between the two.
fn Reader.end_unclosed_link(edit self, at: Size) {
  if not @enclosures.is_innermost("a") { return }
  @enclosures.end("a")
  @place_notices(at)
}

// None of these steps depends on another.
fn Reader.open_element(edit self, tag: Tag) {
  element = tag.element
  @head.read_start_tag(element, tag.span)
  if not html.is_void(element) {
    @breaks.start_element(tag.span)
    if not (tag.is_self_closing and @enclosures.follows_xml(element)) {
      @nesting.start(element, tag.name_span, tag.span.end)
    }
  }

  if tables.kind_of(element) is some(kind) and not @enclosures.is_inert() {
    @tables.start(kind, tag.span.start)
  }

  if enclosures.is_kept_whole(element) and not tag.is_self_closing { @enclosures.start(element) }
  if element == "map" { @maps.start(tag.span, @enclosures.depth()) }
  if element == "area" { @extend_map(tag.span.end) }
}

// Reads the attributes that affect each other: a map's name is decoded by the encoding that has
// been declared so far, and there's no break once a link has begun.
fn Reader.read_attributes_in_order(edit self, tag: Tag) {
  for attribute in tag.attributes {
    match attribute.name {
      "href" if tag.element == "a" => @enclosures.start("a")
      "id" | "name" if tag.element == "map" => @maps.add_name(@document.value_of(attribute.value))
      "usemap" if @document.value_of(attribute.value).cut('#').1 is some(name) => {
        @maps.add_picture(tag.span.start, name)

        // Its map takes room, so what follows may have to go on the next sheet.
        @add_break(tag.span.end)
      }
      name if tag.declares_encoding(@document, name) => @document.declare_encoding(tag.span)
      else => {}
    }
  }
}

fn Reader.read_raw_text(edit self, tag: Tag) -> Size {
  // A drawing follows XML's rules, so `<title/>` is empty there, and a style may have references.
  is_in_drawing = @enclosures.has("svg")
  start = tag.span.end
  if is_in_drawing and tag.is_self_closing { return start }

  text = Span { start, end: scan.raw_text_end(@document.bytes, start, tag.element) }
  if tag.element is "textarea" | "xmp" { @show_text(text) }
  if tag.element == "style" {
    @links.read_css(@document, text, has_references: is_in_drawing)
  }

  text.end
}

fn Reader.read_end_tag(edit self, tag: tags.EndTag) -> Size {
  element = tag.element
  @head.read_end_tag(element, tag.end)
  @enclosures.end(element)
  @nesting.end(element, tag.end)
  if tables.kind_of(element) is some(kind) and not @enclosures.is_inert() {
    @tables.end(kind, tag.name_start)
  }

  if element == "map" { @end_map(tag.end) }
  if element == "picture" { @pictures.end_picture() }

  // This comes last, since the tag may have ended a link or a `<picture>`.
  @place_notices(tag.end)
  tag.end
}

fn Reader.read_text(edit self, text: Span) -> Size {
  @head.read_text(@document.bytes_of(text), text.end)

  var at = text.start
  while at + text_break_spacing < text.end
      and @document.bytes[at + text_break_spacing..text.end].find_in(spaces) is some(distance) {
    cut = at + text_break_spacing + distance
    @show_text(Span { start: at, end: cut })
    @add_break(cut)
    at = cut
  }

  @show_text(Span { start: at, end: text.end })
  text.end
}

// ## Rules that join two things that are looked for

// An anchor never marks white space.
fn Reader.show_text(edit self, text: Span) {
  if @anchors.are_waiting() and not @document.value_of(text).is_blank() { @show(text.start) }
}

// Nor does it mark what a browser leaves out.
fn Reader.show(edit self, at: Size) {
  if not @enclosures.is_inert() { @anchors.mark(at) }
}

fn Reader.add_break(edit self, at: Size) {
  if @enclosures.depth() == 0 { @breaks.offer(at) }
}

// A notice is a link, so it would end any other that it was put inside.
fn Reader.place_notices(edit self, at: Size) {
  if not @pictures.are_placed() and not @enclosures.has("a") { @pictures.place_notices(at) }
}

// An image map is never cut. It may never be closed, so its breaks are removed as it grows.
fn Reader.extend_map(edit self, end: Size) {
  if @maps.extend_to(end) is some(start) { @breaks.remove_after(start) }
}

// That also ends any link that was left open in the map.
fn Reader.end_map(edit self, end: Size) {
  @extend_map(end)
  if @maps.end() is some(depth) { @enclosures.end_from(depth) }
}
