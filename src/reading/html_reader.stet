// Finds the links in an index page, and the places where it could be cut.
import html
import html/scan
import ../image_maps { ImageMaps }
import ../nesting { Nesting }
import ../pages { Link, Page, Span }
import ../pictures { Member, Pictures }
import ../tables { Tables }
import ../urls { Address }
import ./breaks { Breaks }
import ./documents { Document, Written }
import ./embedded { spaces }
import ./enclosures { Enclosures }
import ./encodings
import ./heads { Head }

const text_break_spacing = 256  // Long text may be cut at a space after about this many bytes.

data Choice { url: Span, descriptor: Span }

data Srcset { value: Span, choices: List<Choice>, loads: Bool }

// What has been found in a page so far.
type Findings {
  document: Document,
  urls: List<Written> = [],
  srcsets: List<Srcset> = [],
  pictures: Pictures = Pictures(),
  base: Span? = none,
  ids: List<(Span, Size)> = [],         // each one's value, and the start of its tag
  link_names: List<(Span, Size)> = [],  // likewise, for `<a name>`
  waiting: List<Size> = [],             // the anchors that no picture or text has followed yet
  lead_ins: List<Span> = [],
  breaks: Breaks = Breaks(),
  maps: ImageMaps = ImageMaps(),
  head: Head = Head(),
  enclosures: Enclosures = Enclosures(),
  nesting: Nesting = Nesting(),
  tables: Tables = Tables(),
}

pub fn parse(path: Str, take file: List<u8>) -> Page {
  bytes = encodings.from_utf16(file) else file
  var found = Findings { document: Document(bytes) }, at = 0
  while at < bytes.size {
    at = match scan.markup_at(bytes, at) {
      :start_tag => found.read_element(bytes, at)
      :end_tag => found.read_end_tag(bytes, at)
      :empty_end_tag => at + "</>".size
      :comment => scan.comment(bytes, at).end
      :text => found.read_text(bytes, at)
    }
  }

  // Notices can only still be waiting for the end of a link that's never closed.
  found.pictures.place_notices(bytes.size)

  // If the base is on another site, so is every link, and so would be one to the next sheet.
  base = found.base_path(path)
  links: List<Link> = if base is some(it) { found.links(path, it, bytes) } else { [] }
  anchors = found.anchors()
  Page {
    bytes,
    links,
    anchors,
    breaks: if base is none { [] } else { found.breaks.places },
    lead_ins: take found.lead_ins,
    elements: found.nesting.elements,
    table_parts: found.tables.parts,
    map_uses: found.maps.uses(),
    body_start: found.head.end(),
    is_utf8: found.document.encoding.is_utf8,
  }
}

fn Findings.read_text(edit self, bytes: [u8], start: Size) -> Size {
  end = scan.text_end(bytes, start)
  @head.read_text(bytes[start..end], end)

  var at = start
  while at + text_break_spacing < end
      and bytes[at + text_break_spacing..end].find_in(spaces) is some(distance) {
    cut = at + text_break_spacing + distance
    @show_text(Span { start: at, end: cut })
    @add_break(cut)
    at = cut
  }

  @show_text(Span { start: at, end })
  end
}

fn Findings.show_text(edit self, text: Span) {
  if not @waiting.is_empty() and not @document.value_of(text).is_blank() { @show(text.start) }
}

// Notes a picture or some text, which is what the anchors that are waiting mark.
fn Findings.show(edit self, at: Size) {
  if @waiting.is_empty() or @enclosures.is_inert() { return }
  for start in replace(edit @waiting, []) { @lead_ins.push(Span { start, end: at }) }
}

fn Findings.read_end_tag(edit self, bytes: [u8], start: Size) -> Size {
  var attributes = List<scan.Attribute>()
  name_start = start + "</".size
  tag = scan.tag(bytes, name_start, edit attributes) else return bytes.size
  element = bytes[name_start..tag.name_end].utf8_lossy().lower_ascii()
  @enclosures.end(element)
  if element == "map" { @end_map(tag.end) }
  if element == "picture" { @pictures.end_picture() }
  @nesting.end(element, tag.end)
  if tables.kind_of(element) is some(kind) and not @enclosures.is_inert() {
    @tables.end(kind, name_start)
  }

  @place_notices(tag.end)
  @head.read_end_tag(element, tag.end)
  tag.end
}

// Reads a start tag, and any text after it that can't hold tags. Returns where that ends.
fn Findings.read_element(edit self, bytes: [u8], start: Size) -> Size {
  var attributes = List<scan.Attribute>()
  tag = scan.tag(bytes, start + 1, edit attributes) else return bytes.size
  element = bytes[start + 1..tag.name_end].utf8_lossy().lower_ascii()
  is_refresh = element == "meta" and has_value(bytes, attributes, "refresh")
  is_style_or_icon = element == "link" and @has_style_or_icon_rel(bytes, attributes)
  is_image =
    element == "img" or (element == "input" and @keywords(bytes, attributes, "type") == "image")

  // A link ends the one before it, even if that was never closed.
  if element == "a" and @enclosures.is_innermost("a") { @enclosures.end("a") }
  @place_notices(start)
  @add_break(start)
  if not html.is_void(element) {
    @breaks.start_element(Span { start, end: tag.end })
    if not (tag.is_self_closing and @enclosures.follows_xml(element)) {
      @nesting.start(element, Span { start: start + 1, end: tag.name_end }, tag.end)
    }
  }

  if tables.kind_of(element) is some(kind) and not @enclosures.is_inert() {
    @tables.start(kind, start)
  }

  @head.read_start_tag(element, Span { start, end: tag.end })
  if enclosures.is_kept_whole(element) and not tag.is_self_closing { @enclosures.start(element) }
  if element == "map" {
    @maps.start(Span { start, end: tag.end }, @enclosures.depth())
  }

  if element == "area" { @extend_map(tag.end) }
  if element == "picture" {
    @pictures.start_picture()
    @waiting.push(start)  // Like an anchor, its sources are no use without the image after them.
  }

  var picture_urls = List<Span>()
  for attribute in attributes {
    value = Span { start: attribute.value_start, end: attribute.value_end }
    match bytes[attribute.name_start..attribute.name_end].utf8_lossy().lower_ascii() {
      "href" if element == "base" => @base = @base else value
      "href" if element == "a" => {
        @urls.push(Written { span: value })
        @enclosures.start(element)
      }
      "src" if is_image => {
        @urls.push(Written { span: value, loads: true })
        picture_urls.push(value)
      }
      "id" => {
        @ids.push((value, start))
        @waiting.push(start)
        if element == "map" { @maps.add_name(@document.value_of(value)) }
      }
      "name" if element == "a" => {
        @link_names.push((value, start))
        @waiting.push(start)
      }
      "name" if element == "map" => @maps.add_name(@document.value_of(value))
      "usemap" if @document.value_of(value).cut('#').1 is some(name) => {
        @maps.add_picture(start, name)

        // Its map takes room, so what follows may have to go on the next sheet.
        @add_break(tag.end)
      }
      "href" if element == "link" => @urls.push(Written { span: value, loads: is_style_or_icon })
      "href" | "xlink:href" =>
        @urls.push(Written { span: value, loads: element is "image" | "use" })
      "action" | "formaction" => @urls.push(Written { span: value })
      "src" | "poster" | "background" => @urls.push(Written { span: value, loads: true })
      "data" if element == "object" => @urls.push(Written { span: value, loads: true })
      "content" if is_refresh => @add_urls(Written { span: value }, embedded.in_refresh)
      "content" if element == "meta" and has_value(bytes, attributes, "content-type") =>
        @document.encoding.declare_by_meta(bytes[start..tag.end])
      "charset" if element == "meta" => @document.encoding.declare_by_meta(bytes[start..tag.end])
      "srcset" => picture_urls.append(@add_srcset(value, loads: true))
      "imagesrcset" if element == "link" => _ = @add_srcset(value, loads: false)
      "style" => @add_urls(Written { span: value, is_css: true }, embedded.in_css)
      else => {}
    }
  }

  if is_image {
    @pictures.add_image(picture_urls)
  } else if element == "source" {
    @pictures.add_source(picture_urls)
  }

  if is_image or element is "svg" | "object" | "embed" | "video" { @show(start) }
  @place_notices(tag.end)
  if element is not ("script" | "style" | "title" | "textarea" | "xmp") { return tag.end }

  // A drawing follows XML's rules, so `<title/>` is empty there, and a style may have references.
  is_in_drawing = @enclosures.has("svg")
  if is_in_drawing and tag.is_self_closing { return tag.end }
  end = scan.raw_text_end(bytes, tag.end, element)
  if element is "textarea" | "xmp" { @show_text(Span { start: tag.end, end }) }
  if element == "style" {
    css = Written {
      span: Span { start: tag.end, end },
      has_references: is_in_drawing,
      is_css: true,
    }

    @add_urls(css, embedded.in_css)
  }

  end
}

fn has_value(bytes: [u8], attributes: [scan.Attribute], value: Str) -> Bool {
  attributes.any(it => bytes[it.value_start..it.value_end].equals_no_case_ascii(value))
}

fn Findings.has_style_or_icon_rel(self, bytes: [u8], attributes: [scan.Attribute]) -> Bool {
  @keywords(bytes, attributes, "rel").words().any(word => word is "stylesheet" | "icon")
}

// Returns an attribute's value in lower case. As in a browser, only the first with that name
// counts.
fn Findings.keywords(self, bytes: [u8], attributes: [scan.Attribute], name: Str) -> Text {
  found = attributes.first_where(it => bytes[it.name_start..it.name_end].equals_no_case_ascii(name))
    else return ""
  @document.value_of(Span { start: found.value_start, end: found.value_end }).lower_ascii()
}

fn Findings.add_break(edit self, at: Size) {
  if @enclosures.depth() == 0 { @breaks.offer(at) }
}

// A notice is a link, so it would end any other that it was put inside.
fn Findings.place_notices(edit self, at: Size) {
  if not @pictures.are_placed() and not @enclosures.has("a") { @pictures.place_notices(at) }
}

// An image map is never cut.
fn Findings.extend_map(edit self, end: Size) {
  start = @maps.extend_to(end) else return
  @breaks.remove_after(start)
}

fn Findings.end_map(edit self, end: Size) {
  @extend_map(end)
  if @maps.end() is some(depth) { @enclosures.end_from(depth) }
}

// Adds the URLs that `find` finds in this stretch of the page.
fn Findings.add_urls(edit self, text: Written, find: fn([u8]) -> List<Span>) {
  @urls.append(@document.urls_in(text, find))
}

// Returns its URLs.
fn Findings.add_srcset(edit self, value: Span, loads: Bool) -> List<Span> {
  spans = @document.urls_in(Written { span: value }, embedded.in_srcset).map(it => it.span)
  choices = spans.chunks(2).map(pair => Choice { url: pair[0], descriptor: pair[1] })
  if not choices.is_empty() { @srcsets.push(Srcset { value, choices, loads }) }
  choices.map(choice => choice.url)
}

// Returns the path that the page's links start from, or none if that's on another site.
fn Findings.base_path(self, path: Str) -> Text? {
  span = @base else return path
  urls.resolve(path, @document.value_of(span))?.path
}

fn Findings.links(self, path: Str, base: Str, bytes: [u8]) -> List<Link> {
  var links = List<Link>()

  // The adjusted links are written from the page itself, so that becomes the base.
  if @base is some(span) and span.start < span.end {
    links.push(Link { span, address: Address { path, suffix: "#", fragment: "" } })
  }

  for url in @urls { links.push(@document.link_at(url, base) else continue) }

  for srcset in @srcsets {
    addresses = srcset.choices.map(choice => urls.resolve(base, @document.value_of(choice.url)))
    links.append(srcset.links(bytes, addresses, Address { path }))
  }

  for element in @pictures.elements {
    span = Span { start: element.notices_at, end: element.notices_at }
    addresses = element.urls.filter_map(url => urls.resolve(base, @document.value_of(url)))
    paths = Frozen.of(addresses.map(address => some(copy address.path)))
    for number, address in addresses {
      links.push(Link { span, address, role: :notice(Member { paths, number }) })
    }
  }

  links.sort_by(link => link.span.start)
  links
}

// `addresses` has one for each choice. What belongs to no one choice gets the page's `own`.
fn Srcset.links(self, bytes: [u8], addresses: [Address?], own: Address) -> List<Link> {
  paths = Frozen.of(addresses.map(address => address.map(it => copy it.path)))
  var links = List<Link>()
  if bytes[@value.start - 1] is not ('"' | '\'') {
    span = Span { start: @value.start, end: @choices[0].url.start }
    links.push(Link { span, address: own, role: :quotes(paths) })
  }

  for number, choice in @choices {
    next = @choices.get(number + 1)
    end = if next is none { @value.end } else { choice.descriptor.end }
    if addresses[number] is some(address) {
      links.push(Link { span: choice.url, address, loads: @loads, role: :choice })
      links.push(Link { span: Span { start: choice.url.end, end }, address, role: :descriptor })
    }

    if next is some(later) {
      span = Span { start: end, end: later.url.start }
      links.push(Link { span, address: own, role: :comma(Member { paths, number }) })
    }
  }

  links
}

// A browser prefers an id to a link's name, and tries a fragment both with and without its escapes.
// An empty one is always the top of the page.
fn Findings.anchors(self) -> Map<Text, Size> {
  var anchors = Map<Text, Size>()
  for (span, at) in @ids + @link_names {
    if span.start == span.end { continue }
    name = @document.value_of(span)
    _ = anchors.get_or_insert(name, at)
    _ = anchors.get_or_insert(urls.decode(name), at)
  }

  anchors
}
