// Finds the links in an index page, and the places where it could be cut. It works on the page's
// bytes, so that everything else can be delivered just as it is, in whatever encoding it has. A
// style sheet is a page too, with links but no place to cut it.
part proofs/pages

import html
import extra/mime
import html/scan
import ./embedded
import ./image_maps { ImageMaps, MapUse }
import ./nesting { Element, Nesting }
import ./pictures { Member, Pictures }
import ./spelling
import ./tables { Tables }
import ./tree
import ./urls { Address }

pub const byte_order_mark = "\u{feff}"

pub const spaces = ascii_set(" \t\n\r\u{c}")
const text_break_spacing = 256  // Long text may be cut at a space after about this many bytes.
const max_tags_in_a_row = 16  // So may a longer run of start tags, each of which needs an end tag.

// The bytes of a page from `start` up to `end`.
pub data Span { start: Size, end: Size }

pub data Link {
  span: Span,
  address: Address,
  loads: Bool = false,  // Its target is loaded along with the page, as a picture is.
  role: Role = :url,
  units: Units = :bytes,
}

// What a link's span has. Those that aren't URLs only change if a picture is split.
pub type Role =
  | url
  | choice                       // a URL in a `srcset`
  | descriptor                   // its width or density
  | comma(Member)                // what's between that and the next choice
  | quotes(Frozen<List<Text?>>)  // the start of a `srcset` that has none, and so can't be empty
  | notice(Member)               // nothing, at the place for a link to a picture's parts

pub fn Link.is_url(self) -> Bool { @role is :url | :choice }

// How a link's characters are written. Only a style sheet stays in UTF-16.
pub type Units = bytes | utf16_be | utf16_le

pub data Page {
  bytes: List<u8>,
  links: List<Link>,          // those into the collection, in order
  anchors: Map<Text, Size>,   // where each fragment leads
  breaks: List<Size>,         // where the page may be cut, in order
  lead_ins: List<Span> = [],  // from each anchor to the first picture or text in it or after it
  elements: List<Element> = [],
  table_parts: List<tables.Part> = [],
  map_uses: List<MapUse> = [],
  body_start: Size,  // where the head ends
  is_utf8: Bool,
}
  where are_in_order(links, bytes.size)
    and breaks.is_sorted()
    and breaks.all(at => at <= bytes.size)

fn are_in_order(links: [Link], page_size: Size) -> Bool {
  every i, link in links {
    0 < link.span.end <= page_size
      and link.span.start <= link.span.end
      and (i == 0 or links[i - 1].span.end <= link.span.start)
  }
}

pub fn is_page(path: Str) -> Bool {
  is_style_sheet(path)
    or spelling.split_extension(tree.name(path)).1.lower_ascii() is ".html" | ".htm"
}

pub fn is_style_sheet(path: Str) -> Bool { path.bytes.last_items(4).equals_no_case_ascii(".css") }

// Appends some of the page to `out`. Each link is replaced by what `adjust` returns, if anything.
pub fn Page.write(self, edit out: List<u8>, span: Span, adjust: fn(Link) -> Text?) {
  // **Only links change.**
  claim out == old out + @adjusted(span, adjust)
  claim out.size == old out.size + @size_with(span, link => link.growth(adjust(link)))
  claim every link in @links_of(span) { link.url_from(adjust) returns _ }

  var at = span.start
  links = @links_in(span)
  for done, link in links {
    invariant every end: Int {
      if at <= end <= @bytes.size {
        out + @bytes[at..end]
          == old out + @replaced(span.start, end, links[..done], links.map(adjust))
      }
    }

    invariant every i in 0..done { links[i].url_from(adjust) returns _ }

    url = link.url_from(adjust) else continue
    out.extend(@bytes[at..link.span.start])
    link.units.write(edit out, url)
    at = link.span.end
  }

  out.extend(@bytes[at..span.end])
}

// An adjusted URL is all ASCII, so each of its bytes is a character.
fn Units.write(self, edit out: List<u8>, url: [u8]) {
  claim out == old out + @spelled(url)
  claim out.size == old out.size + @size_of(url.size)

  if self is :bytes { return out.extend(url) }
  for c in url {
    out.extend(if self is :utf16_be { [0, c] } else { [c, 0] })
  }
}

spec fn Units.spelled(self, url: [u8]) -> [u8] {
  match self {
    :bytes => url
    :utf16_be => url.flat_map(c => [0, c])
    :utf16_le => url.flat_map(c => [c, 0])
  }
}

// This stretch of the page, with each of its links replaced by what `adjust` returns, if anything.
pub spec fn Page.adjusted(self, span: Span, adjust: fn(Link) -> Text?) -> [u8] {
  @replaced(span.start, span.end, @links_of(span), @links_of(span).map(adjust))
}

pub spec fn Page.replaced(self, start: Int, end: Int, links: [Link], texts: [Text?]) -> [u8] {
  link = links.last() else return @between(start, end)
  last = links.size - 1
  url = texts.get(last) else none
  if url is some(text) {
    @replaced(start, link.span.start, links[..last], texts)
      + link.units.spelled(text)
      + @between(link.span.end, end)
  } else {
    @replaced(start, end, links[..last], texts)
  }
}

spec fn Page.between(self, start: Int, end: Int) -> [u8] {
  if 0 <= start <= end <= @bytes.size { @bytes[start..end] } else { [] }
}

// Returns how many bytes `write` would append.
pub fn Page.size_of(self, span: Span, adjust: fn(Link) -> Text?) -> Int {
  claim result == @size_with(span, link => link.growth(adjust(link)))
  claim every link in @links_of(span) { link.url_from(adjust) returns _ }

  var size = span.end - span.start
  for link in @links_in(span) {
    if link.url_from(adjust) is some(url) {
      size += (if link.units is :bytes { url.size } else { 2 * url.size })
        - (link.span.end - link.span.start)
    }
  }

  size
}

// A claim can only say that `adjust` returned if it's called through a function with a name.
pub fn Link.url_from(self, adjust: fn(Link) -> Text?) -> Text? { adjust(self) }

pub fn Page.head(self) -> Span { Span { start: 0, end: @body_start } }

// Returns the tags that end whatever this stretch of the page leaves open.
pub fn Page.end_tags(self, span: Span) -> List<u8> { nesting.end_tags(@bytes, @elements, span) }

pub fn Page.whole(self) -> Span { Span { start: 0, end: @bytes.size } }

fn Page.links_in(self, span: Span) -> [Link] {
  claim result == @links_of(span)

  proof ends_are_in_order(self)
  first = @links.partition_point(link => link.span.end <= span.start)
  @links[first..@links.partition_point(link => link.span.end <= span.end)]
}

// The links that end in this stretch of the page.
pub spec fn Page.links_of(self, span: Span) -> [Link] {
  @links.filter(link => span.start < link.span.end <= span.end)
}

// A stretch of a page, and the escapes that it may have: HTML's, as in `&amp;`, and CSS's.
data Written { span: Span, has_references: Bool = true, is_css: Bool = false, loads: Bool = false }

data Choice { url: Span, descriptor: Span }

data Srcset { value: Span, choices: List<Choice>, loads: Bool }

// What has been found in a page so far.
type Findings {
  is_utf8: Bool,
  charset_tag: Text? = none,  // the `<meta>` that declares the page's encoding
  urls: List<Written> = [],
  srcsets: List<Srcset> = [],
  pictures: Pictures = Pictures(),
  base: Span? = none,
  ids: List<(Span, Size)> = [],         // each one's value, and the start of its tag
  link_names: List<(Span, Size)> = [],  // likewise, for `<a name>`
  waiting: List<Size> = [],             // the anchors that no picture or text has followed yet
  lead_ins: List<Span> = [],
  breaks: List<Size> = [],
  maps: ImageMaps = ImageMaps(),
  body_tag_end: Size? = none,
  head_tag_end: Size? = none,
  first_content: Size? = none,  // the first text or element that can't be in a head
  kept_whole: List<Text> = [],  // the open elements that mustn't be cut, outermost first
  inert_depth: Size = 0,        // where the outermost inert one is among those, if there is one
  contents_start: Size = 0,     // where the contents of the latest element begin
  tags_in_a_row: Size = 0,      // how many start tags lead up to that, with nothing between
  nesting: Nesting = Nesting(),
  tables: Tables = Tables(),
}

pub fn parse(path: Str, take file: List<u8>) -> Page {
  if is_style_sheet(path) { parse_css(path, file) } else { parse_html(path, file) }
}

fn parse_css(path: Str, take bytes: List<u8>) -> Page {
  links = if from_utf16(bytes) is some(css) {
    utf16_css_links(path, css, units_of(bytes))
  } else {
    css_links(path, bytes)
  }

  is_utf8 = bytes.utf8() is not none
  Page { bytes, links, anchors: Map(), breaks: [], body_start: 0, is_utf8 }
}

fn css_links(path: Str, css: [u8]) -> List<Link> {
  var found = Findings { is_utf8: css.utf8() is not none }
  if css.strip_prefix("@charset \"") is some(rest) {
    found.declare_charset(concat(["<meta charset=\"", rest.cut('"').0, "\">"]))
  }

  whole = Written { span: Span { start: 0, end: css.size }, has_references: false, is_css: true }
  found.add_urls(css, whole, embedded.in_css)
  found.links(path, path, css)
}

// Finds the links in `css`, which is a copy in UTF-8, and returns where each is in the original.
fn utf16_css_links(path: Str, css: [u8], units: Units) -> List<Link> {
  var origins = List<Size>(), at: Size = 0
  for c in css.utf8_lossy().chars {
    origins.grow_by(c.utf8_size(), at)
    at += if Int(c) > 0xffff { 4 } else { 2 }
  }

  origins.push(at)
  css_links(path, css).map(link => Link {
    ..link,
    span: Span { start: origins[link.span.start], end: origins[link.span.end] },
    units,
  })
}

fn parse_html(path: Str, take file: List<u8>) -> Page {
  bytes = from_utf16(file) else file
  var found = Findings { is_utf8: bytes.utf8() is not none }, at = 0
  while at < bytes.size {
    at = match scan.markup_at(bytes, at) {
      :start_tag => found.read_element(bytes, at)
      :end_tag => found.read_end_tag(bytes, at)
      :empty_end_tag => at + "</>".size
      :comment => scan.comment(bytes, at).end
      :text => found.read_text(bytes, at)
    }
  }

  found.kept_whole.clear()
  found.place_notices(bytes.size)

  // If the base is on another site, so is every link, and so would be one to the next sheet.
  base = found.base_path(path, bytes)
  if base is none { found.breaks.clear() }
  links: List<Link> = if base is some(it) { found.links(path, it, bytes) } else { [] }
  anchors = found.anchors(bytes)
  Page {
    bytes,
    links,
    anchors,
    breaks: take found.breaks,
    lead_ins: take found.lead_ins,
    elements: found.nesting.elements,
    table_parts: found.tables.parts,
    map_uses: found.maps.uses(),
    body_start: found.body_tag_end else found.head_tag_end else found.first_content else 0,
    is_utf8: found.is_utf8,
  }
}

fn units_of(file: [u8]) -> Units {
  if file.be16(0) == 0xfeff {
    :utf16_be
  } else if file.le16(0) == 0xfeff {
    :utf16_le
  } else {
    :bytes
  }
}

// UTF-16 is the one encoding that doesn't write tags in ASCII. The byte order mark is converted
// too, so a browser will take the result for UTF-8, whatever the page says.
fn from_utf16(file: [u8]) -> List<u8>? {
  units = units_of(file)
  if units is :bytes { return none }
  codes =
    file.chunks(2).filter_map(pair => if units is :utf16_be { pair.be16(0) } else { pair.le16(0) })
  Text.from_utf16(codes).into_bytes()
}

fn Findings.read_text(edit self, bytes: [u8], start: Size) -> Size {
  end = scan.text_end(bytes, start)
  words = (bytes[start..end].strip_prefix(byte_order_mark) else bytes[start..end]).trim_start()
  if not words.is_empty() { @first_content = @first_content else (end - words.size) }

  var at = start
  while at + text_break_spacing < end
      and bytes[at + text_break_spacing..end].find_in(spaces) is some(distance) {
    cut = at + text_break_spacing + distance
    @show_text(bytes, Span { start: at, end: cut })
    @add_break(cut)
    at = cut
  }

  @show_text(bytes, Span { start: at, end })
  end
}

fn Findings.show_text(edit self, bytes: [u8], text: Span) {
  if not @waiting.is_empty() and not @value_of(bytes, text).is_blank() { @show(text.start) }
}

// Notes a picture or some text, which is what the anchors that are waiting mark.
fn Findings.show(edit self, at: Size) {
  if @waiting.is_empty() or @is_inert() { return }
  for start in replace(edit @waiting, []) { @lead_ins.push(Span { start, end: at }) }
}

// Whether a browser leaves what's here out of the page.
fn Findings.is_inert(self) -> Bool {
  @kept_whole.get(@inert_depth) is some("template" | "iframe" | "noframes")
}

fn Findings.read_end_tag(edit self, bytes: [u8], start: Size) -> Size {
  var attributes = List<scan.Attribute>()
  name_start = start + "</".size
  tag = scan.tag(bytes, name_start, edit attributes) else return bytes.size
  element = bytes[name_start..tag.name_end].utf8_lossy().lower_ascii()
  if @kept_whole.find_last_where(open => open == element) is some(at) { @kept_whole.truncate(at) }
  if element == "map" { @end_map(tag.end) }
  if element == "picture" { @pictures.end_picture() }
  @nesting.end(element, tag.end)
  if tables.kind_of(element) is some(kind) and not @is_inert() { @tables.end(kind, name_start) }
  @place_notices(tag.end)
  if element == "head" { @head_tag_end = @head_tag_end else tag.end }
  tag.end
}

// Reads a start tag, and any text after it that can't hold tags. Returns where that ends.
fn Findings.read_element(edit self, bytes: [u8], start: Size) -> Size {
  var attributes = List<scan.Attribute>()
  tag = scan.tag(bytes, start + 1, edit attributes) else return bytes.size
  element = bytes[start + 1..tag.name_end].utf8_lossy().lower_ascii()
  is_refresh = element == "meta" and has_value(bytes, attributes, "refresh")
  is_style_or_icon = element == "link" and @has_style_or_icon_rel(bytes, attributes)
  is_image =
    element == "img" or (element == "input" and @keywords(bytes, attributes, "type") == "image")

  // A link ends the one before it, even if that was never closed.
  if element == "a" and @kept_whole.last() == "a" { _ = @kept_whole.pop() }
  @place_notices(start)
  @add_break(start)
  if not html.is_void(element) {
    @tags_in_a_row = if start == @contents_start { @tags_in_a_row + 1 } else { 1 }
    @contents_start = tag.end
    if not (tag.is_self_closing and @follows_xml(element)) {
      @nesting.start(element, Span { start: start + 1, end: tag.name_end }, tag.end)
    }
  }

  if tables.kind_of(element) is some(kind) and not @is_inert() { @tables.start(kind, start) }
  if element == "body" { @body_tag_end = @body_tag_end else tag.end }
  if not may_be_in_head(element) { @first_content = @first_content else start }
  if is_kept_whole(element) and not tag.is_self_closing { @keep_whole(element) }
  if element == "map" { @maps.start(Span { start, end: tag.end }, @kept_whole.size) }
  if element == "area" { @extend_map(tag.end) }
  if element == "picture" {
    @pictures.start_picture()
    @waiting.push(start)  // Like an anchor, its sources are no use without the image after them.
  }

  var picture_urls = List<Span>()
  for attribute in attributes {
    value = Span { start: attribute.value_start, end: attribute.value_end }
    match bytes[attribute.name_start..attribute.name_end].utf8_lossy().lower_ascii() {
      "href" if element == "base" => @base = @base else value
      "href" if element == "a" => {
        @urls.push(Written { span: value })
        @keep_whole(element)
      }
      "src" if is_image => {
        @urls.push(Written { span: value, loads: true })
        picture_urls.push(value)
      }
      "id" => {
        @ids.push((value, start))
        @waiting.push(start)
        if element == "map" { @maps.add_name(@value_of(bytes, value)) }
      }
      "name" if element == "a" => {
        @link_names.push((value, start))
        @waiting.push(start)
      }
      "name" if element == "map" => @maps.add_name(@value_of(bytes, value))
      "usemap" if @value_of(bytes, value).cut('#').1 is some(name) => {
        @maps.add_picture(start, name)

        // Its map takes room, so what follows may have to go on the next sheet.
        @add_break(tag.end)
      }
      "href" if element == "link" => @urls.push(Written { span: value, loads: is_style_or_icon })
      "href" | "xlink:href" =>
        @urls.push(Written { span: value, loads: element is "image" | "use" })
      "action" | "formaction" => @urls.push(Written { span: value })
      "src" | "poster" | "background" => @urls.push(Written { span: value, loads: true })
      "data" if element == "object" => @urls.push(Written { span: value, loads: true })
      "content" if is_refresh => @add_urls(bytes, Written { span: value }, embedded.in_refresh)
      "content" if element == "meta" and has_value(bytes, attributes, "content-type") =>
        @declare_charset(bytes[start..tag.end])
      "charset" if element == "meta" => @declare_charset(bytes[start..tag.end])
      "srcset" => picture_urls.append(@add_srcset(bytes, value, loads: true))
      "imagesrcset" if element == "link" => _ = @add_srcset(bytes, value, loads: false)
      "style" => @add_urls(bytes, Written { span: value, is_css: true }, embedded.in_css)
      else => {}
    }
  }

  if is_image {
    @pictures.add_image(picture_urls)
  } else if element == "source" {
    @pictures.add_source(picture_urls)
  }

  if is_image or element is "svg" | "object" | "embed" | "video" { @show(start) }
  @place_notices(tag.end)
  if element is not ("script" | "style" | "title" | "textarea" | "xmp") { return tag.end }

  // A drawing follows XML's rules, so `<title/>` is empty there, and a style may have references.
  is_in_drawing = @kept_whole.has("svg")
  if is_in_drawing and tag.is_self_closing { return tag.end }
  end = scan.raw_text_end(bytes, tag.end, element)
  if element is "textarea" | "xmp" { @show_text(bytes, Span { start: tag.end, end }) }
  if element == "style" {
    css = Written {
      span: Span { start: tag.end, end },
      has_references: is_in_drawing,
      is_css: true,
    }

    @add_urls(bytes, css, embedded.in_css)
  }

  end
}

// Only in a drawing does `/>` end an element, and there not in the HTML that the drawing holds.
fn Findings.follows_xml(self, element: Str) -> Bool {
  element == "svg" or @kept_whole.last_where(open => open is "svg" | "foreignobject") == "svg"
}

fn has_value(bytes: [u8], attributes: [scan.Attribute], value: Str) -> Bool {
  attributes.any(it => bytes[it.value_start..it.value_end].equals_no_case_ascii(value))
}

fn Findings.has_style_or_icon_rel(self, bytes: [u8], attributes: [scan.Attribute]) -> Bool {
  @keywords(bytes, attributes, "rel").words().any(word => word is "stylesheet" | "icon")
}

// Returns an attribute's value in lower case. As in a browser, only the first with that name
// counts.
fn Findings.keywords(self, bytes: [u8], attributes: [scan.Attribute], name: Str) -> Text {
  found = attributes.first_where(it => bytes[it.name_start..it.name_end].equals_no_case_ascii(name))
    else return ""
  @value_of(bytes, Span { start: found.value_start, end: found.value_end }).lower_ascii()
}

fn Findings.declare_charset(edit self, tag: [u8]) {
  if @charset_tag is none and tag.is_ascii() and tag.lower_ascii().contains("charset") {
    @charset_tag = tag.utf8_lossy()
  }
}

fn may_be_in_head(element: Str) -> Bool {
  element is "html" | "head" | "meta" | "title" | "base" | "link" | "style" | "script"
}

// If a sheet ended inside one of these, its link to the next sheet wouldn't be shown, or the links
// in the rest of it wouldn't work.
fn is_kept_whole(element: Str) -> Bool {
  element is "select" | "template" | "noscript" | "noframes" | "iframe" | "object" | "video"
    | "audio" | "svg" | "foreignobject" | "plaintext"
}

fn Findings.keep_whole(edit self, element: Str) {
  if not @is_inert() { @inert_depth = @kept_whole.size }

  // Any other that's opened twice in a row has just been left unclosed.
  may_nest = element is "template" | "object" | "video" | "audio" | "svg"
  if may_nest or @kept_whole.last() != element { @kept_whole.push(element) }
}

// A start tag stays with whatever follows it, so that a sheet doesn't end in an empty heading.
fn Findings.add_break(edit self, at: Size) {
  stays = at == @contents_start and @tags_in_a_row < max_tags_in_a_row
  if @kept_whole.is_empty() and not stays { @breaks.push(at) }
}

// A notice is a link, so it would end any other that it was put inside.
fn Findings.place_notices(edit self, at: Size) {
  if not @pictures.are_placed() and not @kept_whole.has("a") { @pictures.place_notices(at) }
}

// An image map is never cut.
fn Findings.extend_map(edit self, end: Size) {
  start = @maps.extend_to(end) else return
  @breaks.truncate(@breaks.partition_point(cut => cut <= start))
}

fn Findings.end_map(edit self, end: Size) {
  @extend_map(end)
  if @maps.end() is some(depth) { @kept_whole.truncate(depth) }
}

// Adds the URLs that `find` finds in this stretch of the page.
fn Findings.add_urls(edit self, bytes: [u8], text: Written, find: fn([u8]) -> List<Span>) {
  for span in text.spans(bytes, find) { @urls.push(Written { ..text, span }) }
}

// Returns its URLs.
fn Findings.add_srcset(edit self, bytes: [u8], value: Span, loads: Bool) -> List<Span> {
  spans = Written { span: value }.spans(bytes, embedded.in_srcset)
  choices = spans.chunks(2).map(pair => Choice { url: pair[0], descriptor: pair[1] })
  if not choices.is_empty() { @srcsets.push(Srcset { value, choices, loads }) }
  choices.map(choice => choice.url)
}

// Returns where in the page each thing is that `find` finds in this stretch.
fn Written.spans(self, bytes: [u8], find: fn([u8]) -> List<Span>) -> List<Span> {
  part = bytes[@span.start..@span.end]
  found = if @has_references { embedded.in_attribute(part, find) } else { find(part) }
  found.map(it => Span { start: @span.start + it.start, end: @span.start + it.end })
}

// Returns the path that the page's links start from, or none if that's on another site.
fn Findings.base_path(self, path: Str, bytes: [u8]) -> Text? {
  span = @base else return path
  urls.resolve(path, @value_of(bytes, span))?.path
}

fn Findings.links(self, path: Str, base: Str, bytes: [u8]) -> List<Link> {
  var links = List<Link>()

  // The adjusted links are written from the page itself, so that becomes the base.
  if @base is some(span) and span.start < span.end {
    links.push(Link { span, address: Address { path, suffix: "#", fragment: "" } })
  }

  for url in @urls {
    if url.span.start == url.span.end { continue }
    text = @decode(bytes, url)

    // In CSS, that's a part of the same page, whatever the base.
    if url.is_css and text.starts_with("#") { continue }
    address = urls.resolve(base, text, url.has_references) else continue
    links.push(Link { span: url.span, address, loads: url.loads or url.is_css })
  }

  for srcset in @srcsets {
    addresses = srcset.choices.map(choice => urls.resolve(base, @value_of(bytes, choice.url)))
    links.append(srcset.links(bytes, addresses, Address { path }))
  }

  for element in @pictures.elements {
    span = Span { start: element.notices_at, end: element.notices_at }
    addresses = element.urls.filter_map(url => urls.resolve(base, @value_of(bytes, url)))
    paths = Frozen.of(addresses.map(address => some(copy address.path)))
    for number, address in addresses {
      links.push(Link { span, address, role: :notice(Member { paths, number }) })
    }
  }

  links.sort_by(link => link.span.start)
  links
}

// `addresses` has one for each choice. What belongs to no one choice gets the page's `own`.
fn Srcset.links(self, bytes: [u8], addresses: [Address?], own: Address) -> List<Link> {
  paths = Frozen.of(addresses.map(address => address.map(it => copy it.path)))
  var links = List<Link>()
  if bytes[@value.start - 1] is not ('"' | '\'') {
    span = Span { start: @value.start, end: @choices[0].url.start }
    links.push(Link { span, address: own, role: :quotes(paths) })
  }

  for number, choice in @choices {
    next = @choices.get(number + 1)
    end = if next is none { @value.end } else { choice.descriptor.end }
    if addresses[number] is some(address) {
      links.push(Link { span: choice.url, address, loads: @loads, role: :choice })
      links.push(Link { span: Span { start: choice.url.end, end }, address, role: :descriptor })
    }

    if next is some(later) {
      span = Span { start: end, end: later.url.start }
      links.push(Link { span, address: own, role: :comma(Member { paths, number }) })
    }
  }

  links
}

// A browser prefers an id to a link's name, and tries a fragment both with and without its escapes.
// An empty one is always the top of the page.
fn Findings.anchors(self, bytes: [u8]) -> Map<Text, Size> {
  var anchors = Map<Text, Size>()
  for (span, at) in @ids + @link_names {
    if span.start == span.end { continue }
    name = @value_of(bytes, span)
    _ = anchors.get_or_insert(name, at)
    _ = anchors.get_or_insert(urls.decode(name), at)
  }

  anchors
}

fn Findings.value_of(self, bytes: [u8], span: Span) -> Text { @decode(bytes, Written { span }) }

fn Findings.decode(self, bytes: [u8], written: Written) -> Text {
  characters = @characters_of(bytes[written.span.start..written.span.end])
  text = if written.has_references { html.unescape_attribute(characters) } else { characters }
  if written.is_css { embedded.unescape_css(text) } else { text }
}

// A page that's all UTF-8 is taken for that, whatever it declares, since its web server may have
// overruled it. With no declaration, what isn't UTF-8 is read as Windows-1252.
fn Findings.characters_of(self, written: [u8]) -> Text {
  if @is_utf8 or written.is_ascii() { return written.utf8_lossy() }
  tag = @charset_tag else ""
  mime.decode_web_page_lossy(concat([tag, written]), "text/html").trim_prefix(tag)
}
