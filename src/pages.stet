// An index page or a style sheet as it was read, and how it's written again with its links
// adjusted. It's kept as bytes, so that everything else is delivered just as it is, in whatever
// encoding it has. The readers are in reading/.
part proofs/pages

import ./image_maps { MapUse }
import ./nesting { Element }
import ./pictures { Member }
import ./tables
import ./urls { Address }

pub const byte_order_mark = "\u{feff}"

// The bytes of a page from `start` up to `end`.
pub data Span { start: Size, end: Size }

pub data Link {
  span: Span,
  address: Address,
  loads: Bool = false,  // Its target is loaded along with the page, as a picture is.
  role: Role = :url,
  units: Units = :bytes,
}

// What a link's span has. Those that aren't URLs only change if a picture is split.
pub type Role =
  | url
  | choice                       // a URL in a `srcset`
  | descriptor                   // its width or density
  | comma(Member)                // what's between that and the next choice
  | quotes(Frozen<List<Text?>>)  // the start of a `srcset` that has none, and so can't be empty
  | notice(Member)               // nothing, at the place for a link to a picture's parts

pub fn Link.is_url(self) -> Bool { @role is :url | :choice }

// How a link's characters are written. Only a style sheet stays in UTF-16.
pub type Units = bytes | utf16_be | utf16_le

pub data Page {
  bytes: List<u8>,
  links: List<Link>,          // those into the collection, in order
  anchors: Map<Text, Size>,   // where each fragment leads
  breaks: List<Size>,         // where the page may be cut, in order
  lead_ins: List<Span> = [],  // from each anchor to the first picture or text in it or after it
  elements: List<Element> = [],
  table_parts: List<tables.Part> = [],
  map_uses: List<MapUse> = [],
  body_start: Size,  // where the head ends
  is_utf8: Bool,
}
  where are_in_order(links, bytes.size)
    and breaks.is_sorted()
    and breaks.all(at => at <= bytes.size)

fn are_in_order(links: [Link], page_size: Size) -> Bool {
  every i, link in links {
    0 < link.span.end <= page_size
      and link.span.start <= link.span.end
      and (i == 0 or links[i - 1].span.end <= link.span.start)
  }
}

// Appends some of the page to `out`. Each link is replaced by what `adjust` returns, if anything.
pub fn Page.write(self, edit out: List<u8>, span: Span, adjust: fn(Link) -> Text?) {
  // **Only links change.**
  claim out == old out + @adjusted(span, adjust)
  claim out.size == old out.size + @size_with(span, link => link.growth(adjust(link)))
  claim every link in @links_of(span) { link.url_from(adjust) returns _ }

  var at = span.start
  links = @links_in(span)
  for done, link in links {
    invariant every end: Int {
      if at <= end <= @bytes.size {
        out + @bytes[at..end]
          == old out + @replaced(span.start, end, links[..done], links.map(adjust))
      }
    }

    invariant every i in 0..done { links[i].url_from(adjust) returns _ }

    url = link.url_from(adjust) else continue
    out.extend(@bytes[at..link.span.start])
    link.units.write(edit out, url)
    at = link.span.end
  }

  out.extend(@bytes[at..span.end])
}

// An adjusted URL is all ASCII, so each of its bytes is a character.
fn Units.write(self, edit out: List<u8>, url: [u8]) {
  claim out == old out + @spelled(url)
  claim out.size == old out.size + @size_of(url.size)

  if self is :bytes { return out.extend(url) }
  for c in url {
    out.extend(if self is :utf16_be { [0, c] } else { [c, 0] })
  }
}

spec fn Units.spelled(self, url: [u8]) -> [u8] {
  match self {
    :bytes => url
    :utf16_be => url.flat_map(c => [0, c])
    :utf16_le => url.flat_map(c => [c, 0])
  }
}

// This stretch of the page, with each of its links replaced by what `adjust` returns, if anything.
pub spec fn Page.adjusted(self, span: Span, adjust: fn(Link) -> Text?) -> [u8] {
  @replaced(span.start, span.end, @links_of(span), @links_of(span).map(adjust))
}

pub spec fn Page.replaced(self, start: Int, end: Int, links: [Link], texts: [Text?]) -> [u8] {
  link = links.last() else return @between(start, end)
  last = links.size - 1
  url = texts.get(last) else none
  if url is some(text) {
    @replaced(start, link.span.start, links[..last], texts)
      + link.units.spelled(text)
      + @between(link.span.end, end)
  } else {
    @replaced(start, end, links[..last], texts)
  }
}

spec fn Page.between(self, start: Int, end: Int) -> [u8] {
  if 0 <= start <= end <= @bytes.size { @bytes[start..end] } else { [] }
}

// Returns how many bytes `write` would append.
pub fn Page.size_of(self, span: Span, adjust: fn(Link) -> Text?) -> Int {
  claim result == @size_with(span, link => link.growth(adjust(link)))
  claim every link in @links_of(span) { link.url_from(adjust) returns _ }

  var size = span.end - span.start
  for link in @links_in(span) {
    if link.url_from(adjust) is some(url) {
      size += (if link.units is :bytes { url.size } else { 2 * url.size })
        - (link.span.end - link.span.start)
    }
  }

  size
}

// A claim can only say that `adjust` returned if it's called through a function with a name.
pub fn Link.url_from(self, adjust: fn(Link) -> Text?) -> Text? { adjust(self) }

pub fn Page.head(self) -> Span { Span { start: 0, end: @body_start } }

// Returns the tags that end whatever this stretch of the page leaves open.
pub fn Page.end_tags(self, span: Span) -> List<u8> { nesting.end_tags(@bytes, @elements, span) }

pub fn Page.whole(self) -> Span { Span { start: 0, end: @bytes.size } }

fn Page.links_in(self, span: Span) -> [Link] {
  claim result == @links_of(span)

  proof ends_are_in_order(self)
  first = @links.partition_point(link => link.span.end <= span.start)
  @links[first..@links.partition_point(link => link.span.end <= span.end)]
}

// The links that end in this stretch of the page.
pub spec fn Page.links_of(self, span: Span) -> [Link] {
  @links.filter(link => span.start < link.span.end <= span.end)
}
