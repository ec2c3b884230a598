// Finds the links in a style sheet. It has no anchors, and no place to cut it.
import ../pages { Link, Page, Span, Units }
import ./documents { Document, Written }
import ./embedded
import ./encodings

pub fn parse(path: Str, take bytes: List<u8>) -> Page {
  links = if encodings.from_utf16(bytes) is some(css) {
    utf16_links_in(path, css, encodings.units_of(bytes))
  } else {
    links_in(path, bytes)
  }

  is_utf8 = bytes.utf8() is not none
  Page { bytes, links, anchors: Map(), breaks: [], body_start: 0, is_utf8 }
}

fn links_in(path: Str, css: [u8]) -> List<Link> {
  var document = Document(css)
  if css.strip_prefix("@charset \"") is some(rest) {
    document.encoding.declare_by_name(rest.cut('"').0)
  }

  whole = Written { span: Span { start: 0, end: css.size }, has_references: false, is_css: true }
  document.urls_in(whole, embedded.in_css).filter_map(url => document.link_at(url, path))
}

// Finds the links in `css`, which is a copy in UTF-8, and returns where each is in the original.
fn utf16_links_in(path: Str, css: [u8], units: Units) -> List<Link> {
  var origins = List<Size>(), at: Size = 0
  for c in css.utf8_lossy().chars {
    origins.grow_by(c.utf8_size(), at)
    at += if Int(c) > 0xffff { 4 } else { 2 }
  }

  origins.push(at)
  links_in(path, css).map(link => Link {
    ..link,
    span: Span { start: origins[link.span.start], end: origins[link.span.end] },
    units,
  })
}
