// Reads what's written in a stretch of a page or a style sheet, through its encoding and escapes.
import html
import ../pages { Link, Span }
import ../urls
import ./embedded
import ./encodings { Encoding }

pub data Document { bytes: [u8], encoding: Encoding }

// A stretch of a document, and the escapes that it may have: HTML's, as in `&amp;`, and CSS's. If
// it's a URL, `loads` says whether its target is loaded along with the page.
pub data Written {
  span: Span,
  has_references: Bool = true,
  is_css: Bool = false,
  loads: Bool = false,
}

pub fn Document.new(bytes: [u8]) -> Document { Document { bytes, encoding: Encoding(bytes) } }

pub fn Document.declare_encoding(edit self, meta_tag: Span) {
  @encoding.declare_by_meta(@bytes[meta_tag.start..meta_tag.end])
}

pub fn Document.bytes_of(self, span: Span) -> [u8] { @bytes[span.start..span.end] }

// Returns an attribute's value or some of a page's text, as a browser reads it.
pub fn Document.value_of(self, span: Span) -> Text { @text_of(Written { span }) }

fn Document.text_of(self, written: Written) -> Text {
  characters = @encoding.decode(@bytes_of(written.span))
  text = if written.has_references { html.unescape_attribute(characters) } else { characters }
  if written.is_css { embedded.unescape_css(text) } else { text }
}

// Returns the URLs that `find` finds in this stretch.
pub fn Document.urls_in(self, text: Written, find: fn([u8]) -> List<Span>) -> List<Written> {
  part = @bytes_of(text.span)
  found = if text.has_references { embedded.in_attribute(part, find) } else { find(part) }
  found.map(it => Written {
    ..text,
    span: Span { start: text.span.start + it.start, end: text.span.start + it.end },
  })
}

// Returns none unless the URL leads into the collection, from the page at `base`.
pub fn Document.link_at(self, url: Written, base: Str) -> Link? {
  if url.span.start == url.span.end { return none }
  text = @text_of(url)

  // In CSS, that's a part of the same page, whatever the base.
  if url.is_css and text.starts_with("#") { return none }
  address = try urls.resolve(base, text, url.has_references)
  Link { span: url.span, address, loads: url.loads or url.is_css }
}
