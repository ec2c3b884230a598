// Reads what's written in a stretch of a page or a style sheet, through its encoding and escapes.
import html
import ../pages { Link, Slot, Span }
import ../urls
import ./embedded { Choice, Unescaped }
import ./encodings { Encoding }

pub data Document { bytes: [u8], encoding: Encoding }

// A stretch of a document, and the escapes that it may have: HTML's, as in `&amp;`, and CSS's. If
// it's a URL, `loads` says whether its target is loaded along with the page.
pub data Written {
  span: Span,
  has_references: Bool = true,
  is_css: Bool = false,
  loads: Bool = false,
}

pub fn Document.new(bytes: [u8]) -> Document { Document { bytes, encoding: Encoding(bytes) } }

pub fn Document.declare_encoding(edit self, meta_tag: Span) {
  @encoding.declare_by_meta(@bytes[meta_tag.start..meta_tag.end])
}

pub fn Document.bytes_of(self, span: Span) -> [u8] { @bytes[span.start..span.end] }

// Returns an attribute's value or some of a page's text, as a browser reads it.
pub fn Document.value_of(self, span: Span) -> Text { @text_of(Written { span }) }

fn Document.text_of(self, written: Written) -> Text {
  characters = @encoding.decode(@bytes_of(written.span))
  text = if written.has_references { html.unescape_attribute(characters) } else { characters }
  if written.is_css { embedded.unescape_css(text) } else { text }
}

// Returns the URLs that `find` finds in this stretch.
pub fn Document.urls_in(self, text: Written, find: fn([u8]) -> List<Span>) -> List<Written> {
  if text.has_references {
    value = Unescaped(@bytes, text.span)
    return find(value.text).map(url => Written { ..text, span: value.in_page(url) })
  }

  start = text.span.start
  find(@bytes_of(text.span))
    .map(url => Written { ..text, span: Span { start: start + url.start, end: start + url.end } })
}

pub fn Document.choices_in(self, srcset: Span) -> List<Choice> {
  value = Unescaped(@bytes, srcset)
  embedded.in_srcset(value.text)
    .map(it => Choice { url: value.in_page(it.url), descriptor: value.in_page(it.descriptor) })
}

// Returns none unless the URL leads into the collection, from the page at `base`.
pub fn Document.slot_for(self, url: Written, base: Str) -> Slot? {
  if url.span.start == url.span.end { return none }
  text = @text_of(url)

  // In CSS, that's a part of the same page, whatever the base.
  if url.is_css and text.starts_with("#") { return none }
  address = try urls.resolve(base, text, url.has_references)
  Slot { span: url.span, content: :link(Link { address, loads: url.loads or url.is_css }) }
}
