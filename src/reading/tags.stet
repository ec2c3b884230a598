// A start tag, as the parts of the HTML reader see it. Names are in lower case.
import html/scan
import ../pages { Span }
import ./documents { Document }

pub data Attribute { name: Text, value: Span }

pub data Tag {
  element: Text,
  span: Span,
  name_span: Span,
  attributes: List<Attribute>,
  is_self_closing: Bool,
}

// Returns none if the page ends inside the tag.
pub fn start_tag_at(bytes: [u8], start: Size) -> Tag? {
  var attributes = List<scan.Attribute>()
  name_start = start + "<".size
  found = try scan.tag(bytes, name_start, edit attributes)
  Tag {
    element: in_lower_case(bytes[name_start..found.name_end]),
    span: Span { start, end: found.end },
    name_span: Span { start: name_start, end: found.name_end },
    attributes: attributes.map(it => Attribute {
      name: in_lower_case(bytes[it.name_start..it.name_end]),
      value: Span { start: it.value_start, end: it.value_end },
    }),
    is_self_closing: found.is_self_closing,
  }
}

pub data EndTag { element: Text, name_start: Size, end: Size }

// Returns none if the page ends inside the tag.
pub fn end_tag_at(bytes: [u8], start: Size) -> EndTag? {
  var ignored = List<scan.Attribute>()
  name_start = start + "</".size
  found = try scan.tag(bytes, name_start, edit ignored)
  EndTag { element: in_lower_case(bytes[name_start..found.name_end]), name_start, end: found.end }
}

fn in_lower_case(name: [u8]) -> Text {
  var text = name.utf8_lossy()
  text.lower_from(0)
  text
}

pub fn Tag.is_image(self, document: Document) -> Bool {
  @element == "img" or (@element == "input" and @keywords(document, "type") == "image")
}

pub fn Tag.is_refresh(self, document: Document) -> Bool {
  @element == "meta" and @has_value(document, "refresh")
}

pub fn Tag.is_style_or_icon(self, document: Document) -> Bool {
  @element == "link" and @keywords(document, "rel").words().any(it => it is "stylesheet" | "icon")
}

// Whether this attribute of the tag may name the page's encoding.
pub fn Tag.declares_encoding(self, document: Document, attribute: Str) -> Bool {
  @element == "meta" and match attribute {
    "charset" => true
    "content" => @has_value(document, "content-type") and not @is_refresh(document)
    else => false
  }
}

fn Tag.has_value(self, document: Document, value: Str) -> Bool {
  @attributes.any(it => document.bytes_of(it.value).equals_no_case_ascii(value))
}

// Returns an attribute's value in lower case. As in a browser, only the first with that name
// counts.
fn Tag.keywords(self, document: Document, name: Str) -> Text {
  found = @attributes.first_where(it => it.name == name) else return ""
  document.value_of(found.value).lower_ascii()
}
