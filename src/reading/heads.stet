// Finds where a page's head ends, however that's marked.
import ../pages { Span, byte_order_mark }

pub type Head {
  body_tag_end: Size? = none,
  head_tag_end: Size? = none,
  first_content: Size? = none,  // the first text or element that can't be in a head
}

pub fn Head.new() -> Head { Head {} }

pub fn Head.read_start_tag(edit self, element: Str, tag: Span) {
  if element == "body" { @body_tag_end = @body_tag_end else tag.end }
  if not may_be_in_head(element) { @first_content = @first_content else tag.start }
}

pub fn Head.read_end_tag(edit self, element: Str, tag_end: Size) {
  if element == "head" { @head_tag_end = @head_tag_end else tag_end }
}

pub fn Head.read_text(edit self, text: [u8], text_end: Size) {
  words = (text.strip_prefix(byte_order_mark) else text).trim_start()
  if not words.is_empty() { @first_content = @first_content else (text_end - words.size) }
}

pub fn Head.end(self) -> Size { @body_tag_end else @head_tag_end else @first_content else 0 }

fn may_be_in_head(element: Str) -> Bool {
  element is "html" | "head" | "meta" | "title" | "base" | "link" | "style" | "script"
}
