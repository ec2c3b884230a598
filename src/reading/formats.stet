// Which files have links to adjust, and which reader finds them.
import ../pages { Page }
import ../spelling
import ../tree
import ./css_reader
import ./html_reader

pub fn is_html(path: Str) -> Bool {
  spelling.split_extension(tree.name(path)).1.lower_ascii() is ".html" | ".htm"
}

pub fn is_style_sheet(path: Str) -> Bool { path.bytes.last_items(4).equals_no_case_ascii(".css") }

pub fn has_links(path: Str) -> Bool { is_style_sheet(path) or is_html(path) }

// Reads a file that `has_links`.
pub fn parse(path: Str, take file: List<u8>) -> Page {
  if is_style_sheet(path) { css_reader.parse(path, file) } else { html_reader.parse(path, file) }
}
