// Turns a page's bytes into characters. Only URLs and names are ever decoded, so that the rest of
// the page can be delivered in whatever encoding it has.
import extra/mime
import ../pages { Units }

type Declaration =
  | meta(tag: Text)      // a page's `<meta>`, as it's written
  | charset(name: Text)  // what a style sheet's `@charset` names

// Any encoding that writes tags in ASCII.
pub type Encoding { pub readonly is_utf8: Bool, declaration: Declaration? = none }

pub fn Encoding.new(file: [u8]) -> Encoding { Encoding { is_utf8: file.utf8() is not none } }

// Only a page's first such tag counts.
pub fn Encoding.declare_by_meta(edit self, tag: [u8]) {
  if @declaration is none and tag.is_ascii() and tag.lower_ascii().contains("charset") {
    @declaration = :meta(tag.utf8_lossy())
  }
}

pub fn Encoding.declare_by_name(edit self, written: [u8]) {
  if not written.is_ascii() { return }
  name = written.utf8_lossy()

  // The name was read as ASCII, so it can't be right if it's UTF-16. A browser then uses UTF-8.
  is_utf16 = decode_as(name, "a") != "a"
  @declaration = :charset(if is_utf16 { "utf-8" } else { name })
}

// A page that's all UTF-8 is taken for that, whatever it declares, since its web server may have
// overruled it. With no declaration, what isn't UTF-8 is read as Windows-1252.
pub fn Encoding.decode(self, written: [u8]) -> Text {
  if @is_utf8 or written.is_ascii() { return written.utf8_lossy() }
  match @declaration {
    none => mime.decode_web_page_lossy(written, "text/html")
    some(:meta(tag)) =>
      mime.decode_web_page_lossy(concat([tag, written]), "text/html").trim_prefix(tag)

    // The space keeps the first bytes from being taken for a byte order mark.
    some(:charset(name)) => decode_as(name, concat([" ", written])).trim_prefix(" ")
  }
}

fn decode_as(name: Str, written: [u8]) -> Text {
  mime.decode_web_page_lossy(written, "text/html; charset=\"{name}\"")
}

// ## UTF-16

pub fn units_of(file: [u8]) -> Units {
  if file.be16(0) == 0xfeff {
    :utf16_be
  } else if file.le16(0) == 0xfeff {
    :utf16_le
  } else {
    :bytes
  }
}

// UTF-16 is the one encoding that doesn't write tags in ASCII. The byte order mark is converted
// too, so a browser will take the result for UTF-8, whatever the page says.
pub fn from_utf16(file: [u8]) -> List<u8>? {
  units = units_of(file)
  if units is :bytes { return none }
  codes =
    file.chunks(2).filter_map(pair => if units is :utf16_be { pair.be16(0) } else { pair.le16(0) })
  Text.from_utf16(codes).into_bytes()
}
