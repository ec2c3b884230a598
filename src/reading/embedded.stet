// Finds the URLs in text that has a syntax of its own: a refresh, a srcset or CSS. A URL's span
// leaves out its quotes.
import html
import html/css_syntax
import ../pages { Span }

pub const spaces = ascii_set(" \t\n\r\u{c}")
const srcset_separators = ascii_set(", \t\n\r\u{c}")
const delay_characters = ascii_set("0123456789.")
const hex_digits = ascii_set("0123456789abcdefABCDEF")

// An attribute's value as a browser sees it, where `&#39;` is a quote. `origins` has the place in
// the page of each byte, and of the end.
pub type Unescaped { pub readonly text: List<u8>, origins: List<Size> }

pub fn Unescaped.new(page: [u8], value: Span) -> Unescaped {
  written = page[value.start..value.end]
  var seen = List<u8>(), origins = List<Size>(), at: Size = 0
  while at < written.size {
    origins.push(value.start + at)
    if written[at] == '&'
        and html.parse_reference(written[at + 1..], true) is some((text, size))
        and text.size == 1 {
      seen.push(text[0])
      at += 1 + size
    } else {
      seen.push(written[at])
      at += 1
    }
  }

  origins.push(value.end)
  Unescaped { text: seen, origins }
}

// Returns where this stretch of `text` is in the page.
pub fn Unescaped.in_page(self, span: Span) -> Span {
  Span { start: @origins[span.start], end: @origins[span.end] }
}

// Reads a value such as `5; url=next.html`, in which `url=` may be left out.
pub fn in_refresh(text: [u8]) -> List<Span> {
  var at = text.skip(text.skip(text.skip(0, spaces), delay_characters), spaces)
  if text.get(at) is some(';' | ',') { at = text.skip(at + 1, spaces) }
  if begins_with(text[at..], "url") {
    sign = text.skip(at + "url".size, spaces)
    if text.get(sign) == '=' { at = text.skip(sign + 1, spaces) }
  }

  if text.get(at) is some(quote) and quote is '"' | '\'' {
    return [Span { start: at + 1, end: at + 1 + text[at + 1..].find_or_end(quote) }]
  }

  [Span { start: at, end: text.size }]
}

// One picture of a `srcset`. Its descriptor is its width or density, and may be empty.
pub data Choice { url: Span, descriptor: Span }

// Reads a value such as `a.png 1x, b.png 2x`.
pub fn in_srcset(text: [u8]) -> List<Choice> {
  var choices = List<Choice>(), at = text.skip(0, srcset_separators)
  while at < text.size {
    var end = at + (text[at..].find_in(spaces) else text.size - at)
    while text[end - 1] == ',' { end -= 1 }

    comma = end + text[end..].find_or_end(',')
    choices.push(Choice {
      url: Span { start: at, end },
      descriptor: Span { start: end, end: comma },
    })

    at = text.skip(comma, srcset_separators)
  }

  choices
}

// Finds each `url(…)`, and each string in an `@import` or an `image-set(…)`.
pub fn in_css(css: [u8]) -> List<Span> {
  var urls = List<Span>(), at: Size = 0, strings_are_urls = false
  while at < css.size {
    if css[at..].starts_with("/*") {
      at = at + 2 + (css[at + 2..].find_bytes("*/") else break) + 2
    } else if css[at] is '"' | '\'' {
      string = css_text(css, at + 1, css[at])
      if strings_are_urls { urls.push(string) }
      at = string.end + 1
    } else if begins_with(css[at..], "url(") {
      start = css.skip(at + "url(".size, spaces)
      url = match css.get(start) {
        some(quote) if quote is '"' | '\'' => css_text(css, start + 1, quote)
        else => without_last_spaces(css, css_text(css, start, ')'))
      }

      urls.push(url)
      at = url.end + 1
    } else {
      if css[at] is ';' | '{' | '}' { strings_are_urls = false }
      if begins_with(css[at..], "@import") or begins_with(css[at..], "image-set(") {
        strings_are_urls = true
      }

      at = css_syntax.skip_token(css, at)
    }
  }

  urls
}

// Returns the text from `start` up to a `closer` that isn't escaped, or else the end of the line.
fn css_text(css: [u8], start: Size, closer: u8) -> Span {
  var end = start
  while end < css.size and css[end] != closer and css[end] != '\n' {
    end += if css[end] == '\\' { 2 } else { 1 }
  }

  Span { start, end: min(end, css.size) }
}

// A space after a backslash is part of the URL.
fn without_last_spaces(css: [u8], url: Span) -> Span {
  var end = url.end
  while end > url.start and spaces.has(css[end - 1]) and css[end - 2] != '\\' { end -= 1 }

  Span { start: url.start, end }
}

// Decodes escapes such as `\(` and `\e9 `.
pub fn unescape_css(written: Str) -> Text {
  var text = "", rest = written
  while rest.cut('\\') is (plain, some(escape)) {
    text.add(plain)
    size = min(escape.skip(0, hex_digits), 6)
    if escape[..size].parse_digits(16) is some(code) {
      text.push_char(Char.of(u32(code)) else '\u{fffd}')
      rest = escape[if escape.get(size)?.is_space() == true { size + 1 } else { size }..]
    } else if escape.strip_prefix("\\") is some(after) {
      text.push('\\')
      rest = after
    } else {
      rest = escape
    }
  }

  text + rest
}

fn begins_with(text: [u8], word: Str) -> Bool {
  text.first_items(word.size).equals_no_case_ascii(word)
}

expect unescape_css(`a\ b\\c\e9 d\0000411\110000\`) == "a b\\cédA1\u{fffd}"
