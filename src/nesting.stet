// Finds which elements are open at each place in a page.
//
// A sheet begins in the middle of its page, so a browser may read its tags differently: `</ul>`
// ends nothing if its `<ul>` was on an earlier sheet. So an element only counts as ended by a tag
// that comes while it's the innermost, which doesn't depend on what came before it. In any other
// case it counts as open. That may be wrong, but a browser takes no harm from a spare end tag.
import ./pages { Span }

// `end` is just after the tag that ends the element, if one plainly does.
pub data Element { name: Span, end: Size? = none }

pub type Nesting {
  pub readonly elements: List<Element> = [],  // in the order of their start tags
  open: List<(Text, Size)> = [],              // each one's name and number, outermost first
}

pub fn Nesting.new() -> Nesting { Nesting {} }

// Reads the start tag of an element that can have contents. `name` is `written` in lower case.
pub fn Nesting.start(edit self, name: Str, written: Span, tag_end: Size) {
  if name is "html" | "head" | "body" { return }
  while @open.last() is some((innermost, _)) and gives_way(innermost, name) {
    @end_innermost(tag_end)
  }

  @open.push((name, @elements.size))
  @elements.push(Element { name: written })
}

pub fn Nesting.end(edit self, name: Str, tag_end: Size) {
  if @open.last()?.0 == name { @end_innermost(tag_end) }
}

fn Nesting.end_innermost(edit self, tag_end: Size) {
  if @open.pop() is some((_, number)) { @elements[number].end = tag_end }
}

// Whether the next element's start tag ends the innermost. These are the common cases, which keep a
// long list or table from needing an end tag for each of its items.
table gives_way(innermost: Str, next: Str) -> Bool {
  "p"          | "p" or "div" or "li" or "dd" or "dt" or "ul" or "ol" or "dl" => true
  "li"         | "li"                 => true
  "dd" or "dt" | "dd" or "dt"         => true
  "td" or "th" | "td" or "th" or "tr" => true
  "tr"         | "tr"                 => true
  "option"     | "option"             => true
  "a"          | "a"                  => true
  _            | _                    => false
}

// Returns the tags that end whatever this stretch of the page leaves open, innermost first.
pub fn end_tags(bytes: [u8], elements: [Element], span: Span) -> List<u8> {
  first = elements.partition_point(element => element.name.start < span.start)
  last = elements.partition_point(element => element.name.start < span.end)
  var tags = List<u8>()
  for element in reverse elements[first..last] {
    if element.end is some(end) and end <= span.end { continue }
    tags.append(concat(["</", bytes[element.name.start..element.name.end], ">"]))
  }

  tags
}
