// Follows the open elements that a page mustn't be cut inside, such as links, menus and drawings.
// html_reader.stet says how this differs from `Nesting` and `Tables`.

pub type Enclosures {
  open: List<Text> = [],          // outermost first
  outermost_inert: Size? = none,  // its place among those
}

pub fn Enclosures.new() -> Enclosures { Enclosures {} }

// If a sheet ended inside one of these, its link to the next sheet wouldn't be shown, or the links
// in the rest of it wouldn't work. An `<a>` is one too, but only if it has an `href`.
pub fn is_kept_whole(element: Str) -> Bool {
  element is "select" | "template" | "noscript" | "noframes" | "iframe" | "object" | "video"
    | "audio" | "svg" | "foreignobject" | "plaintext"
}

pub fn Enclosures.start(edit self, element: Str) {
  // Any other that's opened twice in a row has just been left unclosed.
  may_nest = element is "template" | "object" | "video" | "audio" | "svg"
  if not may_nest and @is_innermost(element) { return }

  if not @is_inert() and element is "template" | "iframe" | "noframes" {
    @outermost_inert = @open.size
  }

  @open.push(element)
}

// Ends the innermost with this name, if there is one, and any that were left open inside it.
pub fn Enclosures.end(edit self, element: Str) {
  if @open.find_last_where(open => open == element) is some(depth) { @end_from(depth) }
}

pub fn Enclosures.end_from(edit self, depth: Size) {
  @open.truncate(depth)
  if @outermost_inert is some(inert) and inert >= depth { @outermost_inert = none }
}

pub fn Enclosures.depth(self) -> Size { @open.size }

pub fn Enclosures.has(self, element: Str) -> Bool { @open.has(element) }

pub fn Enclosures.is_innermost(self, element: Str) -> Bool { @open.last() == element }

// Whether a browser leaves what's here out of the page.
pub fn Enclosures.is_inert(self) -> Bool { @outermost_inert is not none }

// Only in a drawing does `/>` end an element, and there not in the HTML that the drawing holds.
pub fn Enclosures.follows_xml(self, element: Str) -> Bool {
  element == "svg" or @open.last_where(open => open is "svg" | "foreignobject") == "svg"
}
