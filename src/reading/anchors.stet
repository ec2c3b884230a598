// Finds a page's anchors, and what each one marks: the first picture or text in it or after it.
import ../pages { Span }
import ../urls
import ./documents { Document }
import ./tags { Tag }

// `at` is the start of its tag.
data Anchor { name: Span, at: Size }

pub type Anchors {
  ids: List<Anchor> = [],
  link_names: List<Anchor> = [],           // from `<a name>`
  waiting: List<Size> = [],                // those that no picture or text has followed yet
  pub readonly lead_ins: List<Span> = [],  // from each of the others to what it marks
}

pub fn Anchors.new() -> Anchors { Anchors {} }

pub fn Anchors.read_tag(edit self, tag: Tag) {
  at = tag.span.start

  // Like an anchor, its sources are no use without the image after them.
  if tag.element == "picture" { @waiting.push(at) }

  for attribute in tag.attributes {
    match attribute.name {
      "id" => @ids.push(Anchor { name: attribute.value, at })
      "name" if tag.element == "a" => @link_names.push(Anchor { name: attribute.value, at })
      else => continue
    }

    @waiting.push(at)
  }
}

pub fn Anchors.are_waiting(self) -> Bool { not @waiting.is_empty() }

// Notes a picture or some text, which is what the anchors that are waiting mark.
pub fn Anchors.mark(edit self, at: Size) {
  for start in @waiting { @lead_ins.push(Span { start, end: at }) }
  @waiting.clear()
}

// Returns where each fragment leads. A browser prefers an id to a link's name, and tries a fragment
// both with and without its escapes. An empty one is always the top of the page.
pub fn Anchors.by_fragment(self, document: Document) -> Map<Text, Size> {
  var places = Map<Text, Size>()
  for anchor in @ids + @link_names {
    if anchor.name.start == anchor.name.end { continue }
    name = document.value_of(anchor.name)
    _ = places.get_or_insert(name, anchor.at)
    _ = places.get_or_insert(urls.decode(name), anchor.at)
  }

  places
}
