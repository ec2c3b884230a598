// Collects the places where a page may be cut.
import ../pages { Span }

// A longer run of start tags may be cut, since each of them needs an end tag on its sheet.
const max_tags_in_a_row = 16

pub type Breaks {
  pub readonly places: List<Size> = [],  // in order
  contents_start: Size = 0,  // where the contents of the latest element begin
  tags_in_a_row: Size = 0,  // how many start tags lead up to that, with nothing between
}

pub fn Breaks.new() -> Breaks { Breaks {} }

// Notes the start tag of an element that can have contents.
pub fn Breaks.start_element(edit self, tag: Span) {
  @tags_in_a_row = if tag.start == @contents_start { @tags_in_a_row + 1 } else { 1 }
  @contents_start = tag.end
}

// A start tag stays with whatever follows it, so that a sheet doesn't end in an empty heading.
pub fn Breaks.offer(edit self, at: Size) {
  stays = at == @contents_start and @tags_in_a_row < max_tags_in_a_row
  if not stays { @places.push(at) }
}

pub fn Breaks.remove_after(edit self, at: Size) {
  @places.truncate(@places.partition_point(place => place <= at))
}
