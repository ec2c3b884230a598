// A split picture can't be shown. So it's taken out of any `srcset`, and the element that names it
// is followed by a notice, which is a link to its parts.
import ./outline { Outline }
import ./pages { Link, Span }

// ## Finding where the notices go

// The URLs of the pictures that one element names, and the place for their notices.
pub data Named { urls: List<Span>, notices_at: Size = 0 }

// `first` is the number that its first `<source>` or `<img>` has among the elements.
data OpenPicture { first: Size, has_img: Bool = false }

pub type Pictures {
  pub readonly elements: List<Named> = [],
  placed: Size = 0,  // how many of those have a place for their notices
  open: OpenPicture? = none,
}

pub fn Pictures.new() -> Pictures { Pictures {} }

pub fn Pictures.start_picture(edit self) { @open = OpenPicture { first: @elements.size } }

pub fn Pictures.add_source(edit self, take urls: List<Span>) {
  if @open is not none { @elements.push(Named { urls }) }
}

// A `<picture>` that's never closed ends with its first image.
pub fn Pictures.add_image(edit self, take urls: List<Span>) {
  @elements.push(Named { urls })
  if @open is some(picture) and not picture.has_img {
    @join_from(picture.first)
    @open = OpenPicture { ..picture, has_img: true }
  }
}

pub fn Pictures.end_picture(edit self) {
  if @open.take() is some(picture) { @join_from(picture.first) }
}

// Makes one element of all these, whose notices go after them all.
fn Pictures.join_from(edit self, first: Size) {
  urls = @elements.split_off(first).flat_map(element => element.urls)
  @elements.push(Named { urls })
  @placed = min(@placed, first)
}

pub fn Pictures.are_placed(self) -> Bool { @placed == @elements.size }

pub fn Pictures.place_notices(edit self, at: Size) {
  for edit element in @elements[@placed..] { element.notices_at = at }
  @placed = @elements.size
}

// ## What's written for a device

// One of the pictures that a `srcset` or an element names. A path is none if it's on another site.
pub data Member { paths: Frozen<List<Text?>>, number: Size }

// Returns the file that this path leads to, if it's oversized.
pub fn split_file(outline: Outline, path: Str?) -> Str? {
  some(:file(source)) = outline.catalog.target_of(try path) else return none
  if outline.is_oversized(source) { source } else { none }
}

// Returns what's left of this piece of a `srcset`, or none if it stays.
pub fn trimmed(outline: Outline, link: Link) -> Str? {
  match link.role {
    :choice | :descriptor if split_file(outline, link.address.path) is not none => ""

    // It stays if it's after one choice that stays, and before another.
    :comma(Member { paths, number })
      if are_split(outline, paths.value[number..number + 1])
        or are_split(outline, paths.value[number + 1..]) => ""
    :quotes(paths) if are_split(outline, paths.value) => "\"\""
    else => none
  }
}

fn are_split(outline: Outline, paths: [Text?]) -> Bool {
  paths.all(path => split_file(outline, path) is not none)
}

// Returns the split file that a notice is for, unless its element has named that file already.
pub fn noticed_file(outline: Outline, link: Link) -> Str? {
  // **A split picture gets its link,** here or by an earlier URL, and nothing else gets one.
  claim if link.role is :notice(member) {
    match outline.catalog.target_of(link.address.path) {
      some(:file(file)) if outline.is_oversized(file) => result == file
        or any i in 0..member.number {
          member.paths.value.get(i) is some(some(path))
            and outline.catalog.target_of(path) == :file(file)
        }
      else => result is none
    }
  }

  :notice(Member { paths, number }) = link.role else return none
  source = try split_file(outline, link.address.path)
  earlier = paths.value[..number].find_last_where(path => split_file(outline, path) == source)
  if earlier is none { source } else { none }
}
