// A split picture can't be shown. So it's taken out of any `srcset`, and the element that names it
// is followed by a notice, which is a link to its parts.
//
// A page is read once for all devices, so it gets a slot for everything that this rule could
// change. `change_to` then says what becomes of each one on a device.
import ./outline { Outline }
import ./pages { Link, Slot, Span }
import ./reading/embedded { Choice }
import ./urls { Address }

// What a slot may have besides a link.
pub type Markup =
  | descriptor(path: Text)                           // the width or density of a `srcset`'s choice
  | comma(choices: Choices, after: Size)             // what's between that and the next choice
  | quotes(choices: Choices)                         // the start of a `srcset` that has none
  | notice(named: Frozen<List<Text>>, number: Size)  // the empty place for one picture's notice

// The path of each choice in a `srcset`, or none for one that's on another site.
pub type Choices = Frozen<List<Text?>>

// ## What's written for a device

pub type Change =
  | removed
  | quoted               // A `srcset` that's left empty would otherwise swallow the next attribute.
  | notice(source: Str)  // for this split file

// Returns none if no split picture changes this slot.
pub inline fn change_to(outline: Outline, slot: Slot) -> Change? {
  // **A `srcset` never offers a split picture,** and no other link is touched.
  claim if slot.content is :link(link) {
    if link.is_choice
        and outline.catalog.target_of(link.address.path) is some(:file(source))
        and outline.is_oversized(source) {
      result is some(:removed)
    } else {
      result is none
    }
  }

  // **A split picture gets its link,** here or by an earlier URL, and nothing else gets one.
  claim if slot.content is :markup(:notice(named, number)) {
    match outline.catalog.target_of(named.value[number]) {
      some(:file(file)) if outline.is_oversized(file) => result == :notice(file)
        or any i in 0..number { outline.catalog.target_of(named.value[i]) == :file(file) }
      else => result is none
    }
  }

  match slot.content {
    :link(link) if link.is_choice and is_split(outline, link.address.path) => :removed
    :markup(:descriptor(path)) if is_split(outline, path) => :removed

    // It only stays if it's after one choice that stays, and before another.
    :markup(:comma(choices, after))
      if is_split(outline, choices.value[after])
        or are_split(outline, choices.value[after + 1..]) => :removed
    :markup(:quotes(choices)) if are_split(outline, choices.value) => :quoted
    :markup(:notice(named, number)) => :notice(try noticed_file(outline, named.value, number))
    else => none
  }
}

// Returns the split file at one of the paths that an element names, unless it has named that file
// already.
fn noticed_file(outline: Outline, named: [Text], number: Size) -> Str? {
  source = try split_file(outline, named[number])
  earlier = named[..number].find_last_where(path => split_file(outline, path) == source)
  if earlier is none { source } else { none }
}

fn split_file(outline: Outline, path: Str) -> Str? {
  some(:file(source)) = outline.catalog.target_of(path) else return none
  if outline.is_oversized(source) { source } else { none }
}

fn is_split(outline: Outline, path: Str?) -> Bool {
  path is some(it) and split_file(outline, it) is not none
}

fn are_split(outline: Outline, paths: [Text?]) -> Bool {
  paths.all(path => is_split(outline, path))
}

pub fn notice(url: Str) -> Text { "<a href=\"{url}\">[This picture is in parts]</a>" }

pub const notice_size = notice("").size

// ## The slots of a `srcset`

pub data Srcset { value: Span, is_quoted: Bool, choices: List<Choice>, loads: Bool }

// `addresses` says where each choice leads.
pub fn Srcset.slots(self, addresses: [Address?]) -> List<Slot> {
  choices = Frozen.of(addresses.map(address => address.map(it => copy it.path)))
  var slots = List<Slot>()
  if not @is_quoted {
    slots.push(markup(@value.start, @choices[0].url.start, :quotes(choices)))
  }

  for number, choice in @choices {
    next = @choices.get(number + 1)
    end = if next is none { @value.end } else { choice.descriptor.end }
    if addresses[number] is some(address) {
      link = Link { address, loads: @loads, is_choice: true }
      slots.push(Slot { span: choice.url, content: :link(link) })
      slots.push(markup(choice.url.end, end, :descriptor(address.path)))
    }

    if next is some(later) {
      slots.push(markup(end, later.url.start, :comma(choices, number)))
    }
  }

  slots
}

fn markup(start: Size, end: Size, take what: Markup) -> Slot {
  Slot { span: Span { start, end }, content: :markup(what) }
}

// ## The slots for notices

// The URLs of the pictures that one element names, and the place for their notices.
pub data Named { urls: List<Span>, notices_at: Size = 0 }

// `paths` are where those URLs lead in the collection.
pub fn Named.slots(self, take paths: List<Text>) -> List<Slot> {
  named = Frozen.of(paths)
  List.filled_by(named.size, number => markup(@notices_at, @notices_at, :notice(named, number)))
}

// `first` is the number that its first `<source>` or `<img>` has among the elements.
data OpenPicture { first: Size, has_img: Bool = false }

// Follows a page's pictures as it's read.
pub type Pictures {
  pub readonly elements: List<Named> = [],
  placed: Size = 0,  // how many of those have a place for their notices
  open: OpenPicture? = none,
}

pub fn Pictures.new() -> Pictures { Pictures {} }

pub fn Pictures.start_picture(edit self) { @open = OpenPicture { first: @elements.size } }

pub fn Pictures.add_source(edit self, take urls: List<Span>) {
  if @open is not none { @elements.push(Named { urls }) }
}

// A `<picture>` that's never closed ends with its first image.
pub fn Pictures.add_image(edit self, take urls: List<Span>) {
  @elements.push(Named { urls })
  if @open is some(picture) and not picture.has_img {
    @join_from(picture.first)
    @open = OpenPicture { ..picture, has_img: true }
  }
}

pub fn Pictures.end_picture(edit self) {
  if @open.take() is some(picture) { @join_from(picture.first) }
}

// Makes one element of all these, whose notices go after them all.
fn Pictures.join_from(edit self, first: Size) {
  urls = @elements.split_off(first).flat_map(element => element.urls)
  @elements.push(Named { urls })
  @placed = min(@placed, first)
}

pub fn Pictures.are_placed(self) -> Bool { @placed == @elements.size }

pub fn Pictures.place_notices(edit self, at: Size) {
  for edit element in @elements[@placed..] { element.notices_at = at }
  @placed = @elements.size
}
