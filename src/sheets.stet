// Cuts a page into sheets, each of which is a page of its own that ends with a link to the next.
part proofs/sheets

import ./device { FileLimit }
import ./image_maps
import ./pages { Slot, Page, Span, byte_order_mark }
import ./tables

// The next sheet is in the same folder, and each byte of its name may take three to write.
const max_onward_size = onward_link("").size + 3 * device.max_name_size

// Sheets are numbered from 1.
pub type Sheets {
  pub readonly page: Frozen<Page>,
  starts: List<Size> = [0],  // where each sheet begins in the page
  extras: List<Extras> = [Extras {}],
  repeats_head: Bool = false,
}
  claim @starts.first() == 0 and @extras.size == @starts.size
  claim every i, start in @starts {
    start <= @page.bytes.size and (i == 0 or @starts[i - 1] <= start)
  }

// What a sheet has besides its head, its stretch of the page and its link to the next. The image
// maps that it needs from other sheets keep their order, since a name means the first that has it.
data Extras {
  earlier_maps: List<Excerpt> = [],
  start_tags: List<u8> = [],  // for the tables that it goes on with
  end_tags: List<u8> = [],    // so that the link isn't inside anything, which might hide it
  later_maps: List<Excerpt> = [],
}

// A stretch of the page that's copied from another sheet.
data Excerpt { span: Span, end_tags: List<u8> }

// A place where a sheet may begin or end, and the size of the page up to there, at its widest.
data Mark { at: Size, size_before: Int, is_first: Bool = false }

// What's left of a sheet for its stretch of the page and its extras. Each has a link to the next,
// and all but the first also open with the head, or else with a byte order mark.
data Room { first: Int, later: Int, repeats_head: Bool }

// The stretch of the page that's on this sheet.
pub spec fn Sheets.span(self, number: Int) -> Span {
  Span { start: @starts.get(number - 1) else 0, end: @starts.get(number) else @page.bytes.size }
}

// Cuts the page only if it's too large. `widest` gives the longest text that a slot may turn out to
// need. Returns none if some stretch with no break in it, such as a script, wouldn't fit a sheet.
pub fn cut(take page: Frozen<Page>, max_size: FileLimit, widest: fn(Slot) -> Text?) -> Sheets? {
  claim if result is some(sheets) { identical(sheets.page, page) }

  // **Each sheet leaves room** for its head, its slots at their widest and the link to the next.
  claim if result is some(sheets) { sheets.fit(max_size, slot => slot.growth(widest(slot))) }
  claim every slot in page.slots { slot.text_from(widest) returns _ }

  if page.size_of(page.whole(), widest) <= max_size { return Sheets { page } }

  head_size = page.size_of(page.head(), widest)
  room = Room(max_size, head_size)
  marks = marks_of(page.value, widest)
  var starts = List<Size>(), extras = List<Extras>(), first: Size = 0
  while first < marks.size - 1 {
    invariant first < marks.size
      and extras.size == starts.size
      and (first == 0) == starts.is_empty()
    invariant first == 0 or starts[0] == 0
    invariant every i, it in starts { it <= marks[first].at and (i == 0 or starts[i - 1] <= it) }
    invariant every i, it in starts {
      span = Span { start: it, end: starts.get(i + 1) else marks[first].at }
      opening_size(i + 1, room.repeats_head, head_size)
          + page.size_with(span, slot => slot.growth(widest(slot)))
          + extras[i].size_with(page.value, slot => slot.growth(widest(slot)))
        <= max_size - max_onward_size
    }

    last = sheet_end(
      marks,
      page.lead_ins,
      first,
      (from, to) => room.fit(page.value, from, to, widest) is not none,
    )
    (from, to) = (marks[first], marks[last])
    added = try room.fit(page.value, from, to, widest)

    proof pages.sizes_add(page.value, 0, from.at, to.at, slot => slot.growth(widest(slot)))
    starts.push(from.at)
    extras.push(added)
    first = last
  }

  Sheets { page, starts, extras, repeats_head: room.repeats_head }
}

fn Room.new(max_size: FileLimit, head_size: Int) -> Room {
  // The head has the page's encoding and styles, but it mustn't crowd out the rest.
  repeats_head = 0 < head_size <= max_size / 4
  first = max_size - max_onward_size
  Room {
    first,
    later: first - if repeats_head { head_size } else { byte_order_mark.size },
    repeats_head,
  }
}

// Returns the extras of a sheet that has all that's between two marks, or none if it wouldn't fit.
fn Room.fit(self, page: Page, from: Mark, to: Mark, widest: fn(Slot) -> Text?) -> Extras? {
  left = (if from.is_first { @first } else { @later }) - (to.size_before - from.size_before)
  if left < 0 { return none }
  extras = extras_for(page, from, to, @repeats_head)
  if extras.size(page, widest) <= left { extras } else { none }
}

// Returns the mark that ends the sheet which begins at `first`. `fits` says whether one sheet has
// room for all that's between two marks.
fn sheet_end(marks: [Mark], lead_ins: [Span], first: Size, fits: fn(Mark, Mark) -> Bool) -> Size {
  require first < marks.size - 1
  claim first < result < marks.size

  // A sheet goes as far as will fit, but at least to the next mark.
  furthest = first + max(1, marks[first + 1..].partition_point(to => fits(marks[first], to)))
  parted = parted_at(marks, lead_ins, furthest, fits) else return furthest

  // That would part anchors from what they mark, so it's better to leave them for the next sheet.
  shorter = back_to_unparted(marks, lead_ins, first, parted.before, fits)
  if can_end_at(marks, first, shorter, fits) { return shorter }

  // If that goes back to the sheet's start, take what they mark too. A longer sheet may yet fit,
  // since it may need fewer end tags.
  if can_end_at(marks, first, parted.after, fits) { return parted.after }

  // Some anchor has to be parted, so it's one in a link or a drawing. Ending just after that leaves
  // the earlier anchors with the picture that's in it.
  past_first_anchor = parted.before + 1
  if can_end_at(marks, first, past_first_anchor, fits) { return past_first_anchor }

  furthest
}

fn can_end_at(marks: [Mark], first: Size, end: Size, fits: fn(Mark, Mark) -> Bool) -> Bool {
  end > first and fits(marks[first], marks[end])
}

// Goes back from `end` until a cut there parts nothing, or it reaches `first`. One step may not do:
// an anchor in a link or a drawing takes that along, which may part it from an earlier anchor.
fn back_to_unparted(
  marks: [Mark],
  lead_ins: [Span],
  first: Size,
  end: Size,
  fits: fn(Mark, Mark) -> Bool,
) -> Size {
  var reached = end
  while reached > first and parted_at(marks, lead_ins, reached, fits) is some(parted) {
    reached = parted.before
  }

  reached
}

// The marks on either side of some anchors and what they mark.
data Parted { before: Size, after: Size }

// Returns what a cut at `end` would part. That leaves out any anchors that are too far back to
// share a sheet with what they mark.
fn parted_at(marks: [Mark], lead_ins: [Span], end: Size, fits: fn(Mark, Mark) -> Bool) -> Parted? {
  at = marks[end].at
  later = lead_ins[lead_ins.partition_point(it => it.end < at)..]
  parted = later[..later.partition_point(it => it.start < at)]
  after = mark_before(marks, (try parted.last()).end) + 1
  too_far =
    parted.partition_point(it => not fits(marks[mark_before(marks, it.start)], marks[after]))
  Parted { before: mark_before(marks, (try parted.get(too_far)).start), after }
}

fn mark_before(marks: [Mark], at: Size) -> Size { marks.partition_point(mark => mark.at <= at) - 1 }

// Returns the page's start, its breaks and its end.
fn marks_of(page: Page, widest: fn(Slot) -> Text?) -> List<Mark> {
  claim result.size >= 2 and result[0].at == 0 and result[result.size - 1].at == page.bytes.size
  claim every i, mark in result { mark.is_first == (i == 0) }
  claim every j, mark in result {
    every i in 0..j { result[i].at <= mark.at }
  }

  claim every mark in result {
    mark.size_before
      == page.size_with(Span { start: 0, end: mark.at }, slot => slot.growth(widest(slot)))
  }

  var marks: List<Mark> = [Mark { at: 0, size_before: 0, is_first: true }]
  ends = page.breaks + [page.bytes.size]
  for done, at in ends {
    invariant marks[done].at == if done == 0 { 0 } else { ends[done - 1] }

    last = marks[done]
    prove last.at <= at
    size = page.size_of(Span { start: last.at, end: at }, widest)
    marks.push(Mark { at, size_before: last.size_before + size })
  }

  marks
}

fn extras_for(page: Page, from: Mark, to: Mark, repeats_head: Bool) -> Extras {
  span = Span { start: from.at, end: to.at }
  has_head = repeats_head and span.start > 0
  stretches: List<Span> = if has_head { [span, page.head()] } else { [span] }
  maps = image_maps.missing_from(stretches, page.map_uses)
    .map(map => Excerpt { span: map, end_tags: page.end_tags(map) })
  table_tags = tables.tags_around(page.table_parts, span)
  Extras {
    earlier_maps: maps.filter(map => map.span.start < span.start),
    start_tags: table_tags.start_tags.into_bytes(),
    end_tags: if span.end < page.bytes.size {
      concat([
        page.end_tags(span),
        table_tags.end_tag,
        if has_head { page.end_tags(page.head()) } else { [] },
      ])
    } else {
      []
    },
    later_maps: maps.filter(map => map.span.start >= span.start),
  }
}

fn Extras.size(self, page: Page, widest: fn(Slot) -> Text?) -> Int {
  claim result == @size_with(page, slot => slot.growth(widest(slot)))

  size_of(@earlier_maps, page, widest)
    + @start_tags.size
    + @end_tags.size
    + size_of(@later_maps, page, widest)
}

fn size_of(excerpts: [Excerpt], page: Page, widest: fn(Slot) -> Text?) -> Int {
  claim result == size_with(excerpts, page, slot => slot.growth(widest(slot)))

  var size = 0
  for done, excerpt in excerpts {
    invariant size == size_with(excerpts[..done], page, slot => slot.growth(widest(slot)))

    size += page.size_of(excerpt.span, widest) + excerpt.end_tags.size
  }

  size
}

pub fn Sheets.count(self) -> Size { @starts.size }

// Returns the number of the sheet that has this anchor, or none if the page has no such anchor.
pub fn Sheets.number_with(self, anchor: Str) -> Int? {
  claim (result is none) == (@page.anchors.get(anchor) is none)

  // **An anchor is on the sheet that's returned.**
  claim if result is some(number) and @page.anchors.get(anchor) is some(at) {
    1 <= number <= @count()
      and @span(number).start <= at
      and (at < @span(number).end or number == @count())
  }

  at = try @page.anchors.get(anchor)
  @starts.partition_point(start => start <= at)
}

// `onward_url` gives the URL of the next sheet, if there is one.
pub fn Sheets.render(
  self,
  number: Int,
  adjust: fn(Slot) -> Text?,
  onward_url: fn() -> Text,
) -> List<u8> {
  require 1 <= number <= @starts.size

  claim result
    == @content(number, adjust)
      + if number < @count() { onward_link(onward_url()).bytes } else { [] }
  claim if number == @count() or onward_url().size <= 3 * device.max_name_size {
    result.size <= @most_bytes(number, slot => slot.growth(adjust(slot)))
  }

  claim every slot in @slots_on(number) { slot.text_from(adjust) returns _ }

  var bytes = List<u8>()
  if number > 1 and @repeats_head {
    @page.write(edit bytes, @page.head(), adjust)
  } else if number > 1 and @page.is_utf8 {
    bytes.extend(byte_order_mark)
  }

  extras = @extras[number - 1]
  write(edit bytes, extras.earlier_maps, @page.value, adjust)
  bytes.extend(extras.start_tags)
  end = @starts.get(number) else @page.bytes.size
  @page.write(edit bytes, Span { start: @starts[number - 1], end }, adjust)
  bytes.extend(extras.end_tags)
  write(edit bytes, extras.later_maps, @page.value, adjust)
  if number < @starts.size { bytes.extend(onward_link(onward_url())) }
  bytes
}

fn write(edit out: List<u8>, excerpts: [Excerpt], page: Page, adjust: fn(Slot) -> Text?) {
  claim out == old out + adjusted(excerpts, page, adjust)
  claim out.size == old out.size + size_with(excerpts, page, slot => slot.growth(adjust(slot)))
  claim every slot in slots_of(excerpts, page) { slot.text_from(adjust) returns _ }

  for done, excerpt in excerpts {
    invariant out == old out + adjusted(excerpts[..done], page, adjust)
    invariant out.size
      == old out.size + size_with(excerpts[..done], page, slot => slot.growth(adjust(slot)))
    invariant every slot in slots_of(excerpts[..done], page) { slot.text_from(adjust) returns _ }

    page.write(edit out, excerpt.span, adjust)
    out.extend(excerpt.end_tags)
  }
}

spec fn adjusted(excerpts: [Excerpt], page: Page, adjust: fn(Slot) -> Text?) -> [u8] {
  replaced(excerpts, page, slots_of(excerpts, page).map(adjust))
}

// `texts` has what to write for each slot of the excerpts.
spec fn replaced(excerpts: [Excerpt], page: Page, texts: [Text?]) -> [u8] {
  last = excerpts.last() else return []
  others = excerpts[..excerpts.size - 1]
  count = min(slots_of(others, page).size, texts.size)
  replaced(others, page, texts[..count])
    + page.replaced(last.span.start, last.span.end, page.slots_of(last.span), texts[count..])
    + last.end_tags
}

// All of a sheet but its link to the next.
pub spec fn Sheets.content(self, number: Int, adjust: fn(Slot) -> Text?) -> [u8] {
  extras = @extras_on(number)
  @opening(number, adjust)
    + adjusted(extras.earlier_maps, @page.value, adjust)
    + extras.start_tags
    + @page.adjusted(@span(number), adjust)
    + extras.end_tags
    + adjusted(extras.later_maps, @page.value, adjust)
}

spec fn Sheets.extras_on(self, number: Int) -> Extras { @extras.get(number - 1) else Extras {} }

spec fn Sheets.opening(self, number: Int, adjust: fn(Slot) -> Text?) -> [u8] {
  if number == 1 { return [] }
  if @repeats_head { return @page.adjusted(@page.head(), adjust) }

  if @page.is_utf8 { byte_order_mark.bytes } else { [] }
}

// **Nothing is lost or repeated.** The sheets cover the page in order, and each slot is on one.
pub proof fn sheets_cover_the_page(sheets: Sheets) {
  claim sheets.span(1).start == 0 and sheets.span(sheets.count()).end == sheets.page.bytes.size
  claim every number in 1..sheets.count() {
    sheets.span(number).start <= sheets.span(number).end == sheets.span(number + 1).start
  }

  claim every slot in sheets.page.slots {
    any number in 1..=sheets.count() { sheets.page.slots_of(sheets.span(number)).has(slot) }
  }

  prove every slot in sheets.page.slots {
    any number in 1..=sheets.count() { sheets.page.slots_of(sheets.span(number)).has(slot) }
  } by {
    number = sheets.starts.partition_point(start => start < slot.span.end)
    prove sheets.page.slots_of(sheets.span(number)).has(slot)
  }
}

pub fn onward_link(url: Str) -> Text { "\n<p><a rel=\"next\" href=\"{url}\">Continued</a></p>\n" }
