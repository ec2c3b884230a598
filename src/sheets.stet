// Cuts a page into sheets, each of which is a page of its own that ends with a link to the next.
part proofs/sheets

import ./device { FileLimit }
import ./pages { Link, Page, Span, byte_order_mark }

// The next sheet is in the same folder, and each byte of its name may take three to write.
const max_onward_size = onward_link("").size + 3 * device.max_name_size

// Sheets are numbered from 1.
pub type Sheets {
  pub readonly page: Frozen<Page>,
  starts: List<Size> = [0],  // where each sheet begins in the page
  repeats_head: Bool = false,
}
  claim @starts.first() == 0
  claim every i, start in @starts {
    start <= @page.bytes.size and (i == 0 or @starts[i - 1] <= start)
  }

// The stretch of the page that's on this sheet.
pub spec fn Sheets.span(self, number: Int) -> Span {
  Span { start: @starts.get(number - 1) else 0, end: @starts.get(number) else @page.bytes.size }
}

// Cuts the page only if it's too large. `widest` gives the longest text that a link may turn out to
// need. Returns none if some stretch with no break in it, such as a script, wouldn't fit a sheet.
pub fn cut(take page: Frozen<Page>, max_size: FileLimit, widest: fn(Link) -> Text?) -> Sheets? {
  claim if result is some(sheets) { identical(sheets.page, page) }

  // **Each sheet leaves room** for its head, its widest links and the link to the next.
  claim if result is some(sheets) { sheets.fit(max_size, link => link.growth(widest(link))) }
  claim every link in page.links { link.url_from(widest) returns _ }

  if page.size_of(page.whole(), widest) <= max_size { return Sheets { page } }

  // The head has the page's encoding and styles, but it mustn't crowd out the rest.
  head_size = page.size_of(page.head(), widest)
  repeats_head = 0 < head_size <= max_size / 4
  room = max_size - max_onward_size
  var starts: List<Size> = [0], used = 0, start: Size = 0
  ends = page.breaks + [page.bytes.size]
  for done, end in ends {
    invariant start == if done == 0 { 0 } else { ends[done - 1] }
    invariant starts.first() == 0 and starts[starts.size - 1] <= start
    invariant every i, it in starts { it <= page.bytes.size and (i == 0 or starts[i - 1] <= it) }
    invariant used <= room
    invariant used
      == opening_size(starts.size, repeats_head, head_size) + page.size_with(
        Span { start: starts[starts.size - 1], end: start },
        link => link.growth(widest(link)),
      )
    invariant every n in 1..starts.size {
      span = Span { start: starts[n - 1], end: starts[n] }
      opening_size(n, repeats_head, head_size)
          + page.size_with(span, link => link.growth(widest(link)))
        <= room
    }

    prove start <= end
    proof pages.sizes_add(
      page.value,
      starts[starts.size - 1],
      start,
      end,
      link => link.growth(widest(link)),
    )
    size = page.size_of(Span { start, end }, widest)
    if size > room - used {
      starts.push(start)
      used = if repeats_head { head_size } else { byte_order_mark.size }
      if size > room - used { return none }
    }

    used += size
    start = end
  }

  Sheets { page, starts, repeats_head }
}

pub fn Sheets.count(self) -> Size { @starts.size }

// Returns the number of the sheet that has this anchor, or none if the page has no such anchor.
pub fn Sheets.number_with(self, anchor: Str) -> Int? {
  claim (result is none) == (@page.anchors.get(anchor) is none)

  // **An anchor is on the sheet that's returned.**
  claim if result is some(number) and @page.anchors.get(anchor) is some(at) {
    1 <= number <= @count()
      and @span(number).start <= at
      and (at < @span(number).end or number == @count())
  }

  at = try @page.anchors.get(anchor)
  @starts.partition_point(start => start <= at)
}

// `onward_url` gives the URL of the next sheet, if there is one.
pub fn Sheets.render(
  self,
  number: Int,
  adjust: fn(Link) -> Text?,
  onward_url: fn() -> Text,
) -> List<u8> {
  require 1 <= number <= @starts.size

  claim result
    == @content(number, adjust)
      + if number < @count() { onward_link(onward_url()).bytes } else { [] }
  claim if number == @count() or onward_url().size <= 3 * device.max_name_size {
    result.size <= @most_bytes(number, link => link.growth(adjust(link)))
  }

  claim every link in @links_on(number) { link.url_from(adjust) returns _ }

  var bytes = List<u8>()
  if number > 1 and @repeats_head {
    @page.write(edit bytes, @page.head(), adjust)
  } else if number > 1 and @page.is_utf8 {
    bytes.extend(byte_order_mark)
  }

  end = @starts.get(number) else @page.bytes.size
  @page.write(edit bytes, Span { start: @starts[number - 1], end }, adjust)
  if number < @starts.size { bytes.extend(onward_link(onward_url())) }
  bytes
}

// All of a sheet but its link to the next.
pub spec fn Sheets.content(self, number: Int, adjust: fn(Link) -> Text?) -> [u8] {
  @opening(number, adjust) + @page.adjusted(@span(number), adjust)
}

spec fn Sheets.opening(self, number: Int, adjust: fn(Link) -> Text?) -> [u8] {
  if number == 1 { return [] }
  if @repeats_head { return @page.adjusted(@page.head(), adjust) }

  if @page.is_utf8 { byte_order_mark.bytes } else { [] }
}

// **Nothing is lost or repeated.** The sheets cover the page in order, and each link is on one.
pub proof fn sheets_cover_the_page(sheets: Sheets) {
  claim sheets.span(1).start == 0 and sheets.span(sheets.count()).end == sheets.page.bytes.size
  claim every number in 1..sheets.count() {
    sheets.span(number).start <= sheets.span(number).end == sheets.span(number + 1).start
  }

  claim every link in sheets.page.links {
    any number in 1..=sheets.count() { sheets.page.links_of(sheets.span(number)).has(link) }
  }

  prove every link in sheets.page.links {
    any number in 1..=sheets.count() { sheets.page.links_of(sheets.span(number)).has(link) }
  } by {
    number = sheets.starts.partition_point(start => start < link.span.end)
    prove sheets.page.links_of(sheets.span(number)).has(link)
  }
}

pub fn onward_link(url: Str) -> Text { "\n<p><a rel=\"next\" href=\"{url}\">Continued</a></p>\n" }
