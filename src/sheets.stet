// Cuts a page into sheets, each of which is a page of its own that ends with a link to the next.
import ./device { FileLimit }
import ./pages { Link, Page, Span }

const byte_order_mark = "\u{feff}"

// The next sheet is in the same folder, and each byte of its name may take three to write.
const max_onward_size = onward_link("").size + 3 * device.max_name_size

// Sheets are numbered from 1.
pub type Sheets {
  pub readonly page: Frozen<Page>,
  starts: List<Size> = [0],  // where each sheet begins in the page
  repeats_head: Bool = false,
}
  claim @starts.first() == 0

// Cuts the page only if it's too large. `widest` gives the longest text that a link may turn out to
// need. Returns none if some stretch with no break in it, such as a script, wouldn't fit a sheet.
pub fn cut(take page: Frozen<Page>, max_size: FileLimit, widest: fn(Link) -> Text?) -> Sheets? {
  claim if result is some(sheets) { identical(sheets.page, page) }

  if page.size_of(Span { start: 0, end: page.bytes.size }, widest) <= max_size {
    return Sheets { page }
  }

  // The head has the page's encoding and styles, but it mustn't crowd out the rest.
  head_size = page.size_of(page.head(), widest)
  repeats_head = 0 < head_size <= max_size / 4
  room = max_size - max_onward_size
  var starts: List<Size> = [0], used = 0, start: Size = 0
  for end in page.breaks + [page.bytes.size] {
    size = page.size_of(Span { start, end }, widest)
    if size > room - used {
      starts.push(start)
      used = if repeats_head { head_size } else { byte_order_mark.size }
      if size > room - used { return none }
    }

    used += size
    start = end
  }

  Sheets { page, starts, repeats_head }
}

pub fn Sheets.count(self) -> Size { @starts.size }

// Returns the number of the sheet that has this anchor, or none if the page has no such anchor.
pub fn Sheets.number_with(self, anchor: Str) -> Int? {
  at = try @page.anchors.get(anchor)
  @starts.partition_point(start => start <= at)
}

// `url_of_sheet` gives the URL of another sheet, by its number.
pub fn Sheets.render(
  self,
  number: Int,
  adjust: fn(Link) -> Text?,
  url_of_sheet: fn(Int) -> Text,
) -> List<u8> {
  require 1 <= number <= @starts.size

  var bytes = List<u8>()
  if number > 1 and @repeats_head {
    @page.write(edit bytes, @page.head(), adjust)
  } else if number > 1 and @page.is_utf8 {
    bytes.extend(byte_order_mark)
  }

  end = @starts.get(number) else @page.bytes.size
  @page.write(edit bytes, Span { start: @starts[number - 1], end }, adjust)
  if number < @starts.size { bytes.extend(onward_link(url_of_sheet(number + 1))) }
  bytes
}

fn onward_link(url: Str) -> Text { "\n<p><a rel=\"next\" href=\"{url}\">Continued</a></p>\n" }
