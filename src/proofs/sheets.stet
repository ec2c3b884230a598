// How large a sheet can be, and why one that was cut for wide links fits narrower ones.
part of sheets

// The links of the sheet's own stretch, of the head if it repeats that, and of the maps that it
// copies.
pub spec fn Sheets.links_on(self, number: Int) -> [Link] {
  (if number > 1 and @repeats_head { @page.links_of(@page.head()) } else { [] })
    + links_of(@extras_on(number).earlier_maps, @page.value)
    + @page.links_of(@span(number))
    + links_of(@extras_on(number).later_maps, @page.value)
}

spec fn links_of(excerpts: [Excerpt], page: Page) -> [Link] {
  claim every link in result { page.links.has(link) }

  last = excerpts.last() else return []
  links_of(excerpts[..excerpts.size - 1], page) + page.links_of(last.span)
}

spec fn size_with(excerpts: [Excerpt], page: Page, growth: fn(Link) -> Int) -> Int {
  excerpts.sum(it => it.span.end - it.span.start + it.end_tags.size)
    + links_of(excerpts, page).sum(growth)
}

spec fn Extras.size_with(self, page: Page, growth: fn(Link) -> Int) -> Int {
  size_with(@earlier_maps, page, growth)
    + @start_tags.size
    + @end_tags.size
    + size_with(@later_maps, page, growth)
}

// Whether each sheet would have at most `max_size` bytes, if its links grew by this much.
pub spec fn Sheets.fit(self, max_size: Int, growth: fn(Link) -> Int) -> Bool {
  every number in 1..=@starts.size { @most_bytes(number, growth) <= max_size }
}

pub spec fn Sheets.most_bytes(self, number: Int, growth: fn(Link) -> Int) -> Int {
  opening_size(number, @repeats_head, @page.size_with(@page.head(), growth))
    + @page.size_with(@span(number), growth)
    + @extras_on(number).size_with(@page.value, growth)
    + if number < @starts.size { max_onward_size } else { 0 }
}

spec fn opening_size(number: Int, repeats_head: Bool, head_size: Int) -> Int {
  if number == 1 { 0 } else if repeats_head { head_size } else { byte_order_mark.size }
}

pub proof fn narrower_links_fit(
  sheets: Sheets,
  max_size: Int,
  wide: fn(Link) -> Int,
  narrow: fn(Link) -> Int,
) {
  require sheets.fit(max_size, wide), every link in sheets.page.links { narrow(link) <= wide(link) }
  claim sheets.fit(max_size, narrow)

  prove every number in 1..=sheets.count() {
    sheets.most_bytes(number, narrow) <= sheets.most_bytes(number, wide)
  } by {
    narrower_links_take_less(sheets, number, wide, narrow)
  }
}

pub proof fn narrower_sheet_fits(
  sheets: Sheets,
  number: Int,
  max_size: Int,
  wide: fn(Link) -> Int,
  narrow: fn(Link) -> Int,
) {
  require sheets.fit(max_size, wide), 1 <= number <= sheets.count()
  require every link in sheets.links_on(number) { narrow(link) <= wide(link) }
  claim sheets.most_bytes(number, narrow) <= max_size

  narrower_links_take_less(sheets, number, wide, narrow)
}

proof fn narrower_links_take_less(
  sheets: Sheets,
  number: Int,
  wide: fn(Link) -> Int,
  narrow: fn(Link) -> Int,
) {
  require number >= 1, every link in sheets.links_on(number) { narrow(link) <= wide(link) }
  claim sheets.most_bytes(number, narrow) <= sheets.most_bytes(number, wide)
}
