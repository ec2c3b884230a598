// How large a sheet can be, and why one that was cut for wide links fits narrower ones.
part of sheets

// The links of the sheet's own stretch, after those of the head if it repeats that.
pub spec fn Sheets.links_on(self, number: Int) -> [Link] {
  (if number > 1 and @repeats_head { @page.links_of(@page.head()) } else { [] })
    + @page.links_of(@span(number))
}

// Whether each sheet would have at most `max_size` bytes, if its links grew by this much.
pub spec fn Sheets.fit(self, max_size: Int, growth: fn(Link) -> Int) -> Bool {
  every number in 1..=@starts.size { @most_bytes(number, growth) <= max_size }
}

pub spec fn Sheets.most_bytes(self, number: Int, growth: fn(Link) -> Int) -> Int {
  opening_size(number, @repeats_head, @page.size_with(@page.head(), growth))
    + @page.size_with(@span(number), growth)
    + @extras_on(number).end_tags.size
    + if number < @starts.size { max_onward_size } else { 0 }
}

spec fn opening_size(number: Int, repeats_head: Bool, head_size: Int) -> Int {
  if number == 1 { 0 } else if repeats_head { head_size } else { byte_order_mark.size }
}

pub proof fn narrower_links_fit(
  sheets: Sheets,
  max_size: Int,
  wide: fn(Link) -> Int,
  narrow: fn(Link) -> Int,
) {
  require sheets.fit(max_size, wide), every link in sheets.page.links { narrow(link) <= wide(link) }
  claim sheets.fit(max_size, narrow)

  prove every number in 1..=sheets.count() {
    sheets.most_bytes(number, narrow) <= sheets.most_bytes(number, wide)
  } by {
    narrower_links_take_less(sheets, number, wide, narrow)
  }
}

pub proof fn narrower_links_take_less(
  sheets: Sheets,
  number: Int,
  wide: fn(Link) -> Int,
  narrow: fn(Link) -> Int,
) {
  require number >= 1, every link in sheets.links_on(number) { narrow(link) <= wide(link) }
  claim sheets.most_bytes(number, narrow) <= sheets.most_bytes(number, wide)
}
