// How large a sheet can be, and why one that was cut for wide slots fits narrower ones.
part of sheets

// The slots of the sheet's own stretch, of the head if it repeats that, and of the maps that it
// copies.
pub spec fn Sheets.slots_on(self, number: Int) -> [Slot] {
  (if number > 1 and @repeats_head { @page.slots_of(@page.head()) } else { [] })
    + slots_of(@extras_on(number).earlier_maps, @page.value)
    + @page.slots_of(@span(number))
    + slots_of(@extras_on(number).later_maps, @page.value)
}

spec fn slots_of(excerpts: [Excerpt], page: Page) -> [Slot] {
  claim every slot in result { page.slots.has(slot) }

  last = excerpts.last() else return []
  slots_of(excerpts[..excerpts.size - 1], page) + page.slots_of(last.span)
}

spec fn size_with(excerpts: [Excerpt], page: Page, growth: fn(Slot) -> Int) -> Int {
  excerpts.sum(it => it.span.end - it.span.start + it.end_tags.size)
    + slots_of(excerpts, page).sum(growth)
}

spec fn Extras.size_with(self, page: Page, growth: fn(Slot) -> Int) -> Int {
  size_with(@earlier_maps, page, growth)
    + @start_tags.size
    + @end_tags.size
    + size_with(@later_maps, page, growth)
}

// Whether each sheet would have at most `max_size` bytes, if its slots grew by this much.
pub spec fn Sheets.fit(self, max_size: Int, growth: fn(Slot) -> Int) -> Bool {
  every number in 1..=@starts.size { @most_bytes(number, growth) <= max_size }
}

pub spec fn Sheets.most_bytes(self, number: Int, growth: fn(Slot) -> Int) -> Int {
  opening_size(number, @repeats_head, @page.size_with(@page.head(), growth))
    + @page.size_with(@span(number), growth)
    + @extras_on(number).size_with(@page.value, growth)
    + if number < @starts.size { max_onward_size } else { 0 }
}

spec fn opening_size(number: Int, repeats_head: Bool, head_size: Int) -> Int {
  if number == 1 { 0 } else if repeats_head { head_size } else { byte_order_mark.size }
}

pub proof fn narrower_slots_fit(
  sheets: Sheets,
  max_size: Int,
  wide: fn(Slot) -> Int,
  narrow: fn(Slot) -> Int,
) {
  require sheets.fit(max_size, wide), every slot in sheets.page.slots { narrow(slot) <= wide(slot) }
  claim sheets.fit(max_size, narrow)

  prove every number in 1..=sheets.count() {
    sheets.most_bytes(number, narrow) <= sheets.most_bytes(number, wide)
  } by {
    narrower_slots_take_less(sheets, number, wide, narrow)
  }
}

pub proof fn narrower_sheet_fits(
  sheets: Sheets,
  number: Int,
  max_size: Int,
  wide: fn(Slot) -> Int,
  narrow: fn(Slot) -> Int,
) {
  require sheets.fit(max_size, wide), 1 <= number <= sheets.count()
  require every slot in sheets.slots_on(number) { narrow(slot) <= wide(slot) }
  claim sheets.most_bytes(number, narrow) <= max_size

  narrower_slots_take_less(sheets, number, wide, narrow)
}

proof fn narrower_slots_take_less(
  sheets: Sheets,
  number: Int,
  wide: fn(Slot) -> Int,
  narrow: fn(Slot) -> Int,
) {
  require number >= 1, every slot in sheets.slots_on(number) { narrow(slot) <= wide(slot) }
  claim sheets.most_bytes(number, narrow) <= sheets.most_bytes(number, wide)

  // Each stretch of the sheet takes less. Without these steps, the proof is only found by luck.
  page = sheets.page.value
  extras = sheets.extras_on(number)
  if number > 1 and sheets.repeats_head { sum_le(page.slots_of(page.head()), narrow, wide) }
  sum_le(slots_of(extras.earlier_maps, page), narrow, wide)
  sum_le(page.slots_of(sheets.span(number)), narrow, wide)
  sum_le(slots_of(extras.later_maps, page), narrow, wide)
}
