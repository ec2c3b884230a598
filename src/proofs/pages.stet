// How large a stretch of a page is once its slots are filled.
part of pages

// How many bytes a page gains if the slot is replaced by this.
pub spec fn Slot.growth(self, written: Text?) -> Int {
  if written is some(text) { @units.size_of(text.size) - (@span.end - @span.start) } else { 0 }
}

pub spec fn Units.size_of(self, length: Int) -> Int {
  if self is :bytes { length } else { 2 * length }
}

pub spec fn Page.size_with(self, span: Span, growth: fn(Slot) -> Int) -> Int {
  span.end - span.start + @slots_of(span).sum(growth)
}

pub proof fn sizes_add(page: Page, start: Size, middle: Size, end: Size, growth: fn(Slot) -> Int) {
  require start <= middle <= end
  claim page.size_with(Span { start, end }, growth)
    == page.size_with(Span { start, end: middle }, growth)
      + page.size_with(Span { start: middle, end }, growth)
}

proof fn ends_are_in_order(page: Page) {
  claim every j in 0..page.slots.size {
    every i in 0..j { page.slots[i].span.end <= page.slots[j].span.end }
  }
}
