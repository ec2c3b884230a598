// How large a stretch of a page is once its links are adjusted.
part of pages

// How many bytes a page gains if the link is replaced by `url`.
pub spec fn Link.growth(self, url: Text?) -> Int {
  if url is some(text) { @units.size_of(text.size) - (@span.end - @span.start) } else { 0 }
}

pub spec fn Units.size_of(self, length: Int) -> Int {
  if self is :bytes { length } else { 2 * length }
}

pub spec fn Page.size_with(self, span: Span, growth: fn(Link) -> Int) -> Int {
  span.end - span.start + @links_of(span).sum(growth)
}

pub proof fn sizes_add(page: Page, start: Size, middle: Size, end: Size, growth: fn(Link) -> Int) {
  require start <= middle <= end
  claim page.size_with(Span { start, end }, growth)
    == page.size_with(Span { start, end: middle }, growth)
      + page.size_with(Span { start: middle, end }, growth)
}

proof fn ends_are_in_order(page: Page) {
  claim every j in 0..page.links.size {
    every i in 0..j { page.links[i].span.end <= page.links[j].span.end }
  }
}
