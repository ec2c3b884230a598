// An index page or a style sheet as it was read, and how it's written again with its links
// adjusted. It's kept as bytes, so that everything else is delivered just as it is, in whatever
// encoding it has. The readers are in reading/.
part proofs/pages

import ./image_maps { MapUse }
import ./nesting { Element }
import ./split_pictures
import ./tables
import ./urls { Address }

pub const byte_order_mark = "\u{feff}"

// The bytes of a page from `start` up to `end`.
pub data Span { start: Size, end: Size }

// A stretch of a page that may be written differently for a device.
pub data Slot { span: Span, content: Content, units: Units = :bytes }

pub type Content =
  | link(Link)                     // a URL that leads into the collection
  | markup(split_pictures.Markup)  // what only changes if a picture is split

pub data Link {
  address: Address,
  loads: Bool = false,      // Its target is loaded along with the page, as a picture is.
  is_choice: Bool = false,  // It's one of the URLs in a `srcset`.
}

pub fn Slot.link(self) -> read Link? {
  if @content is :link(link) { link } else { none }
}

// How a slot's characters are written. Only a style sheet stays in UTF-16.
pub type Units = bytes | utf16_be | utf16_le

pub data Page {
  bytes: List<u8>,
  slots: List<Slot>,          // in order
  anchors: Map<Text, Size>,   // where each fragment leads
  breaks: List<Size>,         // where the page may be cut, in order
  lead_ins: List<Span> = [],  // from each anchor to the first picture or text in it or after it
  elements: List<Element> = [],
  table_parts: List<tables.Part> = [],
  map_uses: List<MapUse> = [],
  body_start: Size,  // where the head ends
  is_utf8: Bool,
}
  where are_in_order(slots, bytes.size)
    and breaks.is_sorted()
    and breaks.all(at => at <= bytes.size)

fn are_in_order(slots: [Slot], page_size: Size) -> Bool {
  every i, slot in slots {
    0 < slot.span.end <= page_size
      and slot.span.start <= slot.span.end
      and (i == 0 or slots[i - 1].span.end <= slot.span.start)
  }
}

// Appends some of the page to `out`. Each slot is replaced by what `adjust` returns, if anything.
pub fn Page.write(self, edit out: List<u8>, span: Span, adjust: fn(Slot) -> Text?) {
  // **Only slots change.**
  claim out == old out + @adjusted(span, adjust)
  claim out.size == old out.size + @size_with(span, slot => slot.growth(adjust(slot)))
  claim every slot in @slots_of(span) { slot.text_from(adjust) returns _ }

  var at = span.start
  slots = @slots_in(span)
  for done, slot in slots {
    invariant every end: Int {
      if at <= end <= @bytes.size {
        out + @bytes[at..end]
          == old out + @replaced(span.start, end, slots[..done], slots.map(adjust))
      }
    }

    invariant every i in 0..done { slots[i].text_from(adjust) returns _ }

    text = slot.text_from(adjust) else continue
    out.extend(@bytes[at..slot.span.start])
    slot.units.write(edit out, text)
    at = slot.span.end
  }

  out.extend(@bytes[at..span.end])
}

// What's written in a slot is all ASCII, so each of its bytes is a character.
fn Units.write(self, edit out: List<u8>, text: [u8]) {
  claim out == old out + @spelled(text)
  claim out.size == old out.size + @size_of(text.size)

  if self is :bytes { return out.extend(text) }
  for c in text {
    out.extend(if self is :utf16_be { [0, c] } else { [c, 0] })
  }
}

spec fn Units.spelled(self, text: [u8]) -> [u8] {
  match self {
    :bytes => text
    :utf16_be => text.flat_map(c => [0, c])
    :utf16_le => text.flat_map(c => [c, 0])
  }
}

// This stretch of the page, with each of its slots replaced by what `adjust` returns, if anything.
pub spec fn Page.adjusted(self, span: Span, adjust: fn(Slot) -> Text?) -> [u8] {
  @replaced(span.start, span.end, @slots_of(span), @slots_of(span).map(adjust))
}

pub spec fn Page.replaced(self, start: Int, end: Int, slots: [Slot], texts: [Text?]) -> [u8] {
  slot = slots.last() else return @between(start, end)
  last = slots.size - 1
  written = texts.get(last) else none
  if written is some(text) {
    @replaced(start, slot.span.start, slots[..last], texts)
      + slot.units.spelled(text)
      + @between(slot.span.end, end)
  } else {
    @replaced(start, end, slots[..last], texts)
  }
}

spec fn Page.between(self, start: Int, end: Int) -> [u8] {
  if 0 <= start <= end <= @bytes.size { @bytes[start..end] } else { [] }
}

// Returns how many bytes `write` would append.
pub fn Page.size_of(self, span: Span, adjust: fn(Slot) -> Text?) -> Int {
  claim result == @size_with(span, slot => slot.growth(adjust(slot)))
  claim every slot in @slots_of(span) { slot.text_from(adjust) returns _ }

  var size = span.end - span.start
  slots = @slots_in(span)
  for done, slot in slots {
    invariant size == span.end - span.start + slots[..done].sum(it => it.growth(adjust(it)))
    invariant every i in 0..done { slots[i].text_from(adjust) returns _ }

    if slot.text_from(adjust) is some(text) {
      size += (if slot.units is :bytes { text.size } else { 2 * text.size })
        - (slot.span.end - slot.span.start)
    }
  }

  size
}

// A claim can only say that `adjust` returned if it's called through a function with a name.
pub fn Slot.text_from(self, adjust: fn(Slot) -> Text?) -> Text? { adjust(self) }

pub fn Page.head(self) -> Span { Span { start: 0, end: @body_start } }

// Returns the tags that end whatever this stretch of the page leaves open.
pub fn Page.end_tags(self, span: Span) -> List<u8> { nesting.end_tags(@bytes, @elements, span) }

pub fn Page.whole(self) -> Span { Span { start: 0, end: @bytes.size } }

fn Page.slots_in(self, span: Span) -> [Slot] {
  claim result == @slots_of(span)

  proof ends_are_in_order(self)
  first = @slots.partition_point(slot => slot.span.end <= span.start)
  @slots[first..@slots.partition_point(slot => slot.span.end <= span.end)]
}

// The slots that end in this stretch of the page.
pub spec fn Page.slots_of(self, span: Span) -> [Slot] {
  @slots.filter(slot => span.start < slot.span.end <= span.end)
}
