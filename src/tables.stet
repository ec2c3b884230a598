// Follows a page's tables as a browser does, so that a sheet can open again those that it goes on
// with. A browser drops a row or a cell that isn't in a table, along with its id.
// reading/html_reader.stet says why `Nesting` won't do for this.
import ./pages { Span }

pub table Kind | tag: Str  | depth: Int {
  whole        | "table"   | 0
  caption      | "caption" | 1
  head         | "thead"   | 1
  body         | "tbody"   | 1
  foot         | "tfoot"   | 1
  row          | "tr"      | 2
  cell         | "td"      | 3
  heading      | "th"      | 3
}

pub fn kind_of(element: Str) -> Kind? { Kind.all.first_where(kind => kind.tag == element) }

// Whether this may be straight inside `outer`, or inside a row or a group that's added to it.
fn Kind.belongs_in(self, outer: Kind) -> Bool {
  if outer is :caption | :cell | :heading { self is :whole } else { @depth > outer.depth }
}

// A table, or an element of one. `end` is at the start tag that takes its place, or within the end
// tag that ends it. `parent` is the number of the part that it's in.
pub data Part { kind: Kind, start: Size, end: Size? = none, parent: Size? }

pub type Tables {
  pub readonly parts: List<Part> = [],  // in the order that they begin
  open: List<Size> = [],                // outermost first
}

pub fn Tables.new() -> Tables { Tables {} }

pub fn Tables.start(edit self, kind: Kind, at: Size) {
  while @innermost() is some(outer) and not kind.belongs_in(outer) { @end_innermost(at) }

  if kind is not :whole {
    outer = @innermost() else return
    if outer.depth < 1 < kind.depth { @add(:body, at) }
    if outer.depth < 2 < kind.depth { @add(:row, at) }
  }

  @add(kind, at)
}

// An end tag only reaches as far as the innermost table.
pub fn Tables.end(edit self, kind: Kind, at: Size) {
  depth = @open.find_last_where(n => @parts[n].kind == kind or @parts[n].kind is :whole) else return
  if @parts[@open[depth]].kind != kind { return }
  while @open.size > depth { @end_innermost(at) }
}

fn Tables.innermost(self) -> Kind? { @parts[try @open.last()].kind }

fn Tables.add(edit self, kind: Kind, at: Size) {
  @parts.push(Part { kind, start: at, parent: @open.last() })
  @open.push(@parts.size - 1)
}

fn Tables.end_innermost(edit self, at: Size) {
  if @open.pop() is some(number) { @parts[number].end = at }
}

// What goes before and after a stretch of a page, to put its rows and cells in their tables. The
// start tags have no attributes, which might hide them. The end tag is the outermost table's,
// unless the stretch has that itself.
pub data Tags { start_tags: Text = "", end_tag: Str = "" }

pub fn tags_around(parts: [Part], span: Span) -> Tags {
  first = parts.partition_point(part => part.start < span.start)
  within = parts[first..parts.partition_point(part => part.start < span.end)]

  // Tables end from the inside out, so the last part to go on with one is in the outermost.
  needed = within.last_where(
    part => part.kind is not :whole and part.parent is some(n) and n < first
  )?.parent else return Tags {}

  var number = first - 1, tags = List<Text>()
  loop {
    part = parts[number]
    is_open = not (part.end is some(end) and end <= span.start)

    // A browser adds a `<tbody>` by itself.
    if is_open and part.kind is not :body { tags.push("<{part.kind.tag}>") }
    if part.kind is :whole and number <= needed {
      has_ended = part.end is some(end) and end < span.end
      return Tags {
        start_tags: tags.reversed().join(""),
        end_tag: if has_ended { "" } else { "</table>" },
      }
    }

    number = part.parent else panic("each part is in a table")
  }
}
