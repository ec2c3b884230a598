// Which elements a browser has open as it reads a page. It follows the HTML standard's rules for
// building a tree, for the elements below, and shares no code with the server.
import html

pub const elements: List<Text> = [
  "div", "p", "details", "summary", "section", "ul", "li", "dl", "dd", "dt", "table", "tr", "td",
  "span", "b", "font", "a", "th", "thead", "tbody", "tfoot", "caption",
]

fn is_formatting(name: Str) -> Bool { name is "a" | "b" | "font" }

fn is_special(name: Str) -> Bool { not is_formatting(name) and name != "span" }

fn is_group(name: Str) -> Bool { name is "thead" | "tbody" | "tfoot" }

fn is_cell(name: Str) -> Bool { name is "td" | "th" | "caption" }

fn is_in_table(name: Str) -> Bool { is_group(name) or name == "tr" or is_cell(name) }

data Node { name: Text, id: Int }

// `formatting` has the elements that are opened again if something else closes them, and each
// open cell, where that stops.
type Browser { open: List<Node> = [], formatting: List<Node> = [], count: Int = 0 }

// Returns the elements that hold the page's link to its next sheet, outermost first.
pub fn around_onward_link(page: Str) -> List<Text> {
  read_page(page).around_onward_link else panic("the page has no link to a next sheet")
}

// Returns the id of each row and cell that's in a table. A browser drops any other.
pub fn ids_in_tables(page: Str) -> List<Text> { read_page(page).ids_in_tables }

data Reading { around_onward_link: List<Text>? = none, ids_in_tables: List<Text> = [] }

fn read_page(page: Str) -> Reading {
  var browser = Browser {}, reading = Reading {}
  for token in html.tokens(page) {
    match token {
      :start(tag) if elements.has(tag.name) => {
        browser.start(tag.name)
        if tag.get("rel") == "next" {
          reading.around_onward_link = browser.open[..browser.open.size - 1].map(node => node.name)
        }

        is_kept = browser.open.last()?.name == tag.name
        if tag.name is "tr" | "td" | "th" and is_kept and tag.get("id") is some(id) {
          reading.ids_in_tables.push(id)
        }
      }
      :end(name) if elements.has(name) => browser.end(name)
      :text(_) => browser.reopen_formatting()
      else => {}
    }
  }

  reading
}

fn Browser.start(edit self, name: Str) {
  if is_in_table(name) {
    var parent = @find("table", _ => false) else return
    if name is "tr" | "td" | "th" { parent = @find_or_add(parent, "tbody", is_group) }
    if name is "td" | "th" { parent = @find_or_add(parent, "tr", it => it == "tr") }
    @close_from(parent + 1)
  } else if is_special(name) {
    stops = ["ul", "dl", "li", "dd", "dt", "details", "summary", "section", "table"]
    if name == "li" { @close("li", it => stops.has(it) or is_in_table(it)) }
    if name is "dd" | "dt" {
      for item in ["dd", "dt"] { @close(item, it => stops.has(it) or is_in_table(it)) }
    }

    if name == "table" { @close("table", is_cell) }
    @close("p", is_boundary)
  } else {
    if name == "a" { @end("a") }
    @reopen_formatting()
  }

  @push(name)
  if is_formatting(name) or is_cell(name) { @formatting.push(Node { name, id: @count }) }
}

// Returns the place of the open child of `parent` that `is_wanted`, which is added if need be.
fn Browser.find_or_add(edit self, parent: Int, name: Str, is_wanted: fn(Str) -> Bool) -> Int {
  if not (@open.get(parent + 1) is some(child) and is_wanted(child.name)) {
    @close_from(parent + 1)
    @push(name)
  }

  parent + 1
}

fn Browser.end(edit self, name: Str) {
  match name {
    _ if name == "table" or is_in_table(name) => @close(name, it => it == "table")
    "li" => @close(name, it => is_boundary(it) or it == "ul")
    "span" => @close(name, is_special)
    _ if is_formatting(name) => @end_formatting(name)
    else => @close(name, is_boundary)
  }
}

// The standard's "adoption agency", as far as it decides what stays open.
fn Browser.end_formatting(edit self, name: Str) {
  listed = @formatting.find_last_where(node => node.name == name or is_cell(node.name)) else return
  if @formatting[listed].name != name { return }
  if @open.find(@formatting[listed]) is some(at) {
    if @open[at..].any(node => is_boundary(node.name)) { return }
    inner = @open.split_off(at)
    kept = inner[1..(inner.find_last_where(node => is_special(node.name)) else 0) + 1]
    @open.append(kept.filter(node => node.name != "span"))
  }

  _ = @formatting.remove(listed)
}

fn Browser.reopen_formatting(edit self) {
  last_open = @formatting.find_last_where(node => @open.has(node)) else -1
  @open.extend(@formatting[last_open + 1..])
}

fn Browser.push(edit self, name: Str) {
  @count += 1
  @open.push(Node { name, id: @count })
}

fn is_boundary(name: Str) -> Bool { name == "table" or is_cell(name) }

// Finds the innermost element with this name, unless one that `hides` it is open inside it.
fn Browser.find(self, name: Str, hides: fn(Str) -> Bool) -> Int? {
  at = try @open.find_last_where(node => node.name == name or hides(node.name))
  if @open[at].name == name { at } else { none }
}

fn Browser.close(edit self, name: Str, hides: fn(Str) -> Bool) {
  if @find(name, hides) is some(at) { @close_from(at) }
}

fn Browser.close_from(edit self, at: Int) {
  for node in @open.split_off(at) {
    if is_cell(node.name) and @formatting.find(node) is some(cell) { @formatting.truncate(cell) }
  }
}

const onward = "<p><a rel=next>"

expect around_onward_link("<div><p><b></div>{onward}") == ["p", "b"]
expect around_onward_link("<span><div></span>{onward}") == ["span", "div", "p"]
expect around_onward_link("<td><div></td>{onward}") == ["div", "p"]
expect around_onward_link("<table><td><div><b></table>{onward}") == ["p"]

expect around_onward_link("<table><th></td></thead><table></table>{onward}")
  == ["table", "tbody", "tr", "th", "p"]

expect around_onward_link("<table><td></tbody><table></table>{onward}") == ["p"]

expect ids_in_tables("<tr id=a><table><td id=b><table></table><th id=c></table><td id=d>")
  == ["b", "c"]
