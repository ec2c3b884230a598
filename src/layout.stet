// Decides where each file goes on a reader's device, and where each page is cut or split.
// rendering.stet adjusts the pages' links to match.
part rendering, proofs/layout

import ./catalog { Catalog, Target }
import ./contents
import ./device
import ./names { Item, Names, Role }
import ./naming
import ./outline { Outline }
import ./pages { Link, Page, Slot }
import ./parts
import ./reading/formats
import ./refusal { Refusal }
import ./sheets { Sheets }
import ./split_pictures { Change }
import ./tree
import ./urls { Address }

pub type Layout {
  pub readonly outline: Outline,
  pub readonly names: Names,
  paged: Map<Text, Paged> = Map(),  // each file that isn't delivered just as it is
}
  claim @outline.still_holds(@names)
  claim every source, paged in @paged { paged.suits(@outline, source) }
  claim every source, paged in @paged { paged.has_room(@outline, source) }

pub fn Layout.catalog(self) -> read Catalog { @outline.catalog.value }

// The sheets are the file's own, or if it has parts, those of its contents page.
data Paged { sheets: Sheets, part_count: Size = 0, cut_for: ProofOnly<WidestSheets> }

// A file that has sheets is either split into all of its parts, or is a page that has its own.
spec fn Paged.suits(self, outline: Outline, source: Str) -> Bool {
  file = outline.catalog.files.get(source) else return false
  if @part_count == 0
      and not outline.is_oversized(source)
      and outline.catalog.pages.get(source) is some(page)
      and identical(@sheets.page, page) {
    return true
  }

  (outline.is_adjusted(source)
      or (@sheets.page.slots.is_empty() and @sheets.page.anchors.is_empty()))
    and file.stat.size >= 0
    and @part_count == parts.count(file.stat.size, outline.first_names.device.max_file)
}

// For each page that has been cut, the path of the sheet that takes the most bytes to link to.
type WidestSheets = Map<Text, Text>

// Fits the collection to a reader's device, adding to the names that they already have.
pub fn Layout.new(take catalog: Frozen<Catalog>, take names: Names) -> Layout fails Refusal {
  claim if succeeds { result.names.keeps(old names) }
  claim if succeeds {
    identical(result.outline.catalog, catalog) and result.is_complete() and result.is_settled()
  }

  var oversized = outline.large_files(catalog.value, names.device)

  // Whether a style sheet fits depends on the names that it leads to. Splitting it changes the
  // links to it, and so may make another too large.
  loop {
    invariant names.keeps(old names)
      and outline.is_rightly_oversized(catalog.value, names.device, oversized)

    var layout = Layout { outline: Outline(catalog, oversized, edit names), names }
    if layout.unfit_styles().is_empty() {
      layout.split_files()
      if layout.fit_pages() { return layout }
    }

    oversized.extend(layout.unfit_styles())
    names = take layout.names
  }
}

// Returns the style sheets that are too large once they're adjusted, and haven't been split.
fn Layout.unfit_styles(self) -> List<Text> {
  claim every source in result {
    @catalog().pages.has(source) and formats.is_style_sheet(source)
  }

  widest = widest_sheets(@outline, @names)
  var unfit = List<Text>()
  for source, page in @catalog().pages {
    if not formats.is_style_sheet(source) or @outline.is_oversized(source) { continue }
    here = @sheet_path(source, 1)
    if page.size_of(page.whole(), slot => @widest_text(slot, here, widest))
        > @names.device.max_file {
      unfit.push(source)
    }
  }

  unfit
}

// Whether each file that can't be delivered just as it is has been given sheets.
pub spec fn Layout.is_complete(self) -> Bool {
  every source, _ in @catalog().files {
    @paged.has(source) == (@outline.is_oversized(source) or @catalog().pages.has(source))
  }
}

// Whether each page was cut with room for links to the widest sheets that there now are.
pub spec fn Layout.is_settled(self) -> Bool {
  every source, _ in @catalog().pages {
    @outline.is_oversized(source)
      or (@paged.get(source) is some(paged) and are_widest(@outline, @names, paged.cut_for))
  }
}

fn Layout.split_files(edit self) fails Refusal {
  claim @names.keeps(old @names)
  claim if succeeds {
    every source: Text {
      @paged.has(source)
        == ((old @paged).has(source)
          or (@catalog().files.has(source) and @outline.is_oversized(source)))
    }
  }

  catalog = copy @outline.catalog
  for source, _ in catalog.files {
    if @outline.is_oversized(source) { @split(source, [], WidestSheets()) }
  }
}

fn Layout.split(edit self, source: Str, links: [Address], widest: WidestSheets) fails Refusal {
  proved require @outline.is_adjusted(source) or links.is_empty()
  claim @names.keeps(old @names)
  claim if succeeds { @has_recut(old self, source, widest) }

  part_count = parts.count(@catalog().files[source].stat.size, @names.device.max_file)
  if part_count > naming.max_names { fail Refusal.too_many }
  items = part_items(source, part_count)
  naming.name_all(edit @names, items)

  page = contents.page(source, items.map(item => copy tree.name(@names.path_of(item))), links)
  cut = @cut(source, Frozen.of(page), widest)
    else panic("each line of a contents page fits a sheet")
  @add(source, Paged { sheets: cut, part_count, cut_for: proof_only(widest) })
}

// A link to an anchor goes to the sheet that has it. So where one page is cut depends on the names
// of other pages' sheets, which are only chosen as those are cut. Each round leaves room for the
// widest names so far, and the last is the one that chose none wider. Returns false if those names
// make a style sheet too large.
fn Layout.fit_pages(edit self) -> Bool fails Refusal {
  claim @names.keeps(old @names)
  claim if succeeds and result {
    every source: Text {
      @paged.has(source) == ((old @paged).has(source) or @outline.is_adjusted(source))
    }
  }

  claim if succeeds and result { @is_settled() }

  catalog = copy @outline.catalog
  loop {
    invariant every it: Text {
      @outline.is_adjusted(it) or @paged.has(it) == (old @paged).has(it)
    }

    widest = widest_sheets(@outline, @names)
    for source, page in catalog.pages {
      invariant every it: Text {
        @outline.is_adjusted(it) or @paged.has(it) == (old @paged).has(it)
      }

      invariant every done, _ in catalog.pages {
        _rest.has(done)
          or @outline.is_oversized(done)
          or (@paged.get(done) is some(paged) and identical(paged.cut_for, widest))
      }

      if not @outline.is_oversized(source) { @fit_page(source, page, widest) }
    }

    if widest_sheets(@outline, @names) == widest { return true }
    if not @unfit_styles().is_empty() { return false }
  }
}

fn widest_sheets(outline: Outline, names: Names) -> WidestSheets {
  claim are_widest(outline, names, result)

  proof paths_are_plain(names)
  var widest = WidestSheets()
  for item, path in names.paths {
    invariant every source, wide in widest { is_as_wide_as_front(outline, names, source, wide) }

    invariant every done, its_path in names.paths {
      _rest.has(done) or is_covered(outline, widest, done, its_path)
    }

    if item.role is not :sheet(_) or not outline.is_adjusted(item.source) { continue }
    edit so_far =
      widest.get_or_insert(item.source, names.path_of(Item { source: item.source, role: :file }))
    if name_width(path) > name_width(so_far) { so_far = path }
  }

  widest
}

fn name_width(path: Str) -> Int {
  claim result == urls.name_width(path)

  tree.name(path).percent_encode().size
}

fn Layout.fit_page(edit self, source: Str, page: Frozen<Page>, widest: WidestSheets) fails Refusal {
  require @catalog().files.has(source)
  proved require identical(@catalog().pages.get(source), some(page))
    and not @outline.is_oversized(source)
  claim @names.keeps(old @names)
  claim if succeeds { @has_recut(old self, source, widest) }

  if @cut(source, page, widest) is some(cut) {
    return @add(source, Paged { sheets: cut, cut_for: proof_only(widest) })
  }

  // It can't be cut between its tags, so it's split like any other file.
  working = page.slots
    .filter_map(slot => slot.link())
    .filter(link => @catalog().target_of(link.address.path) is not none)
  @split(source, working.map(link => link.address), widest)
}

fn Layout.cut(self, source: Str, take page: Frozen<Page>, widest: WidestSheets) -> Sheets? {
  proved require @catalog().files.has(source)
  claim if result is some(cut) {
    identical(cut.page, page) and leaves_room(cut, @outline, widest, @outline.front_path(source))
  }

  here = @sheet_path(source, 1)
  cut = try sheets.cut(page, @names.device.max_file, slot => @widest_text(slot, here, widest))
  prove every slot in cut.page.slots { @widest_text(slot, here, widest) returns _ }
  proof sheets.narrower_slots_fit(
    cut,
    @names.device.max_file,
    slot => slot.growth(@widest_text(slot, here, widest)),
    slot => widest_growth(@outline, widest, here, slot),
  )
  cut
}

fn Layout.add(edit self, source: Str, take paged: Paged) fails Refusal {
  proved require paged.suits(@outline, source)
  proved require paged.has_room(@outline, source)
  claim @names.keeps(old @names)
  claim if succeeds { @has_recut(old self, source, paged.cut_for) }

  @paged[source] = paged
  items = @items_for(source)
  naming.name_all(edit @names, items)
}

// ## Items

// For a file that's delivered just as it is, sheet 1 is the file itself.
fn Layout.sheet_item(self, source: Str, number: Int) -> Item {
  if number > 1 { return Item { source, role: :sheet(number) } }
  @outline.front_item(source)
}

fn part_items(source: Str, count: Int) -> List<Item> {
  List.filled_by(count, i => Item { source, role: :part(i + 1) })
}

fn Layout.sheet_path(self, source: Str, number: Int) -> Str {
  @names.path_of(@sheet_item(source, number))
}

pub spec fn Layout.sheet_count(self, source: Str) -> Int {
  @paged.get(source)?.sheets.count() else 0
}

pub spec fn Layout.part_count(self, source: Str) -> Int { @paged.get(source)?.part_count else 0 }

// Whether this item is a file of the download. A name may also be left from an earlier one.
pub spec fn Layout.delivers(self, item: Item) -> Bool {
  @catalog().files.has(item.source) and match item.role {
    :folder => false
    :file => not @outline.is_oversized(item.source)
    :contents => @outline.is_oversized(item.source)
    :sheet(number) => 2 <= number <= @sheet_count(item.source)
    :part(number) => 1 <= number <= @part_count(item.source)
  }
}

// Returns the files on the device that one file of the collection becomes.
pub fn Layout.items_for(self, source: Str) -> List<Item> {
  claim every item in result { item.source == source and item.role is not :folder }
  claim if @is_complete() and @catalog().files.has(source) {
    every role: Role {
      result.has(Item { source, role }) == @delivers(Item { source, role })
    }
  }

  paged = @paged.get(source) else return [Item { source, role: :file }]
  items = List.filled_by(paged.sheets.count(), i => @sheet_item(source, i + 1))
    + part_items(source, paged.part_count)
  prove items.has(@sheet_item(source, 1)) by { prove items[0] == @sheet_item(source, 1) }
  prove every n in 2..=paged.sheets.count() { items.has(Item { source, role: :sheet(n) }) } by {
    prove items[n - 1] == Item { source, role: :sheet(n) }
  }

  prove every n in 1..=paged.part_count { items.has(Item { source, role: :part(n) }) } by {
    prove items[paged.sheets.count() + n - 1] == Item { source, role: :part(n) }
  }

  items
}
