// Decides where each file goes on a reader's device, and adjusts the pages' links to match.
import ./collection { Catalog, Target }
import ./names { Item, Names }
import ./naming
import ./pages { Link, Page }
import ./refusal { Refusal }
import ./sheets { Sheets }
import ./tree
import ./urls

pub type Layout {
  pub readonly catalog: Frozen<Catalog>,
  pub readonly names: Names,
  sheets: Map<Text, Sheets> = Map(),  // for each page
}

// For each page that has been cut, the path of the sheet that takes the most bytes to link to.
type WidestSheets = Map<Text, Text>

// Fits the collection to a reader's device, adding to the names that they already have.
pub fn Layout.new(take catalog: Frozen<Catalog>, take names: Names) -> Layout fails Refusal {
  claim if succeeds { result.names.keeps(names) }

  var layout = Layout { catalog, names }, items = List<Item>()
  for source in layout.catalog.folders { items.push(Item { source, role: :folder }) }
  for source, _ in layout.catalog.files { items.push(Item { source, role: :file }) }
  naming.name_all(edit layout.names, items)
  layout.fit_pages()
  layout
}

// A link to an anchor goes to the sheet that has it. So where one page is cut depends on the names
// of other pages' sheets, which are only chosen as those are cut. Each round leaves room for the
// widest names so far, and the last is the one that chose none wider.
fn Layout.fit_pages(edit self) fails Refusal {
  claim @names.keeps(old @names)

  catalog = copy @catalog
  loop {
    widest = widest_sheets(@names)
    for source, page in catalog.pages { @fit_page(source, page, widest) }

    if widest_sheets(@names) == widest { return }
  }
}

fn widest_sheets(names: Names) -> WidestSheets {
  var widest = WidestSheets()
  for item, path in names.paths {
    if item.role is not :sheet(_) { continue }
    edit so_far =
      widest.get_or_insert(item.source, names.path_of(Item { source: item.source, role: :file }))
    if path.percent_encode().size > so_far.percent_encode().size { so_far = path }
  }

  widest
}

fn Layout.fit_page(edit self, source: Str, page: Frozen<Page>, widest: WidestSheets) fails Refusal {
  claim @names.keeps(old @names)

  here = @sheet_path(source, 1)
  cut = sheets.cut(page, @names.device.max_file, link => @widest_url(link, here, widest))
    else fail Refusal.too_large
  naming.name_all(edit @names, List.filled_by(cut.count(), i => sheet_item(source, i + 1)))
  @sheets[source] = cut
}

fn sheet_item(source: Str, number: Int) -> Item {
  Item { source, role: if number == 1 { :file } else { :sheet(number) } }
}

fn Layout.sheet_path(self, source: Str, number: Int) -> Str {
  @names.path_of(sheet_item(source, number))
}

// Returns the files on the device that one file of the collection becomes.
pub fn Layout.items_for(self, source: Str) -> List<Item> {
  List.filled_by(@sheets.get(source)?.count() else 1, i => sheet_item(source, i + 1))
}

// ## Links

// Returns one sheet of a page, as it's delivered.
pub fn Layout.render(self, source: Str, number: Int) -> List<u8> {
  here = @sheet_path(source, number)
  @sheets[source].render(
    number,
    link => @url_for(link, source, here),
    other => url_from(here, @sheet_path(source, other), ""),
  )
}

// Returns what to write for a link on the sheet at `here`, or none if it was broken to begin with.
fn Layout.url_for(self, link: Link, page: Str, here: Str) -> Text? {
  target = try @catalog.target_of(link.address.path)
  if target is :file(source) and link.address.fragment is some(anchor) {
    if @sheets.get(source)?.number_with(anchor) is some(number) {
      return url_from(here, @sheet_path(source, number), link.address.suffix)
    }

    // A fragment such as `#top` stays on its own sheet.
    if source == page { return url_from(here, here, link.address.suffix) }
  }

  url_from(here, @front_of(target), link.address.suffix)
}

// Returns a URL that's as long as any that `url_for` may give, whichever sheets the link joins.
fn Layout.widest_url(self, link: Link, here: Str, widest: WidestSheets) -> Text? {
  target = try @catalog.target_of(link.address.path)
  if target is :file(source)
      and link.address.fragment is not none
      and widest.get(source) is some(path) {
    return urls.relative(tree.parent(here), path) + link.address.suffix
  }

  url_from(here, @front_of(target), link.address.suffix)
}

// Returns the path on the device that a link with no fragment opens.
fn Layout.front_of(self, target: Target) -> Text {
  match target {
    :folder(source) => tree.join(naming.folder_for(@names, source), "")
    :file(source) => @sheet_path(source, 1)
  }
}

fn url_from(here: Str, path: Str, suffix: Str) -> Text {
  if path == here and suffix.starts_with("#") { return suffix }
  urls.relative(tree.parent(here), path) + suffix
}
