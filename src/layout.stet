// Decides where each file goes on a reader's device, and adjusts the pages' links to match.
import ./collection { Catalog }
import ./names { Item, Names }
import ./naming
import ./pages { Link }
import ./refusal { Refusal }
import ./tree
import ./urls

pub type Layout { pub readonly catalog: Frozen<Catalog>, pub readonly names: Names }

// Fits the collection to a reader's device, adding to the names that they already have.
pub fn Layout.new(take catalog: Frozen<Catalog>, take names: Names) -> Layout fails Refusal {
  claim if succeeds { result.names.keeps(names) }

  var layout = Layout { catalog, names }, items = List<Item>()
  for source in layout.catalog.folders { items.push(Item { source, role: :folder }) }
  for source, _ in layout.catalog.files { items.push(Item { source, role: :file }) }
  naming.name_all(edit layout.names, items)
  layout
}

// Returns a page as it's delivered.
pub fn Layout.render(self, source: Str) -> List<u8> {
  page = @catalog.pages[source]
  here = @names.path_of(Item { source, role: :file })
  var bytes = List<u8>()
  page.write(
    edit bytes,
    pages.Span { start: 0, end: page.bytes.size },
    link => @url_for(link, here),
  )
  bytes
}

// Returns what to write for a link on the page at `here`, or none if it was broken to begin with.
fn Layout.url_for(self, link: Link, here: Str) -> Text? {
  target = try @catalog.target_of(link.address.path)
  suffix = link.address.suffix
  path: Text = match target {
    :folder(source) => tree.join(naming.folder_for(@names, source), "")
    :file(source) => @names.path_of(Item { source, role: :file })
  }

  if path == here and suffix.starts_with("#") { return suffix }
  urls.relative(tree.parent(here), path) + suffix
}
