// The collection as one reader gets it: each file's path, size and contents on their device.
import codec
import io
import sha256
import ./collection { Catalog, Hash }
import ./layout { Layout }
import ./names { Item, Names }
import ./refusal { Refusal }

// One file on the device.
pub data Entry { item: Item, size: Int, hash: Hash }

pub type Download {
  pub readonly layout: Layout,
  entries: Map<Text, Entry>,  // by path on the device
  pub readonly listing: Text,

  // Pages are adjusted again when they're read, and the latest is kept for its other pieces.
  latest_page: (Item, List<u8>)? = none,
}

// Fits the collection to a reader's device, adding to the names that they already have.
pub fn plan(take catalog: Frozen<Catalog>, take names: Names) -> Download fails Refusal {
  claim if succeeds { result.layout.names.keeps(names) }

  fitted = Layout(catalog, names)
  entries = entries_of(fitted)
  listing = listing_of(fitted.catalog.value, fitted.names, entries)
  Download { layout: fitted, entries, listing }
}

fn entries_of(fitted: Layout) -> Map<Text, Entry> {
  var entries = Map<Text, Entry>()
  for source, _ in fitted.catalog.files {
    item = Item { source, role: :file }
    entries[fitted.names.path_of(item)] = entry_for(fitted, item)
  }

  entries
}

fn entry_for(fitted: Layout, item: Item) -> Entry {
  if fitted.catalog.pages.has(item.source) {
    bytes = fitted.render(item.source)
    return Entry { item, size: bytes.size, hash: sha256.sha256(bytes) }
  }

  file = fitted.catalog.files[item.source]
  Entry { item, size: file.stat.size, hash: file.hash }
}

// A folder comes before everything that's in it.
fn listing_of(catalog: Catalog, names: Names, entries: Map<Text, Entry>) -> Text {
  var listing = ""
  for source in catalog.folders {
    if names.paths.get(Item { source, role: :folder }) is some(path) {
      listing.add("folder {path}\n")
    }
  }

  for path, entry in entries {
    listing.add("file {entry.size} {codec.hex(entry.hash)} {path}\n")
  }

  listing
}

pub fn Download.entry(self, path: Str) -> Entry? { @entries.get(path) }

pub fn Download.contents(edit self, root: Path, entry: Entry, offset: Int, size: Int) -> List<u8>
    fails Refusal | io.Error {
  require 0 <= offset and 0 <= size <= entry.size - offset

  source = entry.item.source
  if not @layout.catalog.pages.has(source) {
    return collection.read(root, source, @layout.catalog.files[source], offset, size)
  }

  bytes = match @latest_page.take() {
    some((item, kept)) if item == entry.item => kept
    else => @layout.render(source)
  }

  piece = copy bytes[offset..offset + size]
  @latest_page = (entry.item, bytes)
  piece
}
