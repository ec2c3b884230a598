// The collection as one reader gets it: each file's path, size and contents on their device.
import codec
import io
import ./collection { Catalog, Hash }
import ./names { Item, Names }
import ./naming
import ./refusal { Refusal }

// One file on the device.
pub data Entry { item: Item, size: Int, hash: Hash }

pub type Download {
  catalog: Frozen<Catalog>,
  pub readonly names: Names,
  entries: Map<Text, Entry> = Map(),  // by path on the device
  pub readonly listing: Text = "",
}

// Fits the collection to a reader's device, adding to the names that they already have.
pub fn plan(take catalog: Frozen<Catalog>, take names: Names) -> Download fails Refusal {
  claim if succeeds { result.names.keeps(names) }

  var all_names = names, items = List<Item>()
  for source in catalog.folders { items.push(Item { source, role: :folder }) }
  for source, _ in catalog.files { items.push(Item { source, role: :file }) }
  naming.name_all(edit all_names, items)

  entries = entries_of(catalog.value, all_names)
  listing = listing_of(catalog.value, all_names, entries)
  Download { catalog, names: all_names, entries, listing }
}

fn entries_of(catalog: Catalog, names: Names) -> Map<Text, Entry> {
  var entries = Map<Text, Entry>()
  for source, file in catalog.files {
    item = Item { source, role: :file }
    entries[names.path_of(item)] = Entry { item, size: file.stat.size, hash: file.hash }
  }

  entries
}

// A folder comes before everything that's in it.
fn listing_of(catalog: Catalog, names: Names, entries: Map<Text, Entry>) -> Text {
  var listing = ""
  for source in catalog.folders {
    if names.paths.get(Item { source, role: :folder }) is some(path) {
      listing.add("folder {path}\n")
    }
  }

  for path, entry in entries {
    listing.add("file {entry.size} {codec.hex(entry.hash)} {path}\n")
  }

  listing
}

pub fn Download.entry(self, path: Str) -> Entry? { @entries.get(path) }

pub fn Download.contents(self, root: Path, entry: Entry, offset: Int, size: Int) -> List<u8>
    fails Refusal | io.Error {
  require 0 <= offset and 0 <= size <= entry.size - offset

  source = entry.item.source
  collection.read(root, source, @catalog.files[source], offset, size)
}
