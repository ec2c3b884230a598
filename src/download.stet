// The collection as one reader gets it: each file's path, size and contents on their device.
import codec
import io
import sha256
import ./collection { Catalog, Hash }
import ./layout { Layout }
import ./names { Item, Names }
import ./parts
import ./refusal { Refusal }

// One file on the device. A part has the hash of the whole file that it belongs to.
pub data Entry { source: Text, origin: Origin, size: Int, hash: Hash }

// Where an entry's bytes come from.
pub type Origin = disk(start: Int) | sheet(number: Int)

pub type Download {
  pub readonly layout: Layout,
  entries: Map<Text, Entry>,  // by path on the device
  pub readonly listing: Text,

  // Pages are adjusted again when they're read, and the latest is kept for its other pieces.
  latest_sheet: (Entry, List<u8>)? = none,
}

// Fits the collection to a reader's device, adding to the names that they already have.
pub fn plan(take catalog: Frozen<Catalog>, take names: Names) -> Download fails Refusal {
  claim if succeeds { result.layout.names.keeps(names) }

  fitted = Layout(catalog, names)
  entries = entries_of(fitted)
  listing = listing_of(fitted.catalog.value, fitted.names, entries)
  Download { layout: fitted, entries, listing }
}

fn entries_of(fitted: Layout) -> Map<Text, Entry> {
  var entries = Map<Text, Entry>()
  for source, _ in fitted.catalog.files {
    for item in fitted.items_for(source) {
      entry = entry_for(fitted, item)
      if entry.size > fitted.names.device.max_file { panic("each file was cut to fit") }
      entries[fitted.names.path_of(item)] = entry
    }
  }

  entries
}

fn entry_for(fitted: Layout, item: Item) -> Entry {
  source = item.source
  file = fitted.catalog.files[source]
  match item.role {
    :file if fitted.catalog.pages.has(source) => sheet_entry(fitted, source, 1)
    :file => Entry { source, origin: :disk(0), size: file.stat.size, hash: file.hash }
    :part(number) => {
      range = parts.range(file.stat.size, fitted.names.device.max_file, number)
      Entry { source, origin: :disk(range.start), size: range.size, hash: file.hash }
    }
    :contents => sheet_entry(fitted, source, 1)
    :sheet(number) => sheet_entry(fitted, source, number)
    :folder => panic("a file never becomes a folder")
  }
}

fn sheet_entry(fitted: Layout, source: Str, number: Int) -> Entry {
  bytes = fitted.render(source, number)
  Entry { source, origin: :sheet(number), size: bytes.size, hash: sha256.sha256(bytes) }
}

// A folder comes before everything that's in it.
fn listing_of(catalog: Catalog, names: Names, entries: Map<Text, Entry>) -> Text {
  var listing = ""
  for source in catalog.folders {
    if names.paths.get(Item { source, role: :folder }) is some(path) {
      listing.add("folder {path}\n")
    }
  }

  for path, entry in entries {
    listing.add("file {entry.size} {codec.hex(entry.hash)} {path}\n")
  }

  listing
}

pub fn Download.entry(self, path: Str) -> Entry? { @entries.get(path) }

pub fn Download.contents(edit self, root: Path, entry: Entry, offset: Int, size: Int) -> List<u8>
    fails Refusal | io.Error {
  require 0 <= offset and 0 <= size <= entry.size - offset

  match entry.origin {
    :disk(start) =>
      collection.read(root, entry.source, @layout.catalog.files[entry.source], start + offset, size)
    :sheet(number) => {
      bytes = match take @latest_sheet.take() {
        some((latest, kept)) if latest == entry => kept
        else => @layout.render(entry.source, number)
      }

      piece = copy bytes[offset..offset + size]
      @latest_sheet = (entry, bytes)
      piece
    }
  }
}
