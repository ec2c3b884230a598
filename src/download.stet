// The collection as one reader gets it: each file's path, size and contents on their device.
import codec
import io
import sha256
import ./catalog { Catalog, Hash }
import ./collection
import ./layout { Layout }
import ./names { Item, Names }
import ./parts
import ./refusal { Refusal }

// One file on the device. A part has the hash of the whole file that it belongs to.
pub data Entry { item: Item, origin: Origin, size: Int, hash: Hash }

// Where an entry's bytes come from.
pub type Origin = disk(start: Int) | sheet(number: Int)

pub type Download {
  pub readonly layout: Layout,
  pub readonly entries: Map<Text, Entry>,  // by path on the device
  pub readonly listing: Text,

  // Pages are adjusted again when they're read, and the latest is kept for its other pieces.
  latest_sheet: (Entry, List<u8>)? = none,
}
  claim @layout.is_complete()
  // **Every file fits the device.**
  claim every _, entry in @entries { entry.size <= @layout.names.device.max_file }
  claim are_listed_rightly(@layout, @entries)
  // **Nothing is left out.**
  claim every item: Item {
    if @layout.delivers(item) { is_listed(@layout, @entries, item) }
  }
  // **The listing** has a line for each of those files, after one for each folder that has a name.
  claim @listing
    == @layout.catalog().folders.keys().flat_map(source => folder_line(@layout.names, source))
      + @entries.entry_list().flat_map(it => file_line(it.key, it.value))
  // **A sheet is listed with its own size and hash.**
  claim every _, entry in @entries {
    if entry.origin is :sheet(number) { entry.describes(@layout.render(entry.item.source, number)) }
  }
  claim if @latest_sheet is some((entry, bytes)) {
    entry.origin is :sheet(number) and bytes == @layout.render(entry.item.source, number)
  }

fn Entry.describes(self, bytes: [u8]) -> Bool {
  @size == bytes.size and @hash == sha256.sha256(bytes)
}

// Each entry is at the path that the reader's mapping has for it, and has the right bytes.
spec fn are_listed_rightly(fitted: Layout, entries: Map<Text, Entry>) -> Bool {
  every path, entry in entries {
    fitted.delivers(entry.item)
      and fitted.names.paths.get(entry.item) == path
      and is_right(fitted, entry)
  }
}

spec fn is_listed(fitted: Layout, entries: Map<Text, Entry>, item: Item) -> Bool {
  fitted.names.paths.get(item) is some(path) and entries.get(path)?.item == item
}

spec fn is_right(fitted: Layout, entry: Entry) -> Bool {
  file = fitted.catalog().files.get(entry.item.source) else return false
  max_file = fitted.names.device.max_file
  match (entry.item.role, entry.origin) {
    (:file, :disk(start)) => not fitted.catalog().pages.has(entry.item.source)
      and start == 0
      and entry.size == file.stat.size
      and entry.hash == file.hash
    (:part(number), :disk(start)) => start == (number - 1) * max_file
      and entry.size == min(file.stat.size - start, max_file)
      and entry.hash == file.hash
    (:file, :sheet(number)) => fitted.catalog().pages.has(entry.item.source) and number == 1
    (:contents, :sheet(number)) => number == 1
    (:sheet(listed), :sheet(number)) => number == listed
    else => false
  }
}

spec fn folder_line(names: Names, source: Text) -> [u8] {
  path = names.folder_path(source) else return []
  "folder {path}\n"
}

spec fn file_line(path: Text, entry: Entry) -> [u8] {
  "file {entry.size} {codec.hex(entry.hash)} {path}\n"
}

// **Every file is listed,** whole or as the first of its sheets.
pub proof fn no_file_is_missing(download: Download, source: Text) {
  require download.layout.catalog().files.has(source)
  claim any _, entry in download.entries {
    entry.item.source == source and entry.item.role is :file | :contents
  }
}

spec fn Entry.has_byte(self, source: Text, offset: Int) -> Bool {
  @item.source == source and @origin is :disk(start) and start <= offset < start + @size
}

// **No byte is lost.** Each byte of a file that isn't a page, or of a style sheet that's split, is
// in one of the listed files.
pub proof fn no_byte_is_missing(download: Download, source: Text, offset: Int) {
  require download.layout.catalog().files.get(source) is some(file) and 0 <= offset < file.stat.size
  require not download.layout.catalog().pages.has(source)
    or download.layout.outline.is_oversized(source)
  claim any _, entry in download.entries { entry.has_byte(source, offset) }

  fitted = download.layout
  number = offset / fitted.names.device.max_file + 1
  item = if fitted.delivers(Item { source, role: :file }) {
    Item { source, role: :file }
  } else {
    Item { source, role: :part(number) }
  }

  prove fitted.delivers(item)
  prove download.entries[fitted.names.paths[item]].has_byte(source, offset)
}

// **No byte is listed twice.**
pub proof fn no_byte_is_repeated(download: Download, source: Text, offset: Int, a: Text, b: Text) {
  require download.entries.get(a) is some(entry) and entry.has_byte(source, offset)
  require download.entries.get(b) is some(entry) and entry.has_byte(source, offset)
  claim a == b

  prove download.entries[a].item == download.entries[b].item
}

// **No two listed files clash.**
pub proof fn no_listed_files_clash(download: Download, a: Text, b: Text) {
  require download.entries.has(a), download.entries.has(b), a != b
  claim download.layout.names.device.key(a) != download.layout.names.device.key(b)
  claim download.layout.names.device.stores(a)
}

// Fits the collection to a reader's device, adding to the names that they already have.
pub fn plan(take catalog: Frozen<Catalog>, take names: Names) -> Download fails Refusal {
  claim if succeeds { result.layout.names.keeps(names) }
  claim if succeeds { identical(result.layout.outline.catalog, catalog) }

  fitted = Layout(catalog, names)
  entries = entries_of(fitted)
  listing = listing_of(fitted.catalog().folders, fitted.names, entries)
  Download { layout: fitted, entries, listing }
}

fn entries_of(fitted: Layout) -> Map<Text, Entry> {
  proved require fitted.is_complete() and fitted.is_settled()
  claim every _, entry in result { entry.size <= fitted.names.device.max_file }
  claim are_listed_rightly(fitted, result)
  claim every _, entry in result {
    if entry.origin is :sheet(number) { entry.describes(fitted.render(entry.item.source, number)) }
  }

  claim every item: Item {
    if fitted.delivers(item) { is_listed(fitted, result, item) }
  }

  var entries = Map<Text, Entry>()
  for source, _ in fitted.outline.catalog.files {
    invariant are_listed_rightly(fitted, entries)
    invariant every item: Item {
      if fitted.delivers(item) and not _rest.has(item.source) { is_listed(fitted, entries, item) }
    }

    items = fitted.items_for(source)
    spec before = entries
    prove every item: Item {
      if item.source == source { items.has(item) == fitted.delivers(item) }
    }

    for done, item in items {
      invariant are_listed_rightly(fitted, entries)
      invariant every other: Item {
        if is_listed(fitted, before, other) { is_listed(fitted, entries, other) }
      }

      invariant every i in 0..done { is_listed(fitted, entries, items[i]) }

      entry = entry_for(fitted, item)
      if entry.size > fitted.names.device.max_file { panic("each file was cut to fit") }
      entries[fitted.names.path_of(item)] = entry
    }
  }

  entries
}

fn entry_for(fitted: Layout, item: Item) -> Entry {
  claim result.item == item and is_right(fitted, result)
  claim if fitted.is_settled() and fitted.delivers(item) {
    result.size <= fitted.names.device.max_file
  }

  claim if result.origin is :sheet(number) { result.describes(fitted.render(item.source, number)) }

  source = item.source
  file = fitted.catalog().files[source]
  match item.role {
    :file if fitted.catalog().pages.has(source) => sheet_entry(fitted, item, 1)
    :file => Entry { item, origin: :disk(0), size: file.stat.size, hash: file.hash }
    :part(number) => {
      range = parts.range(file.stat.size, fitted.names.device.max_file, number)
      Entry { item, origin: :disk(range.start), size: range.size, hash: file.hash }
    }
    :contents => sheet_entry(fitted, item, 1)
    :sheet(number) => sheet_entry(fitted, item, number)
    :folder => panic("a file never becomes a folder")
  }
}

fn sheet_entry(fitted: Layout, item: Item, number: Int) -> Entry {
  bytes = fitted.render(item.source, number)
  Entry { item, origin: :sheet(number), size: bytes.size, hash: sha256.sha256(bytes) }
}

// A folder comes before everything that's in it.
fn listing_of(folders: Set<Text>, names: Names, entries: Map<Text, Entry>) -> Text {
  claim result
    == folders.keys().flat_map(source => folder_line(names, source))
      + entries.entry_list().flat_map(it => file_line(it.key, it.value))

  var listing = ""
  for source in folders {
    if names.find_folder(source) is some(path) { listing.add("folder {path}\n") }
  }

  for path, entry in entries {
    listing.add("file {entry.size} {codec.hex(entry.hash)} {path}\n")
  }

  listing
}

pub fn Download.listing_with(self, folders: Set<Text>, files: Set<Text>) -> Text {
  claim result == @lines_for(folders, files)

  listed_folders = @layout.catalog().folders.filter(source => folders.has(source))
  listed_files = @entries.filter((_, entry) => files.has(entry.item.source))
  prove listed_folders.keys()
    == @layout.catalog().folders.keys().filter(source => folders.has(source))
  prove listed_files.entry_list()
    == @entries.entry_list().filter(it => files.has(it.value.item.source))
  listing_of(listed_folders, @layout.names, listed_files)
}

// The listing's lines for just these folders and files of the collection, in the listing's order.
pub spec fn Download.lines_for(self, folders: Set<Text>, files: Set<Text>) -> [u8] {
  @layout.catalog().folders
      .keys()
      .filter(source => folders.has(source))
      .flat_map(source => folder_line(@layout.names, source))
    + @entries.entry_list()
      .filter(it => files.has(it.value.item.source))
      .flat_map(it => file_line(it.key, it.value))
}

pub fn Download.entry(self, path: Str) -> Entry? { @entries.get(path) }

pub fn Download.contents(edit self, root: Path, entry: Entry, offset: Int, size: Int) -> List<u8>
    fails Refusal | io.Error {
  require 0 <= offset and 0 <= size <= entry.size - offset

  // **A piece has the bytes that were asked for,** from the version of the file that was listed.
  claim if succeeds and entry.origin is :disk(start) {
    any collection.read(folder, source, file, at, count) returned bytes {
      folder == root
        and source == entry.item.source
        and @layout.catalog().files.get(source) == file
        and at == start + offset
        and count == size
        and bytes == result
    }
  }

  claim if succeeds and entry.origin is :sheet(number) {
    result == @layout.render(entry.item.source, number)[offset..offset + size]
  }

  match entry.origin {
    :disk(start) => collection.read(
      root,
      entry.item.source,
      @layout.catalog().files[entry.item.source],
      start + offset,
      size,
    )
    :sheet(number) => {
      bytes = match take @latest_sheet.take() {
        some((latest, kept)) if latest == entry => kept
        else => @layout.render(entry.item.source, number)
      }

      piece = copy bytes[offset..offset + size]
      @latest_sheet = (entry, bytes)
      piece
    }
  }
}
