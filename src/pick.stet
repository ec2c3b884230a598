// Picks part of a download. It only chooses among the listing's lines, so it can't change what any
// file is called or holds.
part proofs/pick

import ./catalog { Catalog }
import ./download { Download, Entry }
import ./loads { Load, Outcome, Unit }
import ./pages { Slot }
import ./refusal { Refusal }
import ./tree
import ./turns { Wants }

pub type Room = Int where it >= 0
pub type Block = Int where 1 <= it <= 1 << 30

pub data Options { wants: Wants = Wants {}, room: Room = Int.max_value(), block: Block? = none }

// What was taken, and the file whose turn didn't fit, are known by their paths in the collection.
pub data Pick {
  listing: Text,
  used: Int,
  passed: Size,
  next: Text?,
  folders: ProofOnly<Set<Text>>,
  files: ProofOnly<Set<Text>>,
}

pub fn choose(opened: Download, options: Options) -> Pick fails Refusal {
  // **A pick has only lines of the whole listing,** and every line of each file that it takes.
  claim if succeeds {
    result.listing == opened.lines_for(result.folders, result.files)
  }

  // **A pick fits its room,** and says how much of it those lines use.
  claim if succeeds {
    result.used == room_for(opened, result.folders, result.files, options.block) <= options.room
  }

  // **Each page has all that it needs,** and nothing is listed without the folder that it's in.
  claim if succeeds { has_all_needs(opened.layout.catalog(), result.files) }
  claim if succeeds { has_all_folders(opened, result.folders, result.files) }

  // **The next file is one of the download's,** and isn't skipped.
  claim if succeeds and result.next is some(source) { opened.layout.catalog().files.has(source) }
  claim if succeeds and result.next is some(source) {
    opened.layout.catalog().files.position(source) is some(number)
      and not turns.is_skipped(opened.layout.catalog(), options.wants, number)
  }

  catalog = opened.layout.catalog()
  units = units_of(opened, options.block)
  Outcome { load, passed, next } =
    loads.fill(units, turns.in_order(catalog, units, options.wants), options.room)
  (folders, files) = taken_by(load, catalog)
  proof sizes_add_up(opened, options.block, load, folders, files)
  proof needs_are_taken(opened, options.block, load, folders, files)
  proof folders_are_taken(opened, options.block, load, folders, files)
  Pick {
    listing: opened.listing_with(folders, files),
    used: load.used,
    passed,
    next: next.map(number => copy catalog.files.key_at(number)),
    folders: proof_only(folders),
    files: proof_only(files),
  }
}

// ## Units

// Each file of the collection is a unit, with all of its sheets and parts. The folders follow.
fn file_number(catalog: Catalog, source: Str) -> Size {
  catalog.files.position(source) else panic("only a scanned file is delivered")
}

fn folder_number(catalog: Catalog, source: Str) -> Size {
  catalog.files.size + (catalog.folders.position(source) else panic("the folder was scanned"))
}

// Returns the folders and the files that a load has.
fn taken_by(load: Load, catalog: Catalog) -> (Set<Text>, Set<Text>) {
  require load.units.size == catalog.files.size + catalog.folders.size
  claim are_taken(load, catalog, result.0, result.1)

  (
    catalog.folders.filter(source => load.is_taken[folder_number(catalog, source)]),
    Set.of(catalog.files.keys().filter(source => load.is_taken[file_number(catalog, source)])),
  )
}

fn units_of(opened: Download, block: Block?) -> List<Unit> {
  claim stand_for(result, opened, block)

  catalog = opened.layout.catalog()
  folders = folder_numbers(opened)
  sizes = file_sizes(opened, block)
  List.filled_by(catalog.files.size + catalog.folders.size, number => if number < sizes.size {
    file_unit(opened, catalog.files.key_at(number), sizes[number], folders)
  } else {
    folder_unit(opened, catalog.folders.key_at(number - sizes.size), block, folders)
  })
}

// The number of each folder, by its path on the device.
type FolderNumbers = Map<Text, Size>

fn folder_numbers(opened: Download) -> FolderNumbers {
  claim are_right(result, opened)

  var numbers = FolderNumbers()
  for source in opened.layout.catalog().folders {
    path = opened.layout.names.find_folder(source) else continue
    numbers[path] = folder_number(opened.layout.catalog(), source)
  }

  numbers
}

fn file_sizes(opened: Download, block: Block?) -> List<Int> {
  claim result.size == opened.layout.catalog().files.size
  claim every number, size in result {
    size == room_of(opened.entries.entry_list(), opened.layout.catalog(), block, number)
  }

  catalog = opened.layout.catalog()
  var sizes = List.filled(catalog.files.size, 0)
  for i in 0..opened.entries.size {
    invariant sizes.size == catalog.files.size
    invariant every number, size in sizes {
      size == room_of(opened.entries.entry_list()[..i], catalog, block, number)
    }

    entry = opened.entries.value_at(i)
    proof one_more_entry(opened.entries.entry_list(), i, catalog, block)
    sizes[file_number(catalog, entry.item.source)] += in_blocks(entry, block)
  }

  sizes
}

fn in_blocks(entry: Entry, block: Block?) -> Int {
  claim result == file_room(entry, block)

  entry.size.round_up(block else 1)
}

fn file_unit(opened: Download, source: Str, size: Int, folders: FolderNumbers) -> Unit {
  proved require are_right(folders, opened)
  claim result.size == size and is_file_unit(result, opened, source)

  namesake = opened.layout.names.namesake_of(source) else panic("each file has a name")
  Unit { size, needs: loaded_by(opened.layout.catalog(), source) + folder_above(namesake, folders) }
}

// A folder that's merged into the one above has no path, and nothing is in it.
fn folder_unit(opened: Download, source: Str, block: Block?, folders: FolderNumbers) -> Unit {
  proved require are_right(folders, opened)
  claim is_folder_unit(result, opened, source, block)

  match opened.layout.names.find_folder(source) {
    some(path) => Unit { size: block else 0, needs: folder_above(path, folders) }
    none => Unit { size: 0, needs: [] }
  }
}

fn folder_above(path: Str, folders: FolderNumbers) -> List<Size> {
  if tree.parent(path).is_empty() { [] } else { [folders[tree.parent(path)]] }
}

// Returns the files that this one loads in the original, however it's delivered.
fn loaded_by(catalog: Catalog, source: Str) -> List<Size> {
  claim every slot in slots_of(catalog, source) { has_target(result, catalog, slot) }

  page = catalog.pages.get(source) else return []
  var numbers = Set<Size>()
  for done, slot in page.slots {
    invariant every i in 0..done { has_target(numbers.keys(), catalog, page.slots[i]) }

    if slot.content is :link(link)
        and link.loads
        and catalog.target_of(link.address.path) is some(:file(target)) {
      numbers.add(file_number(catalog, target))
    }
  }

  numbers.into_list()
}

// ## What the claims mean

spec fn room_for(opened: Download, folders: Set<Text>, files: Set<Text>, block: Block?) -> Int {
  opened.layout.catalog().folders
      .keys()
      .filter(source => folders.has(source))
      .sum(source => folder_room(opened, source, block))
    + opened.entries.entry_list()
      .filter(it => files.has(it.value.item.source))
      .sum(it => file_room(it.value, block))
}

spec fn folder_room(opened: Download, source: Str, block: Block?) -> Int {
  if opened.layout.names.folder_path(source) is not none { block else 0 } else { 0 }
}

// A file also takes what it leaves of its last block.
spec fn file_room(entry: Entry, block: Block?) -> Int {
  opaque
  if block is some(size) { entry.size + (-entry.size).floor_mod(size) } else { entry.size }
}

spec fn slots_of(catalog: Catalog, source: Str) -> [Slot] {
  page = catalog.pages.get(source) else return []
  page.slots
}

spec fn has_all_needs(catalog: Catalog, files: Set<Text>) -> Bool {
  every source in files {
    every slot in slots_of(catalog, source) {
      if slot.content is :link(link)
          and link.loads
          and catalog.target_of(link.address.path) is some(:file(target)) {
        files.has(target)
      }
    }
  }
}

spec fn has_all_folders(opened: Download, folders: Set<Text>, files: Set<Text>) -> Bool {
  (every path, entry in opened.entries {
    if files.has(entry.item.source) { has_folder_of(opened, folders, path) }
  })
    and every source in folders {
      if opened.layout.names.folder_path(source) is some(path) {
        has_folder_of(opened, folders, path)
      }
    }
}

spec fn has_folder_of(opened: Download, folders: Set<Text>, path: Str) -> Bool {
  tree.parent(path).is_empty() or any source in folders {
    opened.layout.catalog().folders.has(source)
      and opened.layout.names.folder_path(source) == tree.parent(path)
  }
}
