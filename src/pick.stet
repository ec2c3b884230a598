// Picks part of a download. It only chooses among the listing's lines, so it can't change what any
// file is called or holds.
import ./collection { Catalog }
import ./download { Download }
import ./loads { Outcome, Unit }
import ./names { Item }
import ./refusal { Refusal }
import ./tree
import ./turns { Wants }

pub type Room = Int where it >= 0
pub type Block = Int where 1 <= it <= 1 << 30

pub data Options { wants: Wants = Wants {}, room: Room = Int.max_value(), block: Block? = none }

// `next` is the file whose turn didn't fit, by its path in the collection.
pub data Pick { listing: Text, used: Int, passed: Size, next: Text? }

pub fn choose(opened: Download, options: Options) -> Pick fails Refusal {
  catalog = opened.layout.catalog.value
  units = units_of(opened, options.block)
  Outcome { load, passed, next } =
    loads.fill(units, turns.in_order(catalog, units, options.wants), options.room)
  files = Set.of(catalog.files.keys().filter(source => load.is_taken[file_number(catalog, source)]))
  folders = catalog.folders.filter(source => load.is_taken[folder_number(catalog, source)])
  Pick {
    listing: opened.listing_with(folders, files),
    used: load.used,
    passed,
    next: next.map(number => copy catalog.files.key_at(number)),
  }
}

// ## Units

// Each file of the collection is a unit, with all of its sheets and parts. The folders follow.
fn file_number(catalog: Catalog, source: Str) -> Size {
  catalog.files.position(source) else panic("only a scanned file is delivered")
}

fn folder_number(catalog: Catalog, source: Str) -> Size {
  catalog.files.size + (catalog.folders.position(source) else panic("the folder was scanned"))
}

fn units_of(opened: Download, block: Block?) -> List<Unit> {
  catalog = opened.layout.catalog.value
  var units = catalog.files.map((source, _) => Unit { size: 0, needs: needs_of(catalog, source) })

  // A folder that's merged into the one above has no path, and so nothing is in it.
  var folders = Map<Text, Size>()
  for source in catalog.folders {
    var unit = Unit { size: 0, needs: [] }
    if opened.layout.names.paths.get(Item { source, role: :folder }) is some(path) {
      unit.size = block else 0
      need_folder_of(edit unit, path, folders)
      folders[path] = units.size
    }

    units.push(unit)
  }

  for path, entry in opened.entries {
    edit unit = units[file_number(catalog, entry.item.source)]
    unit.size += entry.size.round_up(block else 1)

    // A file's other pieces are in the same folder.
    if entry.item.role is :file | :contents { need_folder_of(edit unit, path, folders) }
  }

  units
}

// `folders` has the number of each folder, by its path on the device.
fn need_folder_of(edit unit: Unit, path: Str, folders: Map<Text, Size>) {
  if path.has('/') { unit.needs.push(folders[tree.parent(path)]) }
}

// Returns the files that this one loads in the original, however it's delivered.
fn needs_of(catalog: Catalog, source: Str) -> List<Size> {
  page = catalog.pages.get(source) else return []
  var needs = Set<Size>()
  for link in page.links {
    if link.loads and catalog.target_of(link.address.path) is some(:file(target)) {
      needs.add(file_number(catalog, target))
    }
  }

  needs.into_list()
}
