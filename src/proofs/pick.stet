// Why the units stand for the download, so that what holds of a load holds of its listing.
part of pick

spec fn stand_for(units: [Unit], opened: Download, block: Block?) -> Bool {
  catalog = opened.layout.catalog()
  units.size == catalog.files.size + catalog.folders.size and every number, unit in units {
    if number < catalog.files.size {
      unit.size == room_of(opened.entries.entry_list(), catalog, block, number)
        and is_file_unit(unit, opened, catalog.files.key_at(number))
    } else {
      is_folder_unit(unit, opened, catalog.folders.key_at(number - catalog.files.size), block)
    }
  }
}

spec fn is_file_unit(unit: Unit, opened: Download, source: Str) -> Bool {
  catalog = opened.layout.catalog()
  (every slot in slots_of(catalog, source) { has_target(unit.needs, catalog, slot) })
    and opened.layout.names.namesake_of(source) is some(path)
    and needs_folder_of(unit, opened, path)
}

spec fn is_folder_unit(unit: Unit, opened: Download, source: Str, block: Block?) -> Bool {
  unit.size == folder_room(opened, source, block)
    and if opened.layout.names.folder_path(source) is some(path) {
      needs_folder_of(unit, opened, path)
    }
}

spec fn has_target(needs: [Size], catalog: Catalog, slot: Slot) -> Bool {
  if slot.content is :link(link)
      and link.loads
      and catalog.target_of(link.address.path) is some(:file(target)) {
    catalog.files.position(target) is some(number) and needs.has(number)
  }
}

spec fn needs_folder_of(unit: Unit, opened: Download, path: Str) -> Bool {
  tree.parent(path).is_empty()
    or any need in unit.needs { is_folder_at(need, opened, tree.parent(path)) }
}

spec fn is_folder_at(number: Int, opened: Download, path: Str) -> Bool {
  catalog = opened.layout.catalog()
  0 <= number - catalog.files.size < catalog.folders.size
    and opened.layout.names.folder_path(catalog.folders.key_at(number - catalog.files.size)) == path
}

spec fn are_right(folders: FolderNumbers, opened: Download) -> Bool {
  every path, number in folders { is_folder_at(number, opened, path) }
}

spec fn are_taken(load: Load, catalog: Catalog, folders: Set<Text>, files: Set<Text>) -> Bool {
  (every source: Text {
    files.has(source)
      == (catalog.files.position(source) is some(n) and load.is_taken.get(n) == true)
  })
    and every source: Text {
      folders.has(source)
        == (catalog.folders.position(source) is some(n)
          and load.is_taken.get(catalog.files.size + n) == true)
    }
}

// ## Needs

proof fn needs_are_taken(
  opened: Download,
  block: Block?,
  load: Load,
  folders: Set<Text>,
  files: Set<Text>,
) {
  require stand_for(load.units, opened, block)
  require are_taken(load, opened.layout.catalog(), folders, files)
  claim has_all_needs(opened.layout.catalog(), files)

  spec catalog = opened.layout.catalog()
  prove every source in files {
    catalog.files.position(source) is some(n)
      and load.is_taken[n]
      and is_file_unit(load.units[n], opened, source)
  }
}

proof fn folders_are_taken(
  opened: Download,
  block: Block?,
  load: Load,
  folders: Set<Text>,
  files: Set<Text>,
) {
  require stand_for(load.units, opened, block)
  require are_taken(load, opened.layout.catalog(), folders, files)
  claim has_all_folders(opened, folders, files)

  spec catalog = opened.layout.catalog()
  prove every path, entry in opened.entries {
    if files.has(entry.item.source) { has_folder_of(opened, folders, path) }
  } by {
    if files.has(entry.item.source) and catalog.files.position(entry.item.source) is some(n) {
      // The unit needs the folder of the file's namesake, and its other pieces are in that one too.
      prove opened.layout.names.namesake_of(entry.item.source) is some(namesake)
        and tree.parent(namesake) == tree.parent(path)
      folder_is_taken(opened, load, folders, files, n, path)
    }
  }

  prove every source in folders {
    if opened.layout.names.folder_path(source) is some(path) {
      has_folder_of(opened, folders, path)
    }
  } by {
    if opened.layout.names.folder_path(source) is some(path)
        and catalog.folders.position(source) is some(n) {
      folder_is_taken(opened, load, folders, files, catalog.files.size + n, path)
    }
  }
}

proof fn folder_is_taken(
  opened: Download,
  load: Load,
  folders: Set<Text>,
  files: Set<Text>,
  number: Int,
  path: Str,
) {
  require are_taken(load, opened.layout.catalog(), folders, files)
  require load.is_taken.get(number) == true and needs_folder_of(load.units[number], opened, path)
  claim has_folder_of(opened, folders, path)

  spec catalog = opened.layout.catalog()
  prove every need in load.units[number].needs {
    if is_folder_at(need, opened, tree.parent(path)) {
      folders.has(catalog.folders.key_at(need - catalog.files.size))
    }
  }
}

// ## Sizes

type Entries = [MapEntry<Text, Entry>]

// The room for those of the entries that belong to the file with this number.
spec fn room_of(entries: Entries, catalog: Catalog, block: Block?, number: Int) -> Int {
  entries.sum(it => if catalog.files.position(it.value.item.source) == number {
    file_room(it.value, block)
  } else {
    0
  })
}

proof fn one_more_entry(entries: Entries, at: Int, catalog: Catalog, block: Block?) {
  require 0 <= at < entries.size
  claim every number: Int {
    room_of(entries[..at + 1], catalog, block, number)
      == room_of(entries[..at], catalog, block, number)
        + if catalog.files.position(entries[at].value.item.source) == number {
          file_room(entries[at].value, block)
        } else {
          0
        }
  }
}

// The room for what's taken of the first `count` files is the room for their entries.
proof fn files_add_up(entries: Entries, catalog: Catalog, block: Block?, load: Load, count: Int) {
  require 0 <= count <= load.units.size
  require every number in 0..count {
    load.units[number].size == room_of(entries, catalog, block, number)
  }

  claim range_list(0, count).sum(number => loads.share_of(load.units, load.is_taken, number))
    == entries.sum(
      it => if catalog.files.position(it.value.item.source) is some(number)
          and number < count
          and load.is_taken.get(number) == true {
        file_room(it.value, block)
      } else {
        0
      }
    )
  decreases count

  if count > 0 { files_add_up(entries, catalog, block, load, count - 1) }
}

// The same goes for the folders, which are numbered from `start`.
proof fn folders_add_up(sources: [Text], room: fn(Text) -> Int, load: Load, start: Int) {
  require 0 <= start
  require every i, source in sources {
    loads.share_of(load.units, load.is_taken, start + i) == room(source)
  }

  claim range_list(0, start + sources.size)
      .sum(number => loads.share_of(load.units, load.is_taken, number))
    == range_list(0, start).sum(number => loads.share_of(load.units, load.is_taken, number))
      + sources.sum(room)
  decreases sources.size

  if sources.size > 0 {
    folders_add_up(sources[..sources.size - 1], room, load, start)
  }
}

proof fn sizes_add_up(
  opened: Download,
  block: Block?,
  load: Load,
  folders: Set<Text>,
  files: Set<Text>,
) {
  require stand_for(load.units, opened, block)
  require are_taken(load, opened.layout.catalog(), folders, files)
  claim load.used == room_for(opened, folders, files, block)

  spec catalog = opened.layout.catalog()
  spec entries = opened.entries.entry_list()
  files_add_up(entries, catalog, block, load, catalog.files.size)
  folders_add_up(
    catalog.folders.keys(),
    source => if folders.has(source) { folder_room(opened, source, block) } else { 0 },
    load,
    catalog.files.size,
  )
  filter_sum(
    catalog.folders.keys(),
    source => folders.has(source),
    source => folder_room(opened, source, block),
  )
}
