// One reader's mapping from the collection to the paths on their device. Other modules can only add
// to it.
import ./device { Device }
import ./tree

// Something that needs a path on the device. `source` is its path in the collection.
pub data Item { source: Text, role: Role }

pub type Role =
  | folder
  | file        // a whole file, or a page's first sheet
  | sheet(Int)  // a later sheet, numbered from 2
  | contents    // the first sheet of the page that lists a split file's parts
  | part(Int)   // numbered from 1

pub type Names {
  pub readonly device: Device,
  pub readonly paths: Map<Item, Text> = Map(),  // in the order that they were given
  taken: Set<Text> = Set(),                     // the device's key for each path
  folders: Set<Text> = Set(),                   // the paths that are folders'
}
  // **No clashes.** Two different items never have paths that the device treats as equal.
  claim every a, a_path in @paths {
    every b, b_path in @paths { a == b or @device.key(a_path) != @device.key(b_path) }
  }
  // **No changes.** An item keeps its path for good.
  claim every method { @keeps(old self) }
  // **A good fit.** Every path is within the device's limits, and has nothing that a disk would
  // drop or take for another file, as in `a.`, `con` or `STRIP0~1.PNG`.
  claim every _, path in @paths { @device.stores(path) }
  // **No stray folders.** A path's folder has a name of its own, so a file can't clash with it.
  claim every _, path in @paths {
    tree.parent(path).is_empty() or @has_folder(tree.parent(path))
  }
  // **Pieces stay together.** A file's sheets and parts are in one folder, so that they can link to
  // each other by name.
  claim every a, a_path in @paths {
    every b, b_path in @paths {
      if a.source == b.source and a.role is not :folder and b.role is not :folder {
        tree.parent(a_path) == tree.parent(b_path)
      }
    }
  }
  claim every item, _ in @paths {
    item.role is :folder or @namesake_of(item.source) is not none
  }
  claim every folder in @folders { @has_folder(folder) }
  claim every _, path in @paths { @taken.has(@device.key(path)) }

pub spec fn Names.has_folder(self, path: Str) -> Bool {
  any item, given in @paths { item.role is :folder and given == path }
}

// Whether every earlier name is still there. The order matters too, since the names that have to be
// saved are found by their positions.
pub spec fn Names.keeps(self, earlier: Names) -> Bool {
  @device == earlier.device
    and earlier.paths.size <= @paths.size
    and every item, path in earlier.paths { @paths.get(item) == path }
    and every i in 0..earlier.paths.size { @paths.key_at(i) == earlier.paths.key_at(i) }
}

// **No clashes on Windows,** which drops the dots and spaces that end a name before it compares.
pub proof fn none_clash_once_trimmed(names: Names, a: Item, b: Item, a_used: Str, b_used: Str) {
  require a != b
  require names.paths.get(a) is some(path) and a_used == device.without_dropped_ends(path)
  require names.paths.get(b) is some(path) and b_used == device.without_dropped_ends(path)
  claim names.device.key(a_used) != names.device.key(b_used)

  device.nothing_is_dropped(names.device, names.paths[a])
  device.nothing_is_dropped(names.device, names.paths[b])
}

pub fn Names.new(device: Device) -> Names { Names { device } }

pub fn Names.is_free(self, path: Str) -> Bool { not @taken.has(@device.key(path)) }

// Gives a path to an item that has none. Returns false if the path is taken, doesn't fit, or is in
// the wrong folder.
pub fn Names.add(edit self, take item: Item, take path: Text) -> Bool {
  claim result
    == (not (old @paths).has(item)
      and (old self).is_free(path)
      and @device.allows(path)
      and (old self).may_go_in(item, tree.parent(path)))
  claim every other, _ in @paths { (old @paths).has(other) or other == item }
  claim if result { @paths.get(item) == path } else { identical(@paths, old @paths) }
  claim if result {
    @paths.size == old @paths.size + 1 and @paths.key_at(old @paths.size) == item
  }

  if @paths.has(item) or not @device.allows(path) { return false }
  if not @may_go_in(item, tree.parent(path)) { return false }
  if not @taken.add(@device.key(path)) { return false }
  if item.role is :folder { @folders.add(path) }
  @paths[item] = path
  true
}

fn Names.may_go_in(self, item: Item, folder: Str) -> Bool {
  if not folder.is_empty() and not @folders.has(folder) { return false }
  if item.role is :folder { return true }
  namesake = @namesake_of(item.source) else return item.role is :file | :contents
  tree.parent(namesake) == folder
}

// Returns the path that a file's sheets and parts are named after, and whose folder they share.
// Once a file has had a contents page, that's the one for good, even if links now open the file
// itself.
pub fn Names.namesake_of(self, source: Str) -> Str? {
  from self

  @paths.get(Item { source, role: :contents }) else @paths.get(Item { source, role: :file })
}

// Returns none if the folder has no path of its own, as when it's merged into the one above.
pub fn Names.find_folder(self, source: Str) -> Str? {
  from self
  claim result == @folder_path(source)

  @paths.get(Item { source, role: :folder })
}

pub spec fn Names.folder_path(self, source: Str) -> Text? {
  @paths.get(Item { source, role: :folder })
}

pub fn Names.path_of(self, item: Item) -> Str {
  from self

  @paths.get(item) else panic("an item is named before it's used")
}
