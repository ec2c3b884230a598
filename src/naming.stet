// Chooses a path for each item that has none yet. Nothing here is trusted, since `Names.add`
// refuses a path that clashes, doesn't fit or is in the wrong folder.
import ./device { Device, NameLimit, min_name_size }
import ./names { Item, Names }
import ./refusal { Refusal }
import ./spelling
import ./tree

pub const max_names = 500_000  // for one reader

// Names the items that are new. A folder has to be among them, or already named, for the items in
// it to go there.
pub fn name_all(edit names: Names, items: [Item]) fails Refusal {
  claim names.keeps(old names)
  claim every item, _ in names.paths { (old names).paths.has(item) or items.has(item) }
  claim if succeeds {
    every item in items { item.role is :folder or names.paths.has(item) }
  }

  // Folders come before what's in them. At each depth, everything has a turn to keep its own name
  // before a substitute could take it.
  new = items.filter(item => not names.paths.has(item))
  var turns = new.filter(item => item.role is :folder | :file).map(item => (item, false))
    + new.map(item => (item, true))
  prove every item in new { turns.has((item, true)) }
  turns.sort_by(((item, may_substitute)) => (item.source.count("/"), may_substitute))

  // Where each merged folder went, so that a deep tree isn't climbed again for every item.
  var merged = Map<Text, Text>()
  for done, (item, may_substitute) in turns {
    invariant every i in 0..done {
      not turns[i].1 or turns[i].0.role is :folder or names.paths.has(turns[i].0)
    }

    if names.paths.has(item) { continue }
    parent = tree.parent(item.source)
    folder: Text = if merged.get(parent) is some(path) { path } else { folder_for(names, parent) }
    match room_for(names.device, folder, item) {
      some(room) => if may_substitute or can_keep_name(names, item, folder, room) {
        name_one(edit names, item, folder, room)
      }
      none => merged[item.source] = folder
    }
  }
}

fn can_keep_name(names: Names, item: Item, folder: Str, room: NameLimit) -> Bool {
  name = tree.name(item.source)
  name.size <= room and names.device.allows(name) and names.is_free(tree.join(folder, name))
}

fn wanted_name(names: Names, item: Item) -> Text {
  match item.role {
    :folder | :file => tree.name(item.source)
    :contents => "{tree.name(item.source)}.html"
    :part(number) => "{piece_stem(names, item.source)}.{number.zero_pad(3)}"
    :sheet(number) => "{piece_stem(names, item.source)}.{number}.html"
  }
}

// A file's pieces are named after the page that leads to them, so that they sort together.
fn piece_stem(names: Names, source: Str) -> Text {
  namesake = names.namesake_of(source) else panic("a file is named before its pieces")
  spelling.split_extension(tree.name(namesake)).0
}

fn name_one(edit names: Names, item: Item, folder: Str, room: NameLimit) fails Refusal {
  claim names.keeps(old names)
  claim every other, _ in names.paths { (old names).paths.has(other) or other == item }
  claim if succeeds { names.paths.has(item) }

  if names.paths.size >= max_names { fail Refusal.too_many }

  wanted = wanted_name(names, item)
  number = first_free_number(
    names.paths.size,
    n => names.is_free(tree.join(folder, spelling.respell(names.device, wanted, room, n))),
  )
  path = tree.join(folder, spelling.respell(names.device, wanted, room, number))
  if not names.add(item, path) { panic("a chosen path is free, and fits the device") }
}

// Returns the folder on the device that holds what's in this folder of the collection.
pub fn folder_for(names: Names, source: Str) -> Str {
  claim result == home_of(names, source)

  var folder = source
  while not folder.is_empty() {
    if names.find_folder(folder) is some(path) { return path }
    folder = tree.parent(folder)
  }

  ""
}

// The folder's own path, or if it was merged, that of the nearest one above it that has a name.
pub spec fn home_of(names: Names, source: Str) -> Text {
  decreases source.size
  claim result.is_empty() or names.device.stores(result)

  if source.is_empty() { return "" }
  names.folder_path(source) else home_of(names, tree.parent(source))
}

// Returns how long the item's name may be. A folder can never be renamed, so it has to leave room
// for whatever is put in it later. If it can't, it gets none, and is merged into the one above.
fn room_for(device: Device, folder: Str, item: Item) -> NameLimit? {
  // A link to any path has to fit in a sheet, with three bytes for each of the path's and its
  // `../`s.
  max_path = min(device.max_path, device.max_file / 8)
  left = max_path - (if folder.is_empty() { 0 } else { folder.size + 1 })
  if item.role is not :folder { return NameLimit(min(left, device.max_name)) }
  if left < 2 * min_name_size + 1 { return none }
  NameLimit(min(left / 2, device.max_name))
}

// Returns 1 if that's free, and otherwise a free number just after one that's taken. It takes a few
// tries, even when thousands of names have been shortened to the same text.
fn first_free_number(name_count: Size, is_free: fn(Int) -> Bool) -> Int {
  var taken = 0, free = 1
  while not is_free(free) {
    taken = free
    free = if free <= name_count { 2 * free } else { free + 1 }
  }

  while free - taken > 1 {
    middle = (taken + free) / 2
    if is_free(middle) { free = middle } else { taken = middle }
  }

  free
}
