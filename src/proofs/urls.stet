// Why a URL that's written opens its path.
part of urls

pub spec fn names_in(folder: [u8]) -> [[u8]] {
  if folder.is_empty() { [] } else { folder.parts('/') }
}

spec fn shared_count(from: [[u8]], to: [[u8]], at: Int) -> Int {
  decreases from.size - at
  claim if 0 <= at <= from.size and at < to.size {
    at <= result <= from.size and result < to.size and from[at..result] == to[at..result]
  }

  if 0 <= at < from.size and at + 1 < to.size and from[at] == to[at] {
    shared_count(from, to, at + 1)
  } else {
    at
  }
}

// What `relative` writes, for a folder and a path that are given as their names.
pub spec fn url_of(from: [[u8]], to: [[u8]]) -> [u8] {
  if to.is_empty() { return [] }
  shared = shared_count(from, to, 0)
  url = "../".repeat(from.size - shared).bytes
    + to[shared..].map(name => name.url_coded()).join("/")
  if url.is_empty() { "./" } else { url }
}

// What `link` writes.
pub spec fn link_of(here: Str, path: [u8], suffix: [u8]) -> [u8] {
  if path == here.bytes and suffix.starts_with("#") { return suffix }
  url_of(names_in(tree.parent(here)), path.parts('/')) + suffix
}

// ## Where a URL leads

proof fn climbs(start: [[u8]], count: Int) {
  require 0 <= count <= start.size
  claim walk(start, ups(count)) == start[..start.size - count]

  if count > 0 { climbs(start, count - 1) }
}

spec fn ups(count: Int) -> [[u8]] {
  claim result.size == max(count, 0)

  if count <= 0 { [] } else { ups(count - 1) + ["..".bytes] }
}

proof fn descends(start: [[u8]], steps: [[u8]], reached: [[u8]], names: [[u8]]) {
  require walk(start, steps) == reached, every name in names { name != "." and name != ".." }
  claim walk(start, steps + names.map(name => name.url_coded())) == reached + names
  decreases names.size

  if names.last() is some(last) {
    descends(start, steps, reached, names[..names.size - 1])
    url_standard.decode_inverts_encode(last, false)
  }
}

proof fn splits_again(names: [[u8]]) {
  require names.size > 0, every name in names { not name.has('/') }
  claim names.join("/").parts('/') == names

  if names.size > 1 { splits_again(names[..names.size - 1]) }
}

proof fn splits_ups(count: Int, rest: [u8]) {
  require count >= 0
  claim ("../".repeat(count).bytes + rest).parts('/') == ups(count) + rest.parts('/')
  claim every c in "../".repeat(count).bytes { c == '.' or c == '/' }
  claim if count > 0 { "../".repeat(count).bytes[0] == '.' }

  if count > 0 { splits_ups(count - 1, "../".bytes + rest) }
}

proof fn joins_safely(names: [[u8]]) {
  require every name in names { is_url_safe(name) }
  claim is_url_safe(names.join("/"))
  claim if names.size > 0 { names[0].is_prefix_of(names.join("/")) }

  if names.size > 1 { joins_safely(names[..names.size - 1]) }
}

proof fn url_walks(from: [[u8]], to: [[u8]]) {
  require to.size > 0, are_plain(to)
  claim walk(from, url_of(from, to).parts('/')) == to
  claim is_url_safe(url_of(from, to)) and url_of(from, to).size > 0 and url_of(from, to)[0] != '/'

  shared = shared_count(from, to, 0)
  coded = to[shared..].map(name => name.url_coded())
  prove every name in to[shared..] {
    is_url_safe(name.url_coded()) and not name.url_coded().has('/')
  } by {
    url_coded_plain(name)
  }

  joins_safely(coded)
  splits_again(coded)
  splits_ups(from.size - shared, coded.join("/"))
  climbs(from, from.size - shared)
  descends(from, ups(from.size - shared), from[..shared], to[shared..])
  url = "../".repeat(from.size - shared).bytes + coded.join("/")
  url_standard.decode_inverts_encode(to[shared], false)
  prove coded[0].size > 0 or coded.size == 1
  if url.is_empty() {
    prove url.parts('/') == ["".bytes]
    prove "./".bytes.parts('/') == [".".bytes, "".bytes]
    prove walk(from, [".".bytes]) == from
  }
}

pub proof fn splits_at_last_slash(path: Str) {
  require is_plain(path)
  claim path.bytes.parts('/') == names_in(tree.parent(path)) + [tree.name(path).bytes]
}

proof fn link_opens(here: Str, path: Str, suffix: [u8]) {
  claim if is_plain(here) and is_plain(path) and is_suffix(suffix) {
    opens(here, link_of(here, path, suffix)) == path.bytes
  }

  if is_plain(here) and is_plain(path) and is_suffix(suffix) {
    from = names_in(tree.parent(here))
    to = path.bytes.parts('/')
    splits_at_last_slash(here)
    url_walks(from, to)
  }
}

// ## How long a URL is

proof fn name_adds_its_size(from: [[u8]], folder: [[u8]], name: [u8]) {
  require name.size > 0

  spec shared = shared_count(from, folder + [name], 0)
  claim url_of(from, folder + [name]).size
    == 3 * (from.size - shared)
      + name.url_coded().size
      + if shared < folder.size {
        folder[shared..].map(it => it.url_coded()).join("/").size + 1
      } else {
        0
      }
}

pub spec fn is_file_path(path: Str) -> Bool { is_plain(path) and tree.name(path).size > 0 }

pub spec fn name_width(path: Str) -> Int { tree.name(path).bytes.url_coded().size }

// Of two files in one folder, the one whose name is narrower has the shorter URL.
pub proof fn narrower_is_shorter(folder: Str, narrow: Str, wide: Str) {
  require is_file_path(narrow), is_file_path(wide), tree.parent(narrow) == tree.parent(wide)
  require name_width(narrow) <= name_width(wide)
  claim url_of(names_in(folder), narrow.bytes.parts('/')).size
    <= url_of(names_in(folder), wide.bytes.parts('/')).size

  splits_at_last_slash(narrow)

  // Each URL is the same way to the folder, and then its own name.
  name_adds_its_size(names_in(folder), names_in(tree.parent(wide)), tree.name(narrow))

  // The same holds for the wider one.
  name_adds_its_size(names_in(folder), names_in(tree.parent(wide)), tree.name(wide))
}

proof fn shares_all(folder: [[u8]], name: [u8], at: Int) {
  require 0 <= at <= folder.size
  claim shared_count(folder, folder + [name], at) == folder.size
  decreases folder.size - at

  if at < folder.size { shares_all(folder, name, at + 1) }
}

proof fn escapes_take_three(name: [u8]) { claim name.url_coded().size <= 3 * name.size }

pub proof fn neighbor_is_short(here: Str, path: Str) {
  require is_file_path(path), tree.parent(here) == tree.parent(path)
  claim link_of(here, path, "").size <= 3 * tree.name(path).size

  splits_at_last_slash(path)
  shares_all(names_in(tree.parent(path)), tree.name(path), 0)
  escapes_take_three(tree.name(path))

  // No folder is left or entered, so the URL is just the name.
  name_adds_its_size(names_in(tree.parent(path)), names_in(tree.parent(path)), tree.name(path))
}
