// What a reader's device can store, and which names it treats as equal.
import unicode

// Names need room for a number and an extension, and files for a page with a few links.
pub const min_name_size = 12
pub const min_file_size = 4_096

// The server never uses more than these, even on a device that allows it.
pub const max_name_size = 255
pub const max_path_size = 4_095

pub type NameLimit = Int where min_name_size <= it <= max_name_size
pub type PathLimit = Int where min_name_size <= it <= max_path_size
pub type FileLimit = Int where it >= min_file_size

// Substitute names are made of ASCII letters, digits and dots, so no device may forbid those.
pub type Forbidden = Text where it.bytes.all(c => not (c.is_letter() or c.is_digit() or c == '.'))

// What a reader says of their device, which is saved for good. Lengths are in bytes of UTF-8, and a
// path's is counted from the download's top folder.
pub data Limits {
  ignores_case: Bool = false,
  is_ascii_only: Bool = false,
  forbidden: Forbidden = "",
  max_name: NameLimit = max_name_size,
  max_path: PathLimit = max_path_size,
  max_file: FileLimit = Int.max_value(),
}

// Those limits, ready for use. A reader may forbid thousands of characters, and each character of
// every name is looked up among them.
pub data Device {
  ignores_case: Bool,
  is_ascii_only: Bool,
  forbidden: Set<Char>,
  max_name: NameLimit,
  max_path: PathLimit,
  max_file: FileLimit,
}

pub fn Device.new(limits: Limits) -> Device {
  claim every c in limits.forbidden.chars { result.forbidden.has(c) }

  Device {
    ignores_case: limits.ignores_case,
    is_ascii_only: limits.is_ascii_only,
    forbidden: Set.of(limits.forbidden.char_list()),
    max_name: limits.max_name,
    max_path: limits.max_path,
    max_file: limits.max_file,
  }
}

// Returns the same text for any two paths that the device may take for one file.
pub fn Device.key(self, path: Str) -> Text {
  // Beyond ASCII, it's only tested.
  claim if path.is_ascii() {
    result == if @ignores_case { path.lower_ascii() } else { path }
  }

  if path.is_ascii() {
    return if @ignores_case { path.lower_ascii() } else { path }
  }

  // Many disks don't care how an accent is encoded, even if they mind case.
  decomposed = unicode.nfd(path)
  if not @ignores_case { return decomposed }

  // Some disks compare in upper case and some fold, and those disagree on letters such as ı and ẞ.
  folded = unicode.nfd(unicode.fold_full(unicode.upper(unicode.fold_full(decomposed))))

  // Folding keeps the dot of İ, but a disk that lowers each letter makes it a plain i.
  folded.replace("i\u{307}", "i")
}

pub fn Device.forbids(self, c: Char) -> Bool {
  claim if @forbidden.has(c) { result }

  (@is_ascii_only and Int(c) > 127) or @forbidden.has(c)
}

// Whether the device would store this path just as it's written.
pub fn Device.allows(self, path: Str) -> Bool {
  claim if result { @stores(path) }

  path.size <= @max_path and path.split('/').all(name => @allows_name(name))
}

fn Device.allows_name(self, name: Str) -> Bool {
  claim if result { @stores_name(name) }

  1 <= name.size <= @max_name
    and name.chars.all(c => @allows_character(c))
    and not (name.starts_with(" ") or name.ends_with(" ") or name.ends_with("."))
    and not is_reserved(name)
}

pub inline fn Device.allows_character(self, c: Char) -> Bool {
  claim if result { @stores_character(c) }

  // FAT and NTFS give long names a second one, such as STRIP0~1.PNG, which another file could
  // equal.
  if c == '~' and @ignores_case { return false }
  is_visible(c) and c != '/' and c != '\\' and not @forbids(c)
}

// Some disks skip invisible characters when they compare names.
inline fn is_visible(c: Char) -> Bool {
  if Int(c) < 128 { return c is ' '..='~' }
  unicode.is_printable(c) and not unicode.is_default_ignorable(c)
}

// Windows takes these names for devices, whatever extension follows.
pub fn is_reserved(name: Str) -> Bool {
  claim if names_a_device(name) { result }

  written = name.cut('.').0.trim_end()
  if not 3 <= written.size <= "conout$".size { return false }
  base = written.lower_ascii()
  if (base.strip_prefix("com") else base.strip_prefix("lpt")) is some(unit) {
    return unit is "0" | "1" | "2" | "3" | "4" | "5" | "6" | "7" | "8" | "9" | "¹" | "²" | "³"
  }

  base is "con" | "prn" | "aux" | "nul" | "conin$" | "conout$"
}

// ## What the claims mean by a path that fits

pub spec fn Device.stores(self, path: Str) -> Bool {
  path.size <= @max_path and every name in path.split('/') { @stores_name(name) }
}

pub spec fn Device.stores_name(self, name: Str) -> Bool {
  1 <= name.size <= @max_name
    and name[0] != ' '
    and name[name.size - 1] is not (' ' | '.')
    and not names_a_device(name)
    and every c in name.chars { @stores_character(c) }
}

pub spec fn Device.stores_character(self, c: Char) -> Bool {
  Int(c) >= 32
    and Int(c) != 127
    and c != '\\'
    and not (@ignores_case and c == '~')
    and not (@is_ascii_only and Int(c) > 127)
    and not @forbidden.has(c)
}

pub spec fn names_a_device(name: Str) -> Bool {
  base = name.bytes.cut('.').0.trim_end().lower_ascii()
  base == "con"
    or base == "prn"
    or base == "aux"
    or base == "nul"
    or (base.size == 4 and (base[..3] == "com" or base[..3] == "lpt") and base[3] is '0'..='9')
}

// The path that Windows would really use, since it drops the dots and spaces that end each name.
pub spec fn without_dropped_ends(path: [u8]) -> [u8] {
  path.parts('/').map(name => name.trim_end_chars(dropped_at_the_end)).join("/")
}

const dropped_at_the_end = ascii_set(". ")

// So `key` needn't take `a.` for `a`.
pub proof fn nothing_is_dropped(device: Device, path: Str) {
  require device.stores(path)
  claim without_dropped_ends(path) == path

  prove path.bytes.parts('/').map(name => name.trim_end_chars(dropped_at_the_end))
    == path.bytes.parts('/')
}
