// What a reader's device can store, and which names it treats as equal.
import unicode

// Names need room for a number and an extension, and files for a page with a few links.
pub const min_name_size = 12
pub const min_file_size = 4_096

// The server never uses more than these, even on a device that allows it.
pub const max_name_size = 255
pub const max_path_size = 4_095

pub type NameLimit = Int where min_name_size <= it <= max_name_size
pub type PathLimit = Int where min_name_size <= it <= max_path_size
pub type FileLimit = Int where it >= min_file_size

// Substitute names are made of ASCII letters, digits and dots, so no device may forbid those.
pub type Forbidden = Text where it.bytes.all(c => not (c.is_letter() or c.is_digit() or c == '.'))

// Lengths are in bytes of UTF-8, and a path's is counted from the download's top folder.
pub data Device {
  ignores_case: Bool = false,
  is_ascii_only: Bool = false,
  forbidden: Forbidden = "",
  max_name: NameLimit = max_name_size,
  max_path: PathLimit = max_path_size,
  max_file: FileLimit = Int.max_value(),
}

// Returns the same text for any two paths that the device may take for one file.
pub fn Device.key(self, path: Str) -> Text {
  if path.is_ascii() {
    return if @ignores_case { path.lower_ascii() } else { path }
  }

  // Many disks don't care how an accent is encoded, even if they mind case.
  decomposed = unicode.nfd(path)
  if not @ignores_case { return decomposed }

  // Some disks compare in upper case and some fold, and those disagree on letters such as ı and ẞ.
  folded = unicode.nfd(unicode.fold_full(unicode.upper(unicode.fold_full(decomposed))))

  // Folding keeps the dot of İ, but a disk that lowers each letter makes it a plain i.
  folded.replace("i\u{307}", "i")
}

pub fn Device.forbids(self, c: Char) -> Bool {
  (@is_ascii_only and Int(c) > 127) or @forbidden.chars.any(forbidden => forbidden == c)
}

// Whether a path is within the limits that the reader gave.
pub fn Device.allows(self, path: Str) -> Bool {
  path.size <= @max_path
    and path.split('/')
      .all(name => 1 <= name.size <= @max_name and not name.chars.any(c => @forbids(c)))
}
