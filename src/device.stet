// What a reader's device can store.

// Names need room for a number and an extension, and files for a page with a few links.
pub const min_name_size = 12
pub const min_file_size = 4_096

// The server never uses more than these, even on a device that allows it.
pub const max_name_size = 255
pub const max_path_size = 4_095

pub type NameLimit = Int where min_name_size <= it <= max_name_size
pub type PathLimit = Int where min_name_size <= it <= max_path_size
pub type FileLimit = Int where it >= min_file_size

// Substitute names are made of ASCII letters, digits and dots, so no device may forbid those.
pub type Forbidden = Text where it.bytes.all(c => not (c.is_letter() or c.is_digit() or c == '.'))

// Lengths are in bytes of UTF-8, and a path's is counted from the download's top folder.
pub data Device {
  ignores_case: Bool = false,
  is_ascii_only: Bool = false,
  forbidden: Forbidden = "",
  max_name: NameLimit = max_name_size,
  max_path: PathLimit = max_path_size,
  max_file: FileLimit = Int.max_value(),
}
