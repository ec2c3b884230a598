// What the tests of several modules share.
import file_details
import io
import system
import ./device { Device, Limits }

pub const windows = Device(Limits { ignores_case: true, forbidden: "<>:\"|?*" })

// Makes a choice by a generated number.
pub fn one_of<T: Copy>(choices: [T], n: u8) -> T { choices[Int(n) % choices.size] }

// The tests' collection is the folder `comic`.
pub fn in_comic(source: Str) -> Path { system.any_path("comic/{source}") }

// Adds a symbolic link to the collection. Its target may be anywhere.
pub fn add_link(source: Str, target: Str) {
  io.make_folders("comic")
  file_details.make_symlink(system.any_path(target), in_comic(source))
}

// The text begins with a byte order mark.
pub fn in_utf16(text: Str, is_big_endian: Bool) -> List<u8> {
  "\u{feff}{text}".to_utf16()
    .flat_map(unit => copy (if is_big_endian { unit.be_bytes() } else { unit.le_bytes() })[..])
}
