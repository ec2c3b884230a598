// Downloads a collection from a fake disk, with no server in between, and checks that each download
// could be saved on its device.
import codec
import io
import sha256
import system { FakeDisk }
import unicode
import ./catalog { Catalog }
import ./collection
import ./device { Device }
import ./download
import ./helpers { windows }
import ./names { Names }
import ./tree

with Fs, Disk, FileInfo, FileControl = FakeDisk.new()

const dots_and_spaces = ascii_set(". ")

// What a device holds after a download, by path.
pub type Saved = Map<Text, Text>

// Adds these files to the collection, and downloads all of it, a little at a time.
pub fn download_with(edit names: Names, files: [(Str, Str)]) -> Saved {
  io.make_folders("comic")
  for (source, contents) in files { Fs.write_file("comic/{source}", contents) }

  var planned = download.plan(Frozen.of(collection.scan("comic", Catalog {})), names)
  var saved = Saved()
  expect_can_be_saved(names.device, planned.listing)
  for line in (copy planned.listing).lines() {
    ["file", size, hash, ..] = line.words().list() else continue
    path = line["file {size} {hash} ".size..]
    entry = planned.entry(path) else panic("a listed file is missing")
    var bytes = List<u8>()
    for offset in 0..entry.size by 3_000 {
      bytes.append(planned.contents("comic", entry, offset, min(3_000, entry.size - offset)))
    }

    expect size == "{bytes.size}" and bytes.size <= names.device.max_file
    expect hash == codec.hex(sha256.sha256(bytes)) or entry.item.role is :part(_)
    saved[path] = bytes.utf8_lossy()
  }

  names = planned.layout.names
  saved
}

// Makes each folder and file in the order listed, on a disk that shares no code with the server.
fn expect_can_be_saved(device: Device, listing: Str) {
  var folders = Set<Text>(), made = Set<Text>()
  for line in listing.lines() {
    is_folder = line.starts_with("folder ")
    path = line.split_n(' ', if is_folder { 2 } else { 4 }).last() else panic("an empty line")
    if path.cut_last('/') is (folder, some(_)) { expect folders.has(folder) }
    if is_folder { folders.add(path) }

    stored =
      unicode.nfc(path.split('/').map(name => name.trim_end_chars(dots_and_spaces)).join("/"))
    expect made.add(if device.ignores_case { unicode.lower(stored) } else { stored })
  }
}

pub fn download_to(device: Device, files: [(Str, Str)]) -> Saved {
  var names = Names(device)
  download_with(edit names, files)
}

// ## Files that are too large

pub const small_files = Device { ..windows, max_file: 4_096 }

pub fn archive_of(days: Int) -> Text {
  List
    .filled_by(days, day => "<p id=d{day}><a href=\"#d{(day + 1) % days}\">Day {day}</a>\n")
    .join("")
}

pub fn poster_of(size: Int) -> Text { List.filled_by(size, i => "{i} ").join("")[..size] }

// Joins the parts that a contents page lists, following it through its sheets.
pub fn joined(saved: Saved, contents_path: Str) -> Text {
  var whole = ""
  for rest in saved[contents_path].split_text("<a ") {
    (kind, url) = rest.cut_text(" href=\"")
    name = (url else continue).cut('"').0.percent_decode() else panic("a bad URL")
    path = tree.join(tree.parent(contents_path), name)
    if kind == "download" { whole.add(saved[path]) }
    if kind == "rel=\"next\"" { whole.add(joined(saved, path)) }
  }

  whole
}
