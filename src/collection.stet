// Scans the collection, and reads its files. Only this module and top_folder.stet use its disk.
import file_details
import io
import sha256 { Sha256 }
import tasks
import unix { Metadata }
import ./catalog { Catalog, File, Stat }
import ./reading/formats
import ./refusal { Refusal }
import ./top_folder { Top, is_private }
import ./tree

// A file that's changed within one tick of the disk's clock keeps its time, and FAT's tick is 2 s.
const settling_time = 3s

const lookups_per_turn = 1_000  // so that a large folder doesn't hold up other connections

fn stat_of(found: Metadata) -> Stat {
  Stat {
    size: found.size,
    modified: found.modified,
    changed: found.changed,
    device: found.device,
    inode: found.inode,
  }
}

fn stat_now(opened: io.File) -> Stat fails io.Error { stat_of(file_details.metadata_of(opened)) }

// Whether a failure is about one path, and not the disk. What was there has gone or been replaced,
// or it's private, or it's a symbolic link that leads out, nowhere or in a circle.
fn is_out_of_reach(failure: io.Error) -> Bool {
  failure.reason is :missing | :not_folder | :is_folder | :not_file | :denied | :invalid | :link
}

// Lists the collection, and reads just the files that have changed since `previous`.
pub fn scan(root: Path, previous: Catalog) -> Catalog fails io.Error {
  // **Nothing private is opened.**
  claim before io.Folder.open(_, place) { not is_private(place) }
  claim before io.Folder.subfolder(_, place) { not is_private(place) }

  // **No link leads it astray.** Only the top folder is opened by a call that would follow one.
  claim never uses files except [
    Top.new,
    Top.way_in,
    io.Folder.open,
    io.Folder.subfolder,
    io.Folder.list_names,
    io.File.read_with,
    file_details.metadata_in,
    file_details.metadata_of,
    file_details.link_target_in,
  ]

  top = Top(root)
  var catalog = Catalog {}
  scan_folder(edit catalog, top, previous, "", list(top.opened))
  catalog
}

data Entry { name: Text, metadata: Metadata }

// `io.list` won't do. It takes a path, so it would follow a symbolic link that had been swapped in
// for the folder, and list what's private. Nor does it give the time that a file was changed.
fn list(folder: io.Folder) -> List<Entry> fails io.Error {
  var entries = List<Entry>()
  for i, name in folder.list_names() {
    if i % lookups_per_turn == 0 and not tasks.yield_now() { fail folder.error("", :canceled) }
    metadata = file_details.metadata_in(folder, name) else continue
    entries.push(Entry { name, metadata })
  }

  entries
}

fn scan_folder(edit catalog: Catalog, top: Top, previous: Catalog, folder: Str, entries: [Entry])
    fails io.Error {
  for entry in entries {
    source = tree.join(folder, entry.name)
    scan_entry(edit catalog, top, previous, source, entry.metadata) catch e {
      if not is_out_of_reach(e) { fail e }
      if not previous.left_out.has(source) { Log.line("left out of the collection: {e}") }
      catalog.left_out.add(source)
    }
  }
}

fn scan_entry(edit catalog: Catalog, top: Top, previous: Catalog, source: Str, listed: Metadata)
    fails io.Error {
  if is_private(source) { fail top.private(source) }

  // A device may have no symbolic links, so it gets a copy of the file that one leads to. A folder
  // is only delivered at its real place.
  var found = listed
  if listed.kind is :link {
    place = top.real_place(source)
    found = top.metadata(place)
    if found.kind is :folder {
      catalog.folder_links[source] = place
      return
    }
  }

  if found.kind is :folder {
    entries = list(top.subfolder(source))
    catalog.folders.add(source)

    // allow(may-not-terminate): no symbolic link is entered, and paths have a limit.
    scan_folder(edit catalog, top, previous, source, entries)
  } else if found.kind is :file {
    if previous.files.get(source) is some(file)
        and file.stat == stat_of(found)
        and file.is_settled {
      catalog.files[source] = file
      if previous.pages.get(source) is some(page) { catalog.pages[source] = page }
    } else {
      add_file(edit catalog, source, top.open(source))
    }
  }
}

// The time is taken first, so a change during the read shows up as a newer version.
fn add_file(edit catalog: Catalog, source: Str, opened: io.File) fails io.Error {
  stat = stat_now(opened)
  now = Clock.now()
  is_settled = not [stat.modified, stat.changed].any(
    time => now - settling_time < time.moment() < now + settling_time
  )
  has_links = formats.has_links(source)
  var hash = Sha256.new(), bytes = List<u8>()
  opened.read_with(chunk => {
    hash.add(chunk)
    if has_links { bytes.extend(chunk) }
    if not tasks.yield_now() { fail opened.error(:canceled) }
  })

  catalog.files[source] = File { stat, hash: hash.digest(), is_settled }
  if has_links {
    catalog.pages[source] = Frozen.of(formats.parse(source, bytes))
  }
}

// Reads some of a file, as long as it's still the version that was scanned.
pub fn read(root: Path, source: Str, file: File, offset: Int, size: Int) -> List<u8>
    fails Refusal | io.Error {
  claim if succeeds {
    any io.File.read_exact(_, at, count) returned some(bytes) {
      at == offset and count == size and bytes == result
    }
  }

  // **Versions aren't mixed.** Each look at the file found the version that was scanned, and there
  // was one after the read.
  claim if succeeds {
    every stat_now(_) returned stat { stat == file.stat }
  }

  claim if succeeds {
    after io.File.read_exact(_, _, _) returned _ { stat_now called }
  }

  // **Nothing private is read,** even if it has become so since the scan.
  claim before io.Folder.open(_, place) { not is_private(place) }
  claim never uses io.open

  opened = Top(root).open(source) catch e {
    // The scan could open it, so it has changed, and trying again wouldn't help.
    if is_out_of_reach(e) { fail Refusal.changed }
    fail e
  }

  if stat_now(opened) != file.stat { fail Refusal.changed }
  bytes = opened.read_exact(offset, size) else fail Refusal.changed
  if stat_now(opened) != file.stat { fail Refusal.changed }
  bytes
}
