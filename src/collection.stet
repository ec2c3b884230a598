// Reads the collection from the disk. Nothing else in the program does.
import file_details
import io
import sha256 { Sha256 }
import system { FileTime }
import tasks
import unix { Metadata }
import ./pages { Page }
import ./refusal { Refusal }
import ./tree

// A file that's changed within one tick of the disk's clock keeps its time, and FAT's tick is 2 s.
const settling_time = 3s

const lookups_per_turn = 1_000  // so that a large folder doesn't hold up other connections

pub type Hash = [u8; 32]

// What tells a file's versions apart. A tool such as `cp -p` may put back the time that a file was
// modified, but not the time that it was changed.
pub data Stat { size: Int, modified: FileTime, changed: FileTime, device: Int, inode: Int }

fn stat_of(found: Metadata) -> Stat {
  Stat {
    size: found.size,
    modified: found.modified,
    changed: found.changed,
    device: found.device,
    inode: found.inode,
  }
}

fn stat_now(opened: io.File) -> Stat fails io.Error { stat_of(file_details.metadata_of(opened)) }

// One version of a file. If it wasn't settled when it was hashed, `stat` may hide a later change.
pub data File { stat: Stat, hash: Hash, is_settled: Bool }

// What was in the collection at one scan, by path.
pub data Catalog {
  folders: Set<Text> = Set(),
  files: Map<Text, File> = Map(),
  pages: Map<Text, Frozen<Page>> = Map(),  // the files that are index pages
  left_out: Set<Text> = Set(),             // so that each is logged only once
}

pub type Target = folder(Str) | file(Str)

// Returns what a link to this path opens. As on a web site, a folder's index page stands for it.
pub fn Catalog.target_of(self, path: Str) -> Target? {
  claim if @files.has(path) { result is some(:file(source)) and source == path }
  claim if @folders.has(path.trim_suffix("/")) { result is not none }
  claim if result is some(:file(source)) { @files.has(source) }

  if @files.has(path) { return :file(path) }
  folder = path.trim_suffix("/")
  if not folder.is_empty() and not @folders.has(folder) { return none }
  for name in ["index.html", "index.htm"] {
    if @files.position(tree.join(folder, name)) is some(at) { return :file(@files.key_at(at)) }
  }

  :folder(folder)
}

pub fn Catalog.is_same_as(self, other: Catalog) -> Bool {
  @folders == other.folders and @files == other.files and @left_out == other.left_out
}

// Lists the collection, and reads just the files that have changed since `previous`.
pub fn scan(root: Path, previous: Catalog) -> Catalog fails io.Error {
  top = file_details.metadata(root, follow: true) else fail io.error(root, :missing)
  var catalog = Catalog {}
  scan_folder(edit catalog, root, previous, "", list(root), [top])
  catalog
}

data Entry { name: Text, metadata: Metadata }

// `io.list` doesn't give the time that a file was changed.
fn list(path: Path) -> List<Entry> fails io.Error {
  folder = io.Folder.open_to_read(path)
  var entries = List<Entry>()
  for i, name in folder.list_names() {
    if i % lookups_per_turn == 0 and not tasks.yield_now() { fail io.error(path, :canceled) }
    metadata = file_details.metadata_in(folder, name) else continue
    entries.push(Entry { name, metadata })
  }

  entries
}

// `above` has this folder and those that hold it.
fn scan_folder(
  edit catalog: Catalog,
  root: Path,
  previous: Catalog,
  folder: Str,
  entries: [Entry],
  above: [Metadata],
) fails io.Error {
  for entry in entries {
    source = tree.join(folder, entry.name)
    scan_entry(edit catalog, root, previous, source, entry.metadata, above) catch e {
      // It has just been removed, it's private, or it's a symbolic link that leads out or loops.
      if e.reason is not (:missing | :denied | :invalid) { fail e }
      if not previous.left_out.has(source) { Log.line("left out of the collection: {e}") }
      catalog.left_out.add(source)
    }
  }
}

fn scan_entry(
  edit catalog: Catalog,
  root: Path,
  previous: Catalog,
  source: Str,
  listed: Metadata,
  above: [Metadata],
) fails io.Error {
  // A device may have no symbolic links, so it gets a copy of what each one leads to.
  found = if listed.kind is :link {
    path = path_of(root, source)
    file_details.metadata(path, follow: true) else fail io.error(path, :missing)
  } else {
    listed
  }

  if found.kind is :folder {
    path = path_of(root, source)
    if above.any(folder => folder.is_same_file(found)) { fail io.error(path, :invalid) }
    entries = list(path)
    catalog.folders.add(source)

    // allow(may-not-terminate): a folder is never entered inside itself, and paths have a limit.
    scan_folder(edit catalog, root, previous, source, entries, above + [found])
  } else if found.kind is :file {
    if previous.files.get(source) is some(file)
        and file.stat == stat_of(found)
        and file.is_settled {
      catalog.files[source] = file
      if previous.pages.get(source) is some(page) { catalog.pages[source] = page }
    } else {
      add_file(edit catalog, source, io.open(path_of(root, source)))
    }
  }
}

// The time is taken first, so a change during the read shows up as a newer version.
fn add_file(edit catalog: Catalog, source: Str, opened: io.File) fails io.Error {
  stat = stat_now(opened)
  now = Clock.now()
  is_settled = not [stat.modified, stat.changed].any(
    time => now - settling_time < time.moment() < now + settling_time
  )
  is_page = pages.is_page(source)
  var hash = Sha256.new(), bytes = List<u8>()
  opened.read_with(chunk => {
    hash.add(chunk)
    if is_page { bytes.extend(chunk) }
    if not tasks.yield_now() { fail opened.error(:canceled) }
  })

  catalog.files[source] = File { stat, hash: hash.digest(), is_settled }
  if is_page {
    catalog.pages[source] = Frozen.of(pages.parse(source, bytes))
  }
}

// Reads some of a file, as long as it's still the version that was scanned.
pub fn read(root: Path, source: Str, file: File, offset: Int, size: Int) -> List<u8>
    fails Refusal | io.Error {
  claim if succeeds {
    any io.File.read_exact(_, at, count) returned some(bytes) {
      at == offset and count == size and bytes == result
    }
  }

  // **Versions aren't mixed.** Each look at the file found the version that was scanned, and there
  // was one after the read.
  claim if succeeds {
    every stat_now(_) returned stat { stat == file.stat }
  }

  claim if succeeds {
    after io.File.read_exact(_, _, _) returned _ { stat_now called }
  }

  // The scan could open it, so these mean that it has changed, and trying again wouldn't help.
  opened = io.open(path_of(root, source)) catch io.Error {
    reason: :missing | :not_folder | :is_folder | :not_file | :denied | :invalid,
    ..,
  } {
    fail Refusal.changed
  }

  if stat_now(opened) != file.stat { fail Refusal.changed }
  bytes = opened.read_exact(offset, size) else fail Refusal.changed
  if stat_now(opened) != file.stat { fail Refusal.changed }
  bytes
}

// No symbolic link can lead out of the collection from this path.
fn path_of(root: Path, source: Str) -> Path {
  root.inside(source) else panic("a source is made of names from listings")
}
