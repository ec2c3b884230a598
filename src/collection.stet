// Reads the collection from the disk. Nothing else in the program does.
import file_details
import io
import sha256 { Sha256 }
import system { FileTime }
import tasks
import unix { Metadata }
import ./pages { Page }
import ./reading/formats
import ./refusal { Refusal }
import ./tree

// A file that's changed within one tick of the disk's clock keeps its time, and FAT's tick is 2 s.
const settling_time = 3s

const lookups_per_turn = 1_000  // so that a large folder doesn't hold up other connections

const max_links_followed = 40       // on the way to one file, as on Linux
const max_folder_path_size = 4_095  // likewise

pub type Hash = [u8; 32]

// What tells a file's versions apart. A tool such as `cp -p` may put back the time that a file was
// modified, but not the time that it was changed.
pub data Stat { size: Int, modified: FileTime, changed: FileTime, device: Int, inode: Int }

fn stat_of(found: Metadata) -> Stat {
  Stat {
    size: found.size,
    modified: found.modified,
    changed: found.changed,
    device: found.device,
    inode: found.inode,
  }
}

fn stat_now(opened: io.File) -> Stat fails io.Error { stat_of(file_details.metadata_of(opened)) }

// One version of a file. If it wasn't settled when it was hashed, `stat` may hide a later change.
pub data File { stat: Stat, hash: Hash, is_settled: Bool }

// What was in the collection at one scan, by path.
pub data Catalog {
  folders: Set<Text> = Set(),
  folder_links: Map<Text, Text> = Map(),  // the real folder that each symbolic link leads to
  files: Map<Text, File> = Map(),
  pages: Map<Text, Frozen<Page>> = Map(),  // the files that are index pages or style sheets
  left_out: Set<Text> = Set(),             // so that each is logged only once
}

pub type Target = folder(Str) | file(Str)

// Returns what a link to this path opens. As on a web site, a folder's index page stands for it.
pub fn Catalog.target_of(self, path: Str) -> Target? {
  claim if @files.has(path) { result is some(:file(source)) and source == path }
  claim if @folders.has(path.trim_suffix("/")) { result is not none }
  claim if result is some(:file(source)) { @files.has(source) }

  if @files.has(path) { return :file(path) }
  folder = @real_folder(path.trim_suffix("/"))
    else return @file_in(try @real_folder(tree.parent(path)), tree.name(path))

  @file_in(folder, "index.html") else @file_in(folder, "index.htm") else :folder(folder)
}

fn Catalog.file_in(self, folder: Str, name: Str) -> Target? {
  from self

  :file(@files.key_at(try @files.position(tree.join(folder, name))))
}

// Returns the folder that this path leads to, through any number of symbolic links.
pub fn Catalog.real_folder(self, path: Str) -> Str? {
  if path.is_empty() or @folders.has(path) { return path }
  var reached: Str = ""
  for name in path.split('/') {
    step = tree.join(reached, name)
    place: Str = @folder_links.get(step) else step
    reached = if place.is_empty() { "" } else { @folders.key_at(try @folders.position(place)) }
  }

  reached
}

pub fn Catalog.is_same_as(self, other: Catalog) -> Bool {
  @folders == other.folders
    and @folder_links == other.folder_links
    and @files == other.files
    and @left_out == other.left_out
}

// Whether nobody may download this, since it or a folder above it has passwords or a history.
pub fn is_private(path: Str) -> Bool {
  path.split('/').any(
    name => name is ".git" | ".hg" | ".svn" or name.starts_with(".ht") or name.starts_with(".env")
  )
}

// The collection's top folder. No call on `opened` follows a symbolic link, so one that's swapped
// in can't lead it astray.
type Top { path: Path, opened: io.Folder }

fn Top.new(path: Path) -> Top fails io.Error { Top { path, opened: io.Folder.open_to_read(path) } }

fn Top.private(self, source: Str) -> io.Error {
  io.Error { path: "{@opened.name_of(source)} (private)", reason: :denied }
}

fn Top.subfolder(self, source: Str) -> io.Folder fails io.Error {
  if source.size > max_folder_path_size { fail @opened.error(source, :invalid) }

  // The library says `busy` if the folder is replaced while it's being opened.
  @opened.subfolder(source) catch io.Error { reason: :busy, .. } {
    fail @opened.error(source, :not_folder)
  }
}

// Whether a failure is about one path, and not the disk. What was there has gone or been replaced,
// or it's private, or it's a symbolic link that leads out, nowhere or in a circle.
fn is_out_of_reach(failure: io.Error) -> Bool {
  failure.reason is :missing | :not_folder | :is_folder | :not_file | :denied | :invalid | :link
}

// Lists the collection, and reads just the files that have changed since `previous`.
pub fn scan(root: Path, previous: Catalog) -> Catalog fails io.Error {
  // **Nothing private is opened.**
  claim before io.Folder.open(_, place) { not is_private(place) }
  claim before io.Folder.subfolder(_, place) { not is_private(place) }

  // **No link leads it astray.** Only the top folder is opened by a call that would follow one.
  claim never uses files except [
    Top.new,
    Top.way_in,
    io.Folder.open,
    io.Folder.subfolder,
    io.Folder.list_names,
    io.File.read_with,
    file_details.metadata_in,
    file_details.metadata_of,
    file_details.link_target_in,
  ]

  top = Top(root)
  var catalog = Catalog {}
  scan_folder(edit catalog, top, previous, "", list(top.opened))
  catalog
}

data Entry { name: Text, metadata: Metadata }

// `io.list` doesn't give the time that a file was changed.
fn list(folder: io.Folder) -> List<Entry> fails io.Error {
  var entries = List<Entry>()
  for i, name in folder.list_names() {
    if i % lookups_per_turn == 0 and not tasks.yield_now() { fail folder.error("", :canceled) }
    metadata = file_details.metadata_in(folder, name) else continue
    entries.push(Entry { name, metadata })
  }

  entries
}

fn scan_folder(edit catalog: Catalog, top: Top, previous: Catalog, folder: Str, entries: [Entry])
    fails io.Error {
  for entry in entries {
    source = tree.join(folder, entry.name)
    scan_entry(edit catalog, top, previous, source, entry.metadata) catch e {
      if not is_out_of_reach(e) { fail e }
      if not previous.left_out.has(source) { Log.line("left out of the collection: {e}") }
      catalog.left_out.add(source)
    }
  }
}

fn scan_entry(edit catalog: Catalog, top: Top, previous: Catalog, source: Str, listed: Metadata)
    fails io.Error {
  if is_private(source) { fail top.private(source) }

  // A device may have no symbolic links, so it gets a copy of the file that one leads to. A folder
  // is only delivered at its real place.
  var found = listed
  if listed.kind is :link {
    place = top.real_place(source)
    found = top.metadata(place)
    if found.kind is :folder {
      catalog.folder_links[source] = place
      return
    }
  }

  if found.kind is :folder {
    entries = list(top.subfolder(source))
    catalog.folders.add(source)

    // allow(may-not-terminate): no symbolic link is entered, and paths have a limit.
    scan_folder(edit catalog, top, previous, source, entries)
  } else if found.kind is :file {
    if previous.files.get(source) is some(file)
        and file.stat == stat_of(found)
        and file.is_settled {
      catalog.files[source] = file
      if previous.pages.get(source) is some(page) { catalog.pages[source] = page }
    } else {
      add_file(edit catalog, source, top.open(source))
    }
  }
}

// The time is taken first, so a change during the read shows up as a newer version.
fn add_file(edit catalog: Catalog, source: Str, opened: io.File) fails io.Error {
  stat = stat_now(opened)
  now = Clock.now()
  is_settled = not [stat.modified, stat.changed].any(
    time => now - settling_time < time.moment() < now + settling_time
  )
  has_links = formats.has_links(source)
  var hash = Sha256.new(), bytes = List<u8>()
  opened.read_with(chunk => {
    hash.add(chunk)
    if has_links { bytes.extend(chunk) }
    if not tasks.yield_now() { fail opened.error(:canceled) }
  })

  catalog.files[source] = File { stat, hash: hash.digest(), is_settled }
  if has_links {
    catalog.pages[source] = Frozen.of(formats.parse(source, bytes))
  }
}

// Reads some of a file, as long as it's still the version that was scanned.
pub fn read(root: Path, source: Str, file: File, offset: Int, size: Int) -> List<u8>
    fails Refusal | io.Error {
  claim if succeeds {
    any io.File.read_exact(_, at, count) returned some(bytes) {
      at == offset and count == size and bytes == result
    }
  }

  // **Versions aren't mixed.** Each look at the file found the version that was scanned, and there
  // was one after the read.
  claim if succeeds {
    every stat_now(_) returned stat { stat == file.stat }
  }

  claim if succeeds {
    after io.File.read_exact(_, _, _) returned _ { stat_now called }
  }

  // **Nothing private is read,** even if it has become so since the scan.
  claim before io.Folder.open(_, place) { not is_private(place) }
  claim never uses io.open

  opened = Top(root).open(source) catch e {
    // The scan could open it, so it has changed, and trying again wouldn't help.
    if is_out_of_reach(e) { fail Refusal.changed }
    fail e
  }

  if stat_now(opened) != file.stat { fail Refusal.changed }
  bytes = opened.read_exact(offset, size) else fail Refusal.changed
  if stat_now(opened) != file.stat { fail Refusal.changed }
  bytes
}

// ## Symbolic links

// Opens a file, or the one that a symbolic link leads to.
fn Top.open(self, source: Str) -> io.File fails io.Error {
  @open_in_place(source) catch io.Error { reason: :link, .. } {
    @open_in_place(@real_place(source))
  }
}

fn Top.open_in_place(self, place: Str) -> io.File fails io.Error {
  if is_private(place) { fail @private(place) }
  @opened.open(place)
}

fn Top.metadata(self, place: Str) -> Metadata fails io.Error {
  if place.is_empty() { return file_details.metadata_of(@opened) }
  file_details.metadata_in(@opened, place) else fail @opened.error(place, :missing)
}

// Returns where `source` leads, as a path with no symbolic links in it. The links are followed one
// at a time, since one on the way may itself be private.
fn Top.real_place(self, source: Str) -> Text fails io.Error {
  var reached = "", ahead = names_last_first(source), link_count = 0
  while ahead.pop() is some(name) {
    if name is "" | "." { continue }
    if name == ".." {
      if reached.is_empty() { fail @opened.error(source, :denied) }
      reached.truncate(tree.parent(reached).size)
      continue
    }

    place = tree.join(reached, name)
    if is_private(place) { fail @private(source) }
    found = @metadata(place) catch e { fail @opened.error(source, e.reason) }
    if found.kind is :link {
      link_count += 1
      if link_count > max_links_followed { fail @opened.error(source, :invalid) }
      target = system.decode_file_name(file_details.link_target_in(@opened, place))
      if target.starts_with("/") {
        reached.clear()

        // The library's failure only names the top folder.
        way = @way_in(place, target) catch e { fail @opened.error(source, e.reason) }
        ahead.append(names_last_first(way))
      } else {
        ahead.append(names_last_first(target))
      }
    } else if found.kind is :folder or ahead.is_empty() {
      reached = place
    } else {
      fail @opened.error(source, :missing)
    }
  }

  reached
}

// Returns the way from the top folder to the absolute `target` of this link. If that spells the top
// folder in some other way, the library finds where it ends.
fn Top.way_in(self, link: Str, target: Str) -> Text fails io.Error {
  if target.strip_prefix("{io.real_path(@path)}/") is some(way) { return way }
  file_details.resolve_inside_text(@path, link, :follow)
}

fn names_last_first(path: Str) -> List<Text> { path.split('/').map(name => copy name).reversed() }
