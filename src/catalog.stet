// What a scan found in the collection, and where a path leads in that. It never reads the disk.
import system { FileTime }
import ./pages { Page }
import ./tree

pub type Hash = [u8; 32]

// What tells a file's versions apart. A tool such as `cp -p` may put back the time that a file was
// modified, but not the time that it was changed.
pub data Stat { size: Int, modified: FileTime, changed: FileTime, device: Int, inode: Int }

// One version of a file. If it wasn't settled when it was hashed, `stat` may hide a later change.
pub data File { stat: Stat, hash: Hash, is_settled: Bool }

// What was in the collection at one scan, by path.
pub data Catalog {
  folders: Set<Text> = Set(),
  folder_links: Map<Text, Text> = Map(),  // the real folder that each symbolic link leads to
  files: Map<Text, File> = Map(),
  pages: Map<Text, Frozen<Page>> = Map(),  // the files that are index pages or style sheets
  left_out: Set<Text> = Set(),             // so that each is logged only once
}

pub type Target = folder(Str) | file(Str)

// Returns what a link to this path opens. As on a web site, a folder's index page stands for it.
pub fn Catalog.target_of(self, path: Str) -> Target? {
  claim if @files.has(path) { result is some(:file(source)) and source == path }
  claim if @folders.has(path.trim_suffix("/")) { result is not none }
  claim if result is some(:file(source)) { @files.has(source) }

  if @files.has(path) { return :file(path) }
  folder = @real_folder(path.trim_suffix("/"))
    else return @file_in(try @real_folder(tree.parent(path)), tree.name(path))

  @file_in(folder, "index.html") else @file_in(folder, "index.htm") else :folder(folder)
}

fn Catalog.file_in(self, folder: Str, name: Str) -> Target? {
  from self

  :file(@files.key_at(try @files.position(tree.join(folder, name))))
}

// Returns the folder that this path leads to, through any number of symbolic links.
pub fn Catalog.real_folder(self, path: Str) -> Str? {
  if path.is_empty() or @folders.has(path) { return path }
  var reached: Str = ""
  for name in path.split('/') {
    step = tree.join(reached, name)
    place: Str = @folder_links.get(step) else step
    reached = if place.is_empty() { "" } else { @folders.key_at(try @folders.position(place)) }
  }

  reached
}

// `pages` is left out, since it would be slow to compare and can't differ by itself. A page is read
// from just its path and its bytes, and `files` has their hash.
pub fn Catalog.is_same_as(self, other: Catalog) -> Bool {
  @folders == other.folders
    and @folder_links == other.folder_links
    and @files == other.files
    and @left_out == other.left_out
}
