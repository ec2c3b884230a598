// Opens things inside the collection. It follows each symbolic link itself, so that none can lead
// out of the collection or to anything private.
import file_details
import io
import system
import unix { Metadata }
import ./tree

const max_links_followed = 40       // on the way to one file, as on Linux
const max_folder_path_size = 4_095  // likewise

// Whether nobody may download this, since it or a folder above it has passwords or a history.
pub fn is_private(path: Str) -> Bool {
  path.split('/').any(
    name => name is ".git" | ".hg" | ".svn" or name.starts_with(".ht") or name.starts_with(".env")
  )
}

// The collection's top folder. No call on `opened` follows a symbolic link, so one that's swapped
// in can't lead it astray.
pub type Top { path: Path, pub readonly opened: io.Folder }

pub fn Top.new(path: Path) -> Top fails io.Error {
  Top { path, opened: io.Folder.open_to_read(path) }
}

pub fn Top.private(self, source: Str) -> io.Error {
  io.Error { path: "{@opened.name_of(source)} (private)", reason: :denied }
}

pub fn Top.subfolder(self, source: Str) -> io.Folder fails io.Error {
  if source.size > max_folder_path_size { fail @opened.error(source, :invalid) }

  // The library says `busy` if the folder is replaced while it's being opened.
  @opened.subfolder(source) catch io.Error { reason: :busy, .. } {
    fail @opened.error(source, :not_folder)
  }
}

// Opens a file, or the one that a symbolic link leads to.
pub fn Top.open(self, source: Str) -> io.File fails io.Error {
  @open_in_place(source) catch io.Error { reason: :link, .. } {
    @open_in_place(@real_place(source))
  }
}

fn Top.open_in_place(self, place: Str) -> io.File fails io.Error {
  if is_private(place) { fail @private(place) }
  @opened.open(place)
}

pub fn Top.metadata(self, place: Str) -> Metadata fails io.Error {
  if place.is_empty() { return file_details.metadata_of(@opened) }
  file_details.metadata_in(@opened, place) else fail @opened.error(place, :missing)
}

// ## Symbolic links

// Returns where `source` leads, as a path with no symbolic links in it. The links are followed one
// at a time, since one on the way may itself be private.
pub fn Top.real_place(self, source: Str) -> Text fails io.Error {
  var reached = "", ahead = names_last_first(source), link_count = 0
  while ahead.pop() is some(name) {
    if name is "" | "." { continue }
    if name == ".." {
      if reached.is_empty() { fail @opened.error(source, :denied) }
      reached.truncate(tree.parent(reached).size)
      continue
    }

    place = tree.join(reached, name)
    if is_private(place) { fail @private(source) }
    found = @metadata(place) catch e { fail @opened.error(source, e.reason) }
    if found.kind is :link {
      link_count += 1
      if link_count > max_links_followed { fail @opened.error(source, :invalid) }
      target = system.decode_file_name(file_details.link_target_in(@opened, place))
      if target.starts_with("/") {
        reached.clear()

        // The library's failure only names the top folder.
        way = @way_in(place, target) catch e { fail @opened.error(source, e.reason) }
        ahead.append(names_last_first(way))
      } else {
        ahead.append(names_last_first(target))
      }
    } else if found.kind is :folder or ahead.is_empty() {
      reached = place
    } else {
      fail @opened.error(source, :missing)
    }
  }

  reached
}

// Returns the way from the top folder to the absolute `target` of this link. If that spells the top
// folder in some other way, the library finds where it ends.
pub fn Top.way_in(self, link: Str, target: Str) -> Text fails io.Error {
  if target.strip_prefix("{io.real_path(@path)}/") is some(way) { return way }
  file_details.resolve_inside_text(@path, link, :follow)
}

fn names_last_first(path: Str) -> List<Text> { path.split('/').map(name => copy name).reversed() }
