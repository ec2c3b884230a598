import file_details
import system { FakeDisk, FakeLog }
import unix { FileControl, FileInfo }
import ./helpers { add_link, in_comic, one_of }

with Fs, Disk, FileInfo, FileControl = FakeDisk.new()

fn scan_comic(previous: Catalog = Catalog {}) -> Catalog { scan("comic", previous) }

test "a scan finds each file and folder" {
  Fs.write_file("comic/2004/01/a.png", "strip")
  Fs.write_file("comic/readme", "")
  io.make_folders("comic/empty")
  catalog = scan_comic()
  expect catalog.folders.keys() == ["2004", "2004/01", "empty"]
  expect catalog.files.keys() == ["2004/01/a.png", "readme"]
  expect catalog.files["2004/01/a.png"].hash == sha256.sha256("strip")
}

test "a later scan sees what was added, changed and removed" {
  for name in ["changed", "removed"] { Fs.write_file("comic/{name}", "old") }
  first = scan_comic()
  for name in ["added", "changed"] { io.save("comic/{name}", "new") }
  io.remove("comic/removed")
  second = scan_comic(first)
  expect second.files.keys() == ["added", "changed"]
  expect second.files["changed"].hash == sha256.sha256("new")
}

test "a symbolic link is followed, unless it leads out, nowhere or in a circle" {
  Fs.write_file("comic/2024/a.png", "strip")
  Fs.write_file("secret", "private")
  add_link("latest.png", "2024/a.png")
  add_link("now", "2024")
  add_link("out", "../secret")
  add_link("up", "..")
  add_link("gone", "nothing")
  add_link("loop", "loop")
  add_link("top", ".")
  catalog = scan_comic()
  expect catalog.files.keys() == ["2024/a.png", "latest.png"]
  expect catalog.folder_links == Map.of_pairs([("now", "2024"), ("top", "")])
  expect catalog.left_out.keys() == ["gone", "loop", "out", "up"]
}

test "a folder whose path is too long for the system is left out" {
  io.make_folders("comic")
  name = "n".repeat(255)
  var folder = io.Folder.open_to_edit("comic")
  for _ in 0..18 {
    folder.make_folders(name)
    folder = folder.subfolder(name)
  }

  catalog = scan_comic()
  expect (catalog.folders.size, catalog.left_out.size) == (16, 1)
}

test "a missing collection is a failure, and not an empty one" {
  expect scan_comic() fails io.Error { reason: :missing, .. }
}

// ## Any tree

const private_names: List<Text> = [".git", ".hg", ".svn", ".ht", ".htpasswd", ".env", ".env.local"]

const public_names: List<Text> = [
  "a", "b", ".gitignore", ".h", ".en", "a.git", "a.htm", "...", ".well-known",
]

// A link leads to something earlier, or to a name in it. Its target may be relative or absolute.
type Kind = file | folder | link(u8, Bool) | link_into(u8, u8)

data Step { parent: u8, name: u8, is_named_private: (Bool, Bool), kind: Kind }

// Something in the tree, and the real file or folder that it is or leads to.
data Planted { path: Text, real: Text, is_folder: Bool, is_private: Bool }

fn plant(steps: [Step]) -> List<Planted> {
  io.make_folders("comic")
  var planted: List<Planted> = [Planted { path: "", real: "", is_folder: true, is_private: false }]
  for step in steps {
    parent = one_of(planted.filter(it => it.is_folder and it.path == it.real), step.parent)
    is_named_private = step.is_named_private == (true, true)
    path = tree.join(
      parent.path,
      one_of(if is_named_private { private_names } else { public_names }, step.name),
    )
    if planted.any(it => it.path == path) { continue }
    is_private = is_named_private or parent.is_private
    up = "../".repeat(path.count("/"))
    planted.push(match step.kind {
      :file => {
        Fs.write_file("comic/{path}", path)
        Planted { path, real: path, is_folder: false, is_private }
      }
      :folder => {
        io.make_folders(in_comic(path))
        Planted { path, real: path, is_folder: true, is_private }
      }
      :link(n, is_absolute) => {
        to = one_of(planted, n)
        add_link(path, if is_absolute { "/here/comic/{to.path}" } else { "./{up}{to.path}" })
        Planted { ..to, path, is_private: is_private or to.is_private }
      }
      :link_into(n, m) => {
        way = one_of(planted.filter(it => it.is_folder), n)
        inside = planted[1..].filter(it => tree.parent(it.path) == way.real)
        if inside.is_empty() { continue }
        to = one_of(inside, m)
        add_link(path, up + tree.join(way.path, tree.name(to.path)))
        Planted { ..to, path, is_private: is_private or way.is_private or to.is_private }
      }
    })
  }

  planted
}

test "in any tree, each public file and real folder is found once, and nothing private is" (
  steps: [Step; 16],
) {
  planted = plant(steps)
  catalog = scan_comic()
  for it in planted { expect (catalog.target_of(it.path) is none) == it.is_private }

  expected = planted[1..].filter(it => not it.is_private)
  expect catalog.folders
    == Set.of(expected.filter(it => it.is_folder and it.path == it.real).map(it => it.path))
  expect Set.of(catalog.files.keys())
    == Set.of(expected.filter(it => not it.is_folder).map(it => it.path))

  public = planted.filter(it => not it.is_folder and not it.is_private).map(it => it.real)
  for source, file in catalog.files {
    expect public.has(read("comic", source, file, 0, file.stat.size).utf8_lossy())
  }
}

test "in any tree, a path through any number of links leads to its real target" (
  steps: [Step; 16],
  turns: [u8; 60],
) {
  planted = plant(steps)
  catalog = scan_comic()
  var way = "", reached = ""
  for turn in turns {
    inside = planted[1..].filter(it => tree.parent(it.path) == reached)
    for it in inside {
      path = tree.join(way, tree.name(it.path))
      if it.is_private {
        expect catalog.target_of(path) is none
      } else if it.is_folder {
        expect catalog.target_of(path) == :folder(it.real)
        expect catalog.target_of("{path}/") == :folder(it.real)
        expect catalog.target_of("{path}/gone") is none
      } else {
        expect catalog.target_of(path) == :file(it.path)
        expect catalog.target_of("{path}/") is none
      }
    }

    onward = inside.filter(it => it.is_folder and not it.is_private)
    if onward.is_empty() { break }
    way = tree.join(way, tree.name(one_of(onward, turn).path))
    reached = one_of(onward, turn).real
  }
}

// ## Any link

// The collection is given as `www`, which is a link to `comic`.
const ways_to_the_top: List<Text> = [
  "./", "/here/comic/", "/here/www/", "/here//comic/", "/./here/www//",
]

// `link` is the one that's tried, so a way through it is a circle.
const steps_inside: List<Text> = [
  "a.png",
  "folder",
  "folder/..",
  "gone",
  "gone/..",
  "a.png/..",
  "pipe/a",
  "here",
  "dead",
  "link",
  "",
  ".",
  "n".repeat(300),
]

test "however a link is written, it's left out and logged just if it leads nowhere" (
  picks: [u8?; 3],
) with Log = FakeLog.new() {
  for path in ["a.png", "folder/a.png"] { Fs.write_file("comic/{path}", "") }
  file_details.make_pipe("comic/pipe", 0o644)
  file_details.make_symlink("comic", "www")
  add_link("here", ".")
  add_link("dead", "/here/comic/a.png/a")
  way = picks.filter_map(n => n.map(it => one_of(steps_inside, it))).join("/")
  add_link("link", ways_to_the_top[each(0..ways_to_the_top.size)] + way)

  // The disk itself says where it leads.
  kind = file_details.metadata("comic/link", follow: true)?.kind catch io.Error { .. } { none }

  catalog = scan("www", Catalog {})
  expect catalog.files.keys().filter(it => it != "link") == ["a.png", "folder/a.png"]
  expect catalog.files.has("link") == (kind == :file)
  expect catalog.folder_links.has("link") == (kind == :folder)
  expect Log.lines.any(line => line.contains("\"www/link\"")) == (kind is none)
}

// ## Versions

// Returns a catalog whose one file has been there long enough for its times to be trusted.
fn settled_catalog() -> Catalog {
  Fs.write_file("comic/a.png", "first")
  _ = tasks.sleep(10s)
  scan_comic()
}

test "a file that hasn't changed isn't read again" {
  var first = settled_catalog()
  first.files["a.png"].hash = [0; 32]
  expect scan_comic(first).files["a.png"].hash == [0; 32]
}

test "a file that's rewritten is a new version, even if its size and time are as they were" {
  first = settled_catalog()
  file = first.files["a.png"]
  before = io.stat("comic/a.png")
  io.open_to_write("comic/a.png").write_at(0, "FIRST")
  file_details.set_times("comic/a.png", file.stat.modified, file.stat.modified)
  expect io.stat("comic/a.png") == before

  expect read("comic", "a.png", file, 2, 3) fails Refusal.changed
  expect scan_comic(first).files["a.png"].hash == sha256.sha256("FIRST")
}

test "a file that has become a link out of the collection isn't read" {
  file = settled_catalog().files["a.png"]

  // It's still the same file, so only its place gives it away.
  file_details.move("comic/a.png", "secret")
  add_link("a.png", "../secret")
  expect read("comic", "a.png", file, 0, 5) fails Refusal.changed
}

test "a file that has become private since the scan isn't read" {
  Fs.write_file("comic/2004/a.png", "first")
  file = scan_comic().files["2004/a.png"]

  // Moving its folder changes nothing about the file itself.
  file_details.move("comic/2004", "comic/.git")
  add_link("2004", ".git")
  expect read("comic", "2004/a.png", file, 0, 5) fails Refusal.changed
}

type Fate = removed | private | folder | pipe | link_in_a_circle | link_to_nothing

test "whatever becomes of a file or its folder, a reader is told that it has changed" {
  Fs.write_file("comic/2004/a.png", "first")
  file = scan_comic().files["2004/a.png"]
  is_the_file = each(true, false)
  path: Path = if is_the_file { "comic/2004/a.png" } else { "comic/2004" }
  fate = each(Fate.all)
  if fate is not :private { file_details.move(path, "elsewhere") }
  match fate {
    :removed => {}
    :private => file_details.chmod(path, 0)
    :folder => io.make_folders(path)
    :pipe => file_details.make_pipe(path, 0o644)
    :link_in_a_circle => file_details.make_symlink(if is_the_file { "a.png" } else { "2004" }, path)
    :link_to_nothing => file_details.make_symlink("nothing", path)
  }

  expect read("comic", "2004/a.png", file, 0, 5) fails Refusal.changed
}

// ## Changes during a scan

// Swaps what's at `path` with `spare` at these moments, which count the steps of a scan.
shared type Meddler { path: Text, moments: List<Int>, step: Int = 0, is_swapped: Bool = false }

Meddler is FileInfo {
  fn stat(edit self, at: system.At, follow: Bool) -> FileInfo.stat {
    @meddle()
    found = FileInfo.stat(at, follow)
    @meddle()
    found
  }

  fn stat_of(edit self, f: system.OpenFile) -> FileInfo.stat_of {
    @meddle()
    FileInfo.stat_of(f)
  }

  fn read_names(edit self, folder: system.OpenFile, start: Bool) -> FileInfo.read_names {
    @meddle()
    FileInfo.read_names(folder, start)
  }

  forward id_of,
    open_parent,
    read_folder,
    read_link_in,
    disk_space,
    get_attribute,
    read_attributes,
    check_access,
    has_writer_in,
    real_path_of,
    take_cause,
    forget_causes,
    are_new_files_private
}

fn Meddler.meddle(edit self) {
  if @moments.has(@step) { @swap() }
  @step += 1
}

fn Meddler.swap(edit self) {
  {
    here = io.Folder.open_to_edit(".")
    folder = here.subfolder(tree.parent("comic/{@path}"))
    expect FileControl.swap_in(folder.handle, tree.name(@path), here.handle, "spare") is :done
  } catch e {
    panic("can't swap: {e}")
  }

  @is_swapped = not @is_swapped
}

type Spare = link_to_git | link_out | file | folder | pipe

test "whatever is swapped in, and whenever, a scan finds the rest and nothing private" {
  public: List<Text> = ["a.png", "strips/2006/b.png", "strips/c.png", "z.png"]
  for path in public { Fs.write_file("comic/{path}", "strip") }
  for path in ["2006/b.png", "2006/secret/x", "c.png", "secret/x"] {
    Fs.write_file("comic/.git/{path}", "secret")
  }

  add_link("latest", "strips/c.png")
  Fs.write_file("outside/secret/x", "secret")
  match each(Spare.all) {
    :link_to_git => file_details.make_symlink("/here/comic/.git", "spare")
    :link_out => file_details.make_symlink("/here/outside", "spare")
    :file => Fs.write_file("spare", "strip")
    :folder => io.make_folders("spare")
    :pipe => file_details.make_pipe("spare", 0o644)
  }

  path = each("strips", "strips/2006", "strips/c.png", "latest")
  steps_away = each(1, 2, 5, 1_000)
  for moment in 0..1_000 {
    var meddler = Meddler { path, moments: [moment, moment + steps_away] }
    catalog = with FileInfo = edit meddler { scan_comic() }
    if meddler.is_swapped { meddler.swap() }

    for name in catalog.folders.keys() + catalog.files.keys() + catalog.left_out.keys() {
      expect not name.contains("secret")
    }

    expect catalog.files.all((_, file) => file.hash == sha256.sha256("strip"))
    expect public.all(it => it.starts_with(path) or catalog.files.has(it))
    if meddler.step <= moment { return }
  }

  panic("the scan's last steps weren't tried")
}
