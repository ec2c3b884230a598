import io
import system { FakeDisk }
import ./collection
import ./device { Device, Limits }
import ./helpers { add_link, one_of }
import ./names { Names }

with Fs, Disk, FileInfo, FileControl = FakeDisk.new()

// ## Any collection

// `-` and `0` are on either side of `/`, so byte order isn't the order of a scan.
const folders: List<Text> = ["", "a/", "a/b/", "a/b/c/", "a-/", "a0/", "A/", "é/"]
const extensions: List<Text> = ["html", "HTM", "html", "css", "png", "png"]

// A page with long text is cut into sheets, and any other large file is split into parts.
type Bulk = little | text | script

data Planted { folder: u8, extension: u8, bulk: Bulk, links: [(u8, Bool)?; 2] }

// Each file's path, and those of the files that it loads.
type Loads = Map<Text, List<Text>>

fn plant(files: [Planted]) -> Loads {
  paths = List.filled_by(
    files.size,
    i => "{one_of(folders, files[i].folder)}{i}.{one_of(extensions, files[i].extension)}",
  )
  var planted = Loads()
  for i, file in files {
    var text = "", loaded = List<Text>()
    for (to, loads) in file.links.filter_map(link => link) {
      target = one_of(paths, to)
      is_style = paths[i].ends_with(".css")
      text.add(match (loads, is_style) {
        (true, true) => "@import '/www/{target}';"
        (true, false) => "<iframe src='/{target}'></iframe><img src=gone.png><img src=/.git/a>"
        (false, _) => "<a href='/{target}'></a>"
      })

      if loads and not paths[i].ends_with(".png") { loaded.push(target) }
    }

    if file.bulk is :script { text.add("<script>") }
    if file.bulk is not :little { text.add("word ".repeat(1_000)) }
    Fs.write_file("comic/{paths[i]}", text)
    planted[paths[i]] = loaded
  }

  Fs.write_file("comic/.git/a", "secret")
  io.make_folders("comic/empty")
  add_link("www", ".")
  planted
}

// ## A slow model, from README.md's words

type Model { loads: Loads, opened: read Download, block: Int? }

// These files and all that they need.
fn Model.with_needs(self, files: [Text]) -> Set<Text> {
  var all = Set.of(files)
  for _ in 0..@loads.size {
    for path in all.keys() { all.extend(@loads[path]) }
  }

  all
}

// The whole listing's lines for these files and their needs, and for the folders above those.
fn Model.lines(self, files: [Text]) -> List<Text> {
  taken = @with_needs(files)
  paths = @opened.entries.filter((_, entry) => taken.has(entry.item.source)).keys()
  @opened.listing.lines().map(line => copy line).filter(line => match line.words().list() {
    ["folder", folder] => paths.any(path => path.starts_with("{folder}/"))
    ["file", _, _, path] => paths.has(path)
    else => panic("a name has a space")
  })
}

fn Model.used(self, files: [Text]) -> Int {
  @lines(files).sum(line => {
    ["file", written, ..] = line.words().list() else return @block else 0
    size = written.to_int() else panic("a size is a number")
    if @block is some(block) { (size + block - 1) / block * block } else { size }
  })
}

fn Model.turns(self, prefixes: [Text], skips: [Text], is_backward: Bool) -> List<Text> {
  var wanted = @loads.keys()
    .filter(path => prefixes.is_empty() or prefixes.any(prefix => path.starts_with(prefix)))
    .filter(path => not skips.any(skip => path.starts_with(skip)))
    .sorted()
  if is_backward { wanted.reverse() }
  wanted.sort_by(path => prefixes.find_where(prefix => path.starts_with(prefix)) else 0)

  pages = wanted.filter(path => path.ends_with(".html") or path.ends_with(".HTM"))
  needed = @with_needs(pages)
  pages + wanted.filter(path => not needed.has(path))
}

data Answer { listing: Text, used: Int, passed: Int, next: Text? }

fn Model.answer(self, turns: [Text], room: Int) -> Answer {
  var taken = List<Text>(), passed = 0, next: Text? = none
  for path in turns {
    if @used([path]) > room {
      passed += 1
    } else if @used(taken + [path]) > room {
      next = path
      break
    } else {
      taken.push(path)
    }
  }

  listing = @lines(taken).map(line => "{line}\n").join("")
  Answer { listing, used: @used(taken), passed, next }
}

fn answer_to(opened: Download, options: Options) -> Answer {
  picked = choose(opened, options)
  Answer { listing: picked.listing, used: picked.used, passed: picked.passed, next: picked.next }
}

// The last merges every folder into the top one, and the one before it merges just the deepest.
const devices: List<Limits> = [
  Limits {},
  Limits { ignores_case: true, is_ascii_only: true, max_file: 4_096 },
  Limits { max_path: 27, max_file: 4_096 },
  Limits { max_path: 12, max_file: 4_096 },
]

const blocks: List<Int> = [1, 100, 4_096, 1 << 30]

// A prefix or a skip is the start of one of the paths. The room is what two of the turns take, or a
// byte less.
data Asked {
  prefixes: [(u8, u8)?; 3],
  skips: [(u8, u8)?; 3],
  is_linked: Bool,
  is_skip_linked: Bool,
  block: u8?,
  is_backward: Bool,
  room_for: (u8, u8),
  is_tight: Bool,
}

fn starts_of(loads: Loads, drawn: [(u8, u8)?]) -> List<Text> {
  drawn
    .filter_map(prefix => prefix)
    .map(((path, size)) => copy one_of(loads.keys(), path).first_bytes(Int(size) % 8))
}

fn written(prefixes: [Text], is_linked: Bool) -> List<List<u8>> {
  prefixes.map(prefix => concat([if is_linked { "www/" } else { "" }, prefix]))
}

test "on any collection and device, each pick of a series is the one that the model makes" (
  files: [Planted; 8],
  device: u8,
  asked: Asked,
) {
  loads = plant(files)
  catalog = Frozen.of(collection.scan("comic", Catalog {}))
  opened = download.plan(catalog, Names(Device(one_of(devices, device))))
  block = asked.block.map(n => Block(one_of(blocks, n)))
  model = Model { loads, opened, block }

  prefixes = starts_of(loads, asked.prefixes)
  for skips in [[], starts_of(loads, asked.skips)] {
    turns = model.turns(prefixes, skips, asked.is_backward)
    enough = if turns.is_empty() {
      0
    } else {
      model.used([one_of(turns, asked.room_for.0), one_of(turns, asked.room_for.1)])
    }

    room = if asked.is_tight and enough > 0 { enough - 1 } else { enough }
    var options = Options { room, block }
    options.wants.prefixes = written(prefixes, asked.is_linked)
    options.wants.skips = written(skips, asked.is_skip_linked)
    options.wants.is_backward = asked.is_backward
    expect answer_to(opened, options) == model.answer(turns, room)
    for path, _ in loads {
      options.wants.from = path
      if turns.find(path) is some(start) {
        expect answer_to(opened, options) == model.answer(turns[start..], room)
      } else {
        expect choose(opened, options) fails Refusal.missing
      }
    }
  }
}

// This knows nothing of turns.
test "a skip loses no other file, and a skipped one only comes if one of those can't do without it" (
  files: [Planted; 8],
  drawn: [(u8, u8)?; 3],
) {
  loads = plant(files)
  catalog = Frozen.of(collection.scan("comic", Catalog {}))
  opened = download.plan(catalog, Names(Device(Limits {})))
  model = Model { loads, opened, block: none }

  skips = starts_of(loads, drawn)
  others = loads.keys().filter(path => not skips.any(skip => path.starts_with(skip)))
  picked = choose(opened, Options { wants: Wants { skips: written(skips, is_linked: false) } })
  expect picked.listing == model.lines(others).map(line => "{line}\n").join("")
}

// ## Odd collections

fn open_comic(files: [(Str, Str)]) -> Download {
  io.make_folders("comic/empty")
  for (source, contents) in files { Fs.write_file("comic/{source}", contents) }
  download.plan(Frozen.of(collection.scan("comic", Catalog {})), Names(Device(Limits {})))
}

fn wanting(prefix: Str) -> Options { Options { wants: Wants { prefixes: [concat([prefix])] } } }

test "a collection with no files has an empty pick, and no path matches" {
  opened = open_comic([])
  expect answer_to(opened, Options { block: 512 })
    == Answer { listing: "", used: 0, passed: 0, next: none }
  expect choose(opened, wanting(each("", "empty/"))) fails Refusal.missing
}

test "a skip that only matches an empty folder matches no file" {
  opened = open_comic([("a.png", "")])
  skips = [concat([each("empty", "empty/")])]
  expect choose(opened, Options { wants: Wants { skips } }) fails Refusal.missing
}

test "a link that loads a folder needs its index page, if it has one" {
  opened = open_comic([
    ("a.html", "<iframe src=b></iframe><iframe src=c/></iframe>"),
    ("b/index.html", ""),
    ("c/d.png", ""),
  ])
  listing = choose(opened, wanting("a")).listing
  expect listing.lines().map(line => line.words().last()) == ["b", "a.html", "b/index.html"]
}
