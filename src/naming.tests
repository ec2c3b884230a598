import ./device { Limits }
import ./helpers { windows }

// Names these files and their folders, and returns the files' paths.
fn add_files(edit names: Names, sources: [Str]) -> List<Text> {
  var items = Set<Item>()
  for source in sources {
    items.add(Item { source, role: :file })
    var folder = tree.parent(source)
    while not folder.is_empty() {
      items.add(Item { source: folder, role: :folder })
      folder = tree.parent(folder)
    }
  }

  name_all(edit names, items.keys())
  sources.map(source => copy names.path_of(Item { source, role: :file }))
}

fn paths_on(device: Device, sources: [Str]) -> List<Text> {
  var names = Names(device)
  add_files(edit names, sources)
}

expect paths_on(Device(Limits {}), ["a.png", "A.png"]) == ["a.png", "A.png"]
expect paths_on(windows, ["a.png", "A.png", "A.PNG"]) == ["a.png", "A_2.png", "A_3.PNG"]
expect paths_on(windows, ["art", "Art/a", "ART/a"]) == ["art", "Art_2/a", "ART_3/a"]

test "a name that fits isn't displaced by a substitute that arrives with it" {
  expect paths_on(windows, ["a:b.png", "a_b.png"]) == ["a_b_2.png", "a_b.png"]
}

test "a name that fits isn't displaced by the number that another gets" {
  expect paths_on(windows, ["A.png", "a.png", "a_2.png"]) == ["A.png", "a_3.png", "a_2.png"]
}

test "a later file gives way, even if the substitute is its own name" {
  var names = Names(windows)
  expect add_files(edit names, ["a:b.png"]) == ["a_b.png"]
  expect add_files(edit names, ["a_b.png", "a:b.png"]) == ["a_b_2.png", "a_b.png"]
}

test "a folder leaves room for later files, or is merged into the one above" {
  var names = Names(Device(Limits { max_path: 30 }))
  expect add_files(edit names, ["the complete collection/a.png"]) == ["the complete co/a.png"]
  expect add_files(edit names, [
    "the complete collection/2024/12/a.png",
    "the complete collection/a long new title.png",
  ]) == ["the complete co/a_2.png", "the complete co/a long new.png"]
}

test "a tree thousands of folders deep is named quickly" {
  expect paths_on(Device(Limits { max_path: 26 }), ["{"a/".repeat(3_000)}b.png"]) == ["a/b.png"]
}

test "a device that forbids thousands of characters is named for quickly" {
  device = Device(Limits { forbidden: "~".repeat(8_000) })
  expect paths_on(device, ["{"a/".repeat(300)}b~.png"]) == ["{"a/".repeat(300)}b_.png"]
}

test "a device that forbids thousands of characters is named for quickly, in any alphabet" {
  device =
    Device(Limits { forbidden: List.filled_by(2_700, i => "{Char(u32(0x4e00 + i))}").join("") })
  sources = List.filled_by(7_305, day => "Ежедневный комикс про кота и его друзей {day}.png")
  expect paths_on(device, sources.map(source => source[..])) == sources
}

test "twenty years of names that shorten alike stay distinct and in order" {
  sources = List.filled_by(7_305, day => "daily strip {day.zero_pad(4)}.png")
  paths = paths_on(Device(Limits { max_name: 12 }), sources.map(source => source[..]))
  expect (paths[0], paths[1], paths[7_304]) == ("daily st.png", "daily _2.png", "dai_7305.png")
}

test "any names can be added to any device, in any order" (
  limits: Limits,
  batches: List<List<(Text, Text)>>,
) {
  var names = Names(Device(limits))
  for batch in batches {
    sources =
      batch.map(((folder, name)) => "a{folder.replace("/", "/a")}/A{name.replace("/", "/A")}")
    for path in add_files(edit names, sources.map(source => source[..])) {
      expect path.split('/').all(name => name != "." and name != "..")
      expect path == tree.name(path) or names.paths.values().has(tree.parent(path))
    }
  }
}
