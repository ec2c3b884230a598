import file_details
import html
import system { FakeDisk }
import ./client { Saved, archive_of, download_to, download_with, joined, poster_of, small_files }
import ./device { Device, Limits }
import ./helpers { add_link, one_of, windows }

with Fs, Disk, FileInfo, FileControl = FakeDisk.new()

// ## Links

test "links follow renamed files and folders, and the rest of the page is untouched" {
  saved = download_to(windows, [
    ("Art/a b.png", "upper"),
    ("art/a b.png", "lower"),
    (
      "art/list.html",
      `<a href='/Art/a b.png?v=1&amp;w'>a b.png</a> <img src=a%20b.png> <a href="#top">`,
    ),
  ])
  expect saved["art_2/list.html"]
    == `<a href='../Art/a%20b.png?v=1&amp;w'>a b.png</a> <img src=a%20b.png> <a href="#top">`
  expect (saved["Art/a b.png"], saved["art_2/a b.png"]) == ("upper", "lower")
}

test "a link to a folder leads to its index page, or else to the folder" {
  saved = download_to(windows, [
    ("a/INDEX.html", "another page"),
    ("a/index.html", "the index"),
    ("b:/c.png", "strip"),
    ("home.html", `<a href=a/><a href=a><a href=./b:><a href=/>`),
  ])
  expect saved["home.html"]
    == `<a href=a/index_2.html><a href=a/index_2.html><a href=b_/><a href=./>`
}

test "links work across folders that were merged" {
  saved = download_to(Device(Limits { max_path: 12 }), [
    ("2004/a.png", "old"),
    ("2024/a.png", "new"),
    ("2024/b.html", `<img src=a.png><img src=../2004/a.png><a href=../2004/>`),
  ])
  expect saved["b.html"] == `<img src=a_2.png><img src=a.png><a href=./>`
  expect (saved["a.png"], saved["a_2.png"]) == ("old", "new")
}

test "a page's base is replaced by the page itself" {
  saved = download_to(windows, [("art/a.png", ""), ("b.html", `<base href=/art/><img src=a.png>`)])
  expect saved["b.html"] == `<base href=#><img src=art/a.png>`
}

test "a style's reference to part of its own page ignores the base" {
  saved =
    download_to(windows, [("art/a.png", ""), ("b.html", `<base href=art/><g style=fill:url(#c)>`)])
  expect saved["b.html"] == `<base href=#><g style=fill:url(#c)>`
}

test "broken links and links to other sites are left as they were" {
  page = `<a href="gone?.png"><a href="https://a.example/a b"><a href=a.html/>`
  expect download_to(windows, [("a.html", page)])["a.html"] == page
}

// ## Symbolic links

test "a URL through links to folders is adjusted just as the direct one is" {
  add_link("www", ".")
  add_link("now", "art?")
  page = each(
    `<img src="@poster.png">`,
    `<a href="@#d140">`,
    `<a href="@index.html#d140">`,
    `<base href="@"><a href=b/>`,
  )
  saved = download_to(small_files, [
    ("art?/poster.png", poster_of(5_000)),
    ("art?/index.html", archive_of(150)),
    ("art?/b/c.png", "strip"),
    ("direct.html", page.replace("@", "art%3F/")),
    ("linked.html", page.replace("@", "{"www/".repeat(each(0, 50))}now/")),
  ])
  expect saved["linked.html"] == saved["direct.html"] and saved["direct.html"].contains("art_/")
}

test "a reader who has a copy of a folder keeps every name, and no longer gets the copy" {
  var names = Names(windows)
  before = download_with(edit names, [("NEW/a.png", "strip"), ("new/a.png", "strip")])
  expect before.keys() == ["NEW/a.png", "new_2/a.png"]

  file_details.move("comic/NEW", "elsewhere")
  add_link("NEW", "new")
  after = download_with(edit names, [("b.html", "<img src=NEW/a.png>")])
  expect after == Map.of_pairs([("b.html", "<img src=new_2/a.png>"), ("new_2/a.png", "strip")])
  expect names.path_of(Item { source: "NEW/a.png", role: :file }) == "NEW/a.png"
}

test "a symbolic link to a page is a copy, whose URLs are read from its own place" {
  add_link("today.html", "2025/b.html")
  saved = download_to(windows, [
    ("2025/b.html", "<img src=a.png>"),
    ("2025/a.png", "inner"),
    ("A.png", "upper"),
    ("a.png", "outer"),
  ])
  expect (saved["2025/b.html"], saved["today.html"]) == ("<img src=a.png>", "<img src=a_2.png>")
}

// ## Any collection

// A few names, so that they often clash on a device.
const awkward: List<Text> = [
  "a",
  "A",
  "a?",
  "a_",
  "a_2",
  "\u{e9}",
  "e\u{301}",
  "aux",
  "a.",
  "50% #1 & a long title",
]

data Arrival { folders: [u8?; 3], name: u8, is_large: Bool, ends_visit: Bool }

fn Arrival.source(self) -> Text {
  folder = @folders.filter_map(n => n.map(it => "{one_of(awkward, it)}/")).join("")
  "{folder}{one_of(awkward, @name)}.png"
}

// Returns what each link in a page opens, reading on through the page's sheets.
fn contents_linked_from(saved: Saved, path: Str) -> List<Text> {
  var found = List<Text>()
  for token in html.tokens(saved[path]) {
    :start(tag) = token else continue
    target = followed(path, tag.get("href") else continue)
    if tag.get("rel") == "next" {
      found.append(contents_linked_from(saved, target))
    } else {
      found.push(if target.ends_with(".html") { joined(saved, target) } else { saved[target] })
    }
  }

  found
}

// Returns the path that a URL with no fragment opens from the page at `path`.
fn followed(path: Str, url: Str) -> Text {
  if url.is_empty() { return path }
  var names = path.split('/').map(name => copy name)
  _ = names.pop()
  for name in url.split('/') {
    if name == ".." {
      expect names.pop() is not none
    } else {
      names.push(name.percent_decode() else panic("a bad URL"))
    }
  }

  names.join("/")
}

type ShortLimit = Int where 12 <= it <= 60

test "as any files arrive, links lead to the same content and saved files stay put" (
  limits: Limits,
  max_name: ShortLimit,
  max_path: ShortLimit,
  arrivals: [Arrival; 8],
) {
  var names = Names(Device(Limits { ..limits, max_name, max_path, max_file: 4_096 }))
  var files = Map<Text, Text>(), earlier = Saved()
  for i, arrival in arrivals {
    source = arrival.source()
    _ = files.get_or_insert(source, source + poster_of(if arrival.is_large { 5_000 } else { 0 }))
    Fs.write_file("comic/{source}", files[source])
    if not arrival.ends_visit and i + 1 < arrivals.size { continue }

    padding = poster_of(900)
    index = files.keys().map(path => "<a href='../{path.percent_encode()}'>{padding}</a>").join("")
    saved = download_with(edit names, [("A/index.html", index)])
    front = names.path_of(Item { source: "A/index.html", role: :file })
    expect contents_linked_from(saved, front) == files.values()
    for path, contents in earlier {
      is_index = contents.contains(padding) and path.ends_with(".html")
      expect saved.has(path) and (is_index or saved[path] == contents)
    }

    earlier = saved
  }
}

// Each way to write a link, with `@` for its URL.
const link_forms: List<Text> = [
  `<a href="@">a</a>`,
  `<A HREF=@>a</A>`,
  `<img alt='>' src='@'>`,
  `<img srcset="@ 2x">`,
  `<video poster="@"></video>`,
  `<object data=@></object>`,
  `<td background="@">`,
  `<meta http-equiv=refresh content="9; url=@">`,
  `<b style="background: url(@)"></b>`,
  `<style>b { background: url("@") }</style>`,
  `<map name=m><area href="@"></map>`,
]

// A paragraph with an anchor, and a link to one of the paragraphs.
data Paragraph { page: u8, to: u8, form: u8, is_absolute: Bool, padding: u8 }

test "on any pages that link to each other's anchors, each link leads to the sheet that has its anchor" (
  limits: Limits,
  max_name: ShortLimit,
  places: [Arrival; 3],
  paragraphs: [Paragraph; 24],
) {
  numbers = List.filled_by(paragraphs.size, i => i)
  sources = places.map(place => "{place.source()}.html")
  source_of = paragraphs.map(paragraph => one_of(sources, paragraph.page))
  var files = Map<Text, Text>()
  for i, paragraph in paragraphs {
    to = one_of(numbers, paragraph.to)
    start: Text = if paragraph.is_absolute { "/" } else { "../".repeat(source_of[i].count("/")) }
    path = source_of[to].split('/').map(name => name.percent_encode()).join("/")
    link = one_of(link_forms, paragraph.form)
      .replace("@", "{start}{path}#p{to}")
      .replace("name=m", "name=m{i}")
    files.get_or_insert(source_of[i], "")
      .add("<p id=p{i}>{link}{poster_of(400 + 4 * Int(paragraph.padding))}")
  }

  saved = download_to(
    Device(Limits { ..limits, max_name, max_file: 4_096 }),
    files.map((source, text) => (source[..], text[..])),
  )
  for i, paragraph in paragraphs {
    (before_url, after_url) =
      one_of(link_forms, paragraph.form).replace("name=m", "name=m{i}").cut('@')
    [sheet] = saved.keys().filter(path => saved[path].contains("<p id=p{i}>"))
      else panic("a paragraph is on one sheet")
    rest = saved[sheet].cut_text("<p id=p{i}>{before_url}").1 else panic("a link was mangled")
    (url, anchor) = rest.cut_text(after_url else "").0.cut('#')
    to = one_of(numbers, paragraph.to)
    expect anchor == "p{to}" and saved[followed(sheet, url)].contains("<p id=p{to}>")
  }
}

// Each is what another may become, by a number, a substitute, a cut or a split.
const rival_names: List<Text> = [
  "A.png",
  "a.png",
  "a_2.png",
  "a:2.png",
  "a.png.html",
  "a.png.001",
  "long nam.png",
  "long nam!.png",
]

test "a file whose name fits keeps it, unless another file's own name is equal to it" (
  is_large: [Bool?; 8],
) {
  device = each(small_files, Device { ..small_files, max_path: 12 })
  var files = List<(Text, Text)>()
  for i, name in rival_names {
    if is_large[i] is some(large) {
      files.push((name, name + poster_of(if large { 5_000 } else { 0 })))
    }
  }

  saved = download_to(device, files.map(((name, text)) => (name[..], text[..])))
  for (name, text) in files {
    has_twin =
      files.any(((other, _)) => other != name and other.lower_ascii() == name.lower_ascii())
    if text == name and name.size <= device.max_path and not name.has(':') and not has_twin {
      expect saved.get(name) == text
    }
  }
}
