import file_details
import html
import system { FakeDisk }
import unicode
import ./browser
import ./device { Device, FileLimit, Limits }
import ./helpers { add_link, one_of, windows }
import ./naming
import ./tree

with Fs, Disk, FileInfo, FileControl = FakeDisk.new()

const dots_and_spaces = ascii_set(". ")

// What a device holds after a download, by path.
type Saved = Map<Text, Text>

// Adds these files to the collection, and downloads all of it, a little at a time.
fn download_with(edit names: Names, files: [(Str, Str)]) -> Saved {
  io.make_folders("comic")
  for (source, contents) in files { Fs.write_file("comic/{source}", contents) }

  var planned = plan(Frozen.of(collection.scan("comic", Catalog {})), names), saved = Saved()
  expect_can_be_saved(names.device, planned.listing)
  for line in (copy planned.listing).lines() {
    ["file", size, hash, ..] = line.words().list() else continue
    path = line["file {size} {hash} ".size..]
    entry = planned.entry(path) else panic("a listed file is missing")
    var bytes = List<u8>()
    for offset in 0..entry.size by 3_000 {
      bytes.append(planned.contents("comic", entry, offset, min(3_000, entry.size - offset)))
    }

    expect size == "{bytes.size}" and bytes.size <= names.device.max_file
    expect hash == codec.hex(sha256.sha256(bytes)) or entry.item.role is :part(_)
    saved[path] = bytes.utf8_lossy()
  }

  names = planned.layout.names
  saved
}

// Makes each folder and file in the order listed, on a disk that shares no code with the server.
fn expect_can_be_saved(device: Device, listing: Str) {
  var folders = Set<Text>(), made = Set<Text>()
  for line in listing.lines() {
    is_folder = line.starts_with("folder ")
    path = line.split_n(' ', if is_folder { 2 } else { 4 }).last() else panic("an empty line")
    if path.cut_last('/') is (folder, some(_)) { expect folders.has(folder) }
    if is_folder { folders.add(path) }

    stored =
      unicode.nfc(path.split('/').map(name => name.trim_end_chars(dots_and_spaces)).join("/"))
    expect made.add(if device.ignores_case { unicode.lower(stored) } else { stored })
  }
}

fn download_to(device: Device, files: [(Str, Str)]) -> Saved {
  var names = Names(device)
  download_with(edit names, files)
}

// ## Links

test "links follow renamed files and folders, and the rest of the page is untouched" {
  saved = download_to(windows, [
    ("Art/a b.png", "upper"),
    ("art/a b.png", "lower"),
    (
      "art/list.html",
      `<a href='/Art/a b.png?v=1&amp;w'>a b.png</a> <img src=a%20b.png> <a href="#top">`,
    ),
  ])
  expect saved["art_2/list.html"]
    == `<a href='../Art/a%20b.png?v=1&amp;w'>a b.png</a> <img src=a%20b.png> <a href="#top">`
  expect (saved["Art/a b.png"], saved["art_2/a b.png"]) == ("upper", "lower")
}

test "a link to a folder leads to its index page, or else to the folder" {
  saved = download_to(windows, [
    ("a/INDEX.html", "another page"),
    ("a/index.html", "the index"),
    ("b:/c.png", "strip"),
    ("home.html", `<a href=a/><a href=a><a href=./b:><a href=/>`),
  ])
  expect saved["home.html"]
    == `<a href=a/index_2.html><a href=a/index_2.html><a href=b_/><a href=./>`
}

test "links work across folders that were merged" {
  saved = download_to(Device(Limits { max_path: 12 }), [
    ("2004/a.png", "old"),
    ("2024/a.png", "new"),
    ("2024/b.html", `<img src=a.png><img src=../2004/a.png><a href=../2004/>`),
  ])
  expect saved["b.html"] == `<img src=a_2.png><img src=a.png><a href=./>`
  expect (saved["a.png"], saved["a_2.png"]) == ("old", "new")
}

test "a page's base is replaced by the page itself" {
  saved = download_to(windows, [("art/a.png", ""), ("b.html", `<base href=/art/><img src=a.png>`)])
  expect saved["b.html"] == `<base href=#><img src=art/a.png>`
}

test "a style's reference to part of its own page ignores the base" {
  saved =
    download_to(windows, [("art/a.png", ""), ("b.html", `<base href=art/><g style=fill:url(#c)>`)])
  expect saved["b.html"] == `<base href=#><g style=fill:url(#c)>`
}

test "broken links and links to other sites are left as they were" {
  page = `<a href="gone?.png"><a href="https://a.example/a b"><a href=a.html/>`
  expect download_to(windows, [("a.html", page)])["a.html"] == page
}

// ## Large pages

const small_files = Device { ..windows, max_file: 4_096 }

fn archive_of(days: Int) -> Text {
  List
    .filled_by(days, day => "<p id=d{day}><a href=\"#d{(day + 1) % days}\">Day {day}</a>\n")
    .join("")
}

test "a page that outgrows the device keeps its name, and goes on in more sheets" {
  var names = Names(small_files)
  expect download_with(edit names, [("all?.html", archive_of(10))])
    == Map.of_pairs([("all_.html", archive_of(10))])

  saved =
    download_with(edit names, [("all?.html", archive_of(150)), ("all_.2.html", "another page")])
  expect saved.keys() == ["all_.html", "all_.2_2.html", "all_.3.html", "all_.2.html"]
  expect saved["all_.html"].ends_with("<a rel=\"next\" href=\"all_.2_2.html\">Continued</a></p>\n")
  expect saved["all_.3.html"].ends_with("<a href=\"all_.html#d0\">Day 149</a>\n")
}

test "a link to an anchor leads to the sheet that has it, however long that sheet's name is" {
  name = "{"é".repeat(40)}.html"
  index = List.filled_by(200, day => "<a href=\"{name}#d{day}\">{day}</a>").join("")
  saved = download_to(small_files, [(name, archive_of(200)), ("index.html", index)])
  var link_count = 0
  for path, text in saved {
    for rest in text.split_text("<a href=\"").list()[1..] {
      (file, anchor) = rest.cut('"').0.cut('#')
      target: Text = if file.is_empty() {
        path
      } else {
        file.percent_decode() else panic("a bad URL")
      }

      expect saved[target].contains("<p id={anchor else "none"}>")
      link_count += 1
    }
  }

  expect link_count == 400
}

test "a link to an anchor isn't led astray by an empty id, or by a name that's also an id" {
  start = `<base href=a.html><a name=end></a><a href=#>Top</a><a href=#end>End</a>`
  saved = download_to(small_files, [("a.html", start + archive_of(130) + `<p id=""><p id=end>`)])
  expect saved["a.html"].starts_with(
    `<base href=#><a name=end></a><a href=#>Top</a><a href=a.2.html#end>End</a>`
  )
}

// Enough lines for three small sheets, each line with an anchor.
fn filler_lines() -> List<Text> { List.filled_by(300, n => "<p id=p{n}>filler text {n}</p>\n") }

test "the link to the next sheet is outside a section that's hidden or folded" {
  (start, end) = each(
    ("<div hidden>", "</div>"),
    ("<details><summary>2006</summary>", "</details>"),
    ("<div class=shut><div class=shut><div class=shut>", "</div></div></div>"),
  )
  page = "<body>{start}{filler_lines().join("")}{end}<p>The end</p>"
  saved = download_to(small_files, [("big.html", page)])
  expect saved.keys() == ["big.html", "big.2.html", "big.3.html"]
  expect saved["big.html"].ends_with(
    "</p>\n{end}\n<p><a rel=\"next\" href=\"big.2.html\">Continued</a></p>\n"
  )
  expect saved.values()
      .flat_map(text => text.split_text("<p id=").list()[1..].map(it => copy it.cut('\n').0))
    == filler_lines().map(line => copy line["<p id=".size..].trim())
}

test "a page with one image map for its top and its bottom is cut, and both sheets have the map" {
  picture = `<img src="é.png" usemap="#m">`
  saved = download_to(Device(Limits { is_ascii_only: true, max_file: 4_096 }), [
    (
      "big.html",
      picture + `<map name=m><area href="é.png"></map>` + filler_lines().join("") + picture,
    ),
    ("é.png", "strip"),
    ("index.html", `<a href="big.html#p200">`),
  ])
  expect saved.keys() == ["big.html", "big.2.html", "big.3.html", "index.html", "e.png"]
  for sheet in ["big.html", "big.3.html"] {
    expect saved[sheet].contains(`<img src="e.png" usemap="#m">`)
    expect saved[sheet].contains(`<map name=m><area href="e.png"></map>`)
    expect saved[sheet].count("<map") == 1
  }

  expect not saved["big.2.html"].contains("<map") and saved["big.2.html"].contains("<p id=p200>")
  expect saved["index.html"] == `<a href="big.2.html#p200">`
}

const archive_head = "<!doctype html><title>A</title><body>\n"

// Returns this text for each number, which takes the place of `%`.
fn numbered(text: Str, count: Int) -> Text {
  List.filled_by(count, n => "{text.replace("%", "{n}")}\n").join("")
}

// Downloads an archive, and returns its sheets and the one that a link to this anchor opens.
fn archive_sheets(body: Str, max_file: FileLimit, anchor: Str) -> (List<Text>, Text) {
  saved = download_to(Device(Limits { max_file }), [
    ("archive.html", archive_head + body),
    ("index.html", "<a href=\"archive.html#{anchor}\">x</a>"),
  ])
  expect saved.size > 2 and saved.all((path, _) => path.ends_with(".html"))
  path = saved["index.html"].trim_prefix("<a href=\"").trim_suffix("#{anchor}\">x</a>")
  (saved.filter((name, _) => name != "index.html").values(), saved[path])
}

// Returns each number that comes straight after `start`.
fn numbers_after(start: Str, text: Str) -> List<Int> {
  text.split_text(start).list()[1..].filter_map(rest => rest[..rest.skip(0, digits)].to_int())
}

const digits = ascii_set("0123456789")

test "each anchor is on the sheet that has its strip" {
  picture = `<img src="%.png" alt="Strip %">`
  strip: Text = each(
    "<a name=\"s%\"></a>{picture}",
    "<div id=\"s%\">\n{picture}\n</div>",
    "<a name=\"s%\"></a>\n<br>\n<b>Strip %.</b>",
  )
  (texts, opened) = archive_sheets(numbered(strip, 7_305), each(65_536, 4_096), "s1172")
  for text in texts {
    expect numbers_after("=\"s", text) == numbers_after("Strip ", text)
  }

  expect texts.flat_map(text => numbers_after("Strip ", text)) == List.filled_by(7_305, n => n)
  expect numbers_after("Strip ", opened).has(1_172)
}

test "a page is still cut into sheets if it has more anchors in a row than one can hold" {
  (texts, opened) = archive_sheets(numbered(`<a name="s%"></a>`, 400) + "<p>End</p>", 4_096, "s250")
  expect texts.flat_map(text => numbers_after("=\"s", text)) == List.filled_by(400, n => n)
  expect opened.contains("<p>End</p>")
}

test "each row of a long table is in a table on its sheet, and keeps its id" {
  rows = numbered(`<tr id="s%"><td>Strip %` + each("</td></tr>", ""), 300)
  (before, after, last_ids) = each(
    ("", "", List<Text>()),
    ("<table><tr><td>", `</td><td id="side">Links</td></tr></table>`, ["side"]),
  )
  (texts, opened) = archive_sheets("{before}<table>\n{rows}</table>{after}", 4_096, "s250")
  expect texts.flat_map(text => browser.ids_in_tables(text))
    == List.filled_by(300, n => "s{n}") + last_ids
  expect texts.flat_map(text => numbers_after("Strip ", text)) == List.filled_by(300, n => n)
  for text in texts[..texts.size - 1] { expect browser.around_onward_link(text) == ["p"] }
  expect browser.ids_in_tables(opened).has("s250") and opened.contains("Strip 250")
}

test "a second download of the same collection is the same" {
  var names = Names(small_files)
  first = download_with(edit names, [("a.html", archive_of(1_000))])
  expect download_with(edit names, []) == first
}

// ## Large files

fn poster_of(size: Int) -> Text { List.filled_by(size, i => "{i} ").join("")[..size] }

// Joins the parts that a contents page lists, following it through its sheets.
fn joined(saved: Saved, contents_path: Str) -> Text {
  var whole = ""
  for rest in saved[contents_path].split_text("<a ") {
    (kind, url) = rest.cut_text(" href=\"")
    name = (url else continue).cut('"').0.percent_decode() else panic("a bad URL")
    path = tree.join(tree.parent(contents_path), name)
    if kind == "download" { whole.add(saved[path]) }
    if kind == "rel=\"next\"" { whole.add(joined(saved, path)) }
  }

  whole
}

test "a file is split only if it's over the limit" {
  expect download_to(small_files, [
    ("a.png", poster_of(4_096)),
    ("b.png", poster_of(4_097)),
    ("c", ""),
  ]).keys() == ["a.png", "b.png.html", "b.png.001", "b.png.002", "c"]
}

test "a link to a split file leads to a page of its parts, and a picture gets such a link" {
  poster = poster_of(each(8_192, 500_000))
  saved = download_to(small_files, [
    ("art/a:.png", poster),
    ("art/a_.png.001", "another file"),
    ("index.html", `<a href=art/a:.png>a</a><img src=art/a:.png>`),
  ])
  expect saved["index.html"]
    == `<a href=art/a_.png.html>a</a><img src=art/a_.png.html><a href="art/a_.png.html">[This picture is in parts]</a>`
  expect joined(saved, "art/a_.png.html") == poster
  expect saved["art/a_.png.001"] == "another file"
}

test "the link to a split picture's parts doesn't cut short a link that the picture is in" {
  saved = download_to(small_files, [
    ("a.png", poster_of(5_000)),
    ("index.html", `<a href=2.html><img src=a.png alt="">Next</a>`),
  ])
  expect saved["index.html"]
    == `<a href=2.html><img src=a.png.html alt="">Next</a><a href="a.png.html">[This picture is in parts]</a>`
}

// Returns a page as it's delivered, beside a picture that fits 4,096 bytes and one that doesn't.
fn with_pictures(page: Str, device: Device = small_files) -> Text {
  files = [("a.png", poster_of(3_000)), ("a_2x.png", poster_of(9_000)), ("é.png", poster_of(1))]
  download_to(
    device,
    files.map(((name, text)) => (name[..], text[..])) + [("i.html", page)],
  )["i.html"]
}

const to_parts = `<a href="a_2x.png.html">[This picture is in parts]</a>`

test "a split picture leaves a srcset, and is linked to instead" {
  (srcset, left) = each(("a_2x.png 2x", ""), ("a_2x.png 800w, a.png 400w", "a.png 400w"))
  page = `<img src="a.png" srcset="%">`
  expect with_pictures(page.replace("%", srcset), windows) == page.replace("%", srcset)
  expect with_pictures(page.replace("%", srcset)) == page.replace("%", left) + to_parts
}

test "a split picture gets one link, after the whole element or the link that it's in" {
  (page, adjusted) = each(
    (`<img srcset="a_2x.png">`, `<img srcset="">`),
    (`<img src="a_2x.png" srcset="a_2x.png 2x">`, `<img src="a_2x.png.html" srcset="">`),
    (`<input type=image src="a_2x.png">`, `<input type=image src="a_2x.png.html">`),
    (
      `<picture><source srcset="a_2x.png"><img src="a.png"></picture>`,
      `<picture><source srcset=""><img src="a.png"></picture>`,
    ),
    (
      `<a href="a.png"><picture><source srcset="a_2x.png"><img src="a.png"></picture></a>`,
      `<a href="a.png"><picture><source srcset=""><img src="a.png"></picture></a>`,
    ),
  )
  expect with_pictures(page) == adjusted + to_parts
}

test "a link's imagesrcset is adjusted as a srcset is, but gets no link to parts" {
  link = `<link rel=preload as=image imagesrcset="%">`
  (max_file, left) = each((9_000, "e.png 1x, a_2x.png 2x"), (4_096, "e.png 1x"))
  device = Device(Limits { is_ascii_only: true, max_file })
  expect with_pictures(link.replace("%", "é.png 1x, /a_2x.png 2x"), device)
    == link.replace("%", left)
}

// Returns the link that each word is in. As in a browser, a link ends where another begins.
fn links_of_words(page: Str) -> List<(Text, Text?)> {
  var words = List<(Text, Text?)>(), link: Text? = none
  for token in html.tokens(page) {
    match token {
      :start(tag) if tag.name == "a" => link = tag.get("href").map(url => copy url)
      :end("a") => link = none
      :text(text) => for word in text.words() { words.push((word, link)) }
      else => {}
    }
  }

  words
}

const strip_scraps: List<Text> = [
  "<a href=1.html>", "<a href=2.html>", "<a name=b>", "</a>", "<img src=a.png>", " word ", "<b>",
]

test "wherever split pictures are, each gets a link, and every word stays in its own" (
  picks: [u8; 12],
) {
  page = picks.map(n => one_of(strip_scraps, n)).join("")
  saved = download_to(small_files, [("a.png", poster_of(5_000)), ("index.html", page)])
  words = links_of_words(saved["index.html"])
  expect words.filter(((_, link)) => link != "a.png.html") == links_of_words(page)
  expect words.count(((word, _)) => word == "picture") == page.count("<img")
}

// Each URL, and what it becomes.
const picture_urls: List<(Text, Text)> = [
  ("/a.png", "a.png"),
  ("gone.png", "gone.png"),
  ("//a.example/b,c.png", "//a.example/b,c.png"),
  ("b.png", "b.png.html"),
  ("./b.png", "b.png.html"),
  ("www/b.png", "b.png.html"),
  ("c.png", "c.png.html"),
]

// Each width or density, and what comes between that and the next URL.
const descriptors: List<(Text, Text)> = [
  ("", ", "),
  ("", " ,"),
  (" 2x", ","),
  (" 2x", ", "),
  ("\n800w", " ,,\n"),
]

// Each has `%` for a `srcset`, and `@` for a `src`.
const picture_forms: List<Text> = [
  "<img srcset=% src=@>",
  "<INPUT src=@ type=Image>",
  "<picture><source srcset=% media=a><source srcset=b.png><img src=@><b></b></picture>",
  "<picture><source srcset=%><img src=@>",
  "<link imagesrcset=% rel=preload>",
]

data Shown { form: u8, src: u8, choices: [(u8, u8)?; 4], is_quoted: Bool, is_in_link: Bool }

fn Shown.html(self, src: Str, srcset: Str) -> Text {
  form = one_of(picture_forms, @form).replace("@", src).replace("%", srcset)
  if @is_in_link { "<a href=a.png>{form}</a>" } else { form }
}

fn Shown.original(self) -> Text {
  srcset = @choices
    .filter_map(it => it)
    .map(((url, n)) => {
      (descriptor, comma) = one_of(descriptors, n)
      one_of(picture_urls, url).0 + descriptor + comma
    })
    .join("")
  written: Text = if @is_quoted or srcset.is_empty() {
    "'{srcset.trim_end_chars(srcset_commas)}'"
  } else {
    srcset.replace(" ", "&#32;").replace("\n", "&#10;")
  }

  @html(one_of(picture_urls, @src).0, written)
}

// The same, as README.md says that it's written for the device.
fn Shown.expected(self) -> Text {
  choices = @choices
    .filter_map(it => it)
    .map(((url, n)) => (one_of(picture_urls, url).1, one_of(descriptors, n).0))
  kept = choices.filter(it => not it.0.ends_with(".html")).map(it => it.0 + it.1).join(", ")
  src = one_of(picture_urls, @src).1
  element = @html(src, "'{kept}'").replace("srcset=b.png", "srcset=''")
  if element.contains("<link") { return element }

  named = @html(src, choices.map(it => it.0).join(" ")).replace("srcset=b.png>", "b.png.html")
  element
    + ["b.png.html", "c.png.html"]
      .filter(url => named.contains(url))
      .sorted_by(url => named.find_bytes(url) else 0)
      .map(url => "<a href={url}>[This picture is in parts]</a>")
      .join("")
}

const srcset_commas = ascii_set(", \n")

// Returns each tag and text as a browser reads it, with each choice of a `srcset` spelled one way.
fn as_read(page: Str) -> List<Text> {
  html.tokens(page).map(token => match token {
    :start(tag) => "<{tag.name}"
      + tag.attributes
        .map(((name, value)) => {
          " {name}={if name.ends_with("srcset") { choices_in(value) } else { value }}"
        })
        .join("")
    :end(text) | :text(text) | :comment(text) => text
  })
}

// As the standard says, a URL ends at a space, and a choice at the comma that ends or follows that.
fn choices_in(srcset: Str) -> Text {
  var choices = List<Text>(), rest = srcset.trim_start_chars(srcset_commas)
  while not rest.is_empty() {
    url = rest.words().first() else panic("a URL is next")
    size = url.size + if url.ends_with(",") { 0 } else { rest[url.size..].find_or_end(',') }
    choices.push(rest[..size].trim_end_chars(srcset_commas).words().list().join(" "))
    rest = rest[size..].trim_start_chars(srcset_commas)
  }

  choices.join("|")
}

test "however pictures are named, a browser chooses among those that fit, and can reach the rest" (
  pictures: [Shown; 4],
) {
  add_link("www", ".")
  saved = download_to(small_files, [
    ("a.png", ""),
    ("b.png", poster_of(5_000)),
    ("c.png", poster_of(5_000)),
    ("i.html", pictures.map(it => it.original()).join("")),
  ])
  expect as_read(saved["i.html"]) == as_read(pictures.map(it => it.expected()).join(""))
}

test "a file that grows past the limit and shrinks again gets its first name back" {
  var names = Names(small_files)
  expect download_with(edit names, [("a?", "small")]).keys() == ["a_"]
  expect download_with(edit names, [("a?", poster_of(5_000))]).keys()
    == ["a_.html", "a_.001", "a_.002"]
  expect download_with(edit names, [("a?", "small")]).keys() == ["a_"]
}

test "a page that can't be cut is split, and its links are on its contents page" {
  page =
    "<script>{poster_of(5_000)}</script><a href=b%3F.png?{"x".repeat(5_000)}>b</a><a href=gone>"
  saved = download_to(small_files, [("a.html", page), ("b?.png", "strip")])
  expect joined(saved, "a.html") == page
  expect saved["a.html"].ends_with(
    "<p>It has these links.</p>\n<p><a href=\"b_.png\">b?.png</a></p>\n"
  )
}

test "a page whose base is on another site is split, since it couldn't link to its next sheet" {
  page = "<base href=https://a.example/>{archive_of(150)}"
  expect joined(download_to(small_files, [("a.html", page)]), "a.html") == page
}

test "the longest possible link fits on a contents page" {
  far = "{"é".repeat(100)}/{"é".repeat(100)}/{"é".repeat(100)}/{"&".repeat(255)}"
  page = "<script>{poster_of(5_000)}</script><a href='/{far}#{"x".repeat(255)}'>"
  saved = download_to(small_files, [("{"a/".repeat(250)}a.html", page), (far, "strip")])
  expect saved.any((_, text) => text.contains("../".repeat(240)))
}

test "if only some of the names were saved, the next visit carries on from them" {
  files = [("a/b?/c.png", poster_of(9_000)), ("A/all.html", archive_of(150)), ("a/d", "strip")]
  var names = Names(small_files)
  whole = download_with(edit names, files.map(((source, text)) => (source, text[..])))
  for count in 0..names.paths.size {
    var some_names = Names(small_files)
    for i in 0..count {
      expect some_names.add(names.paths.key_at(i), names.paths.value_at(i))
    }

    expect download_with(edit some_names, []) == whole
  }
}

test "a file that would need too many parts is refused" {
  Fs.write_file("comic/a.png", "strip")
  var catalog = collection.scan("comic", Catalog {})
  catalog.files["a.png"].stat.size = 4_096 * naming.max_names + 1
  expect plan(Frozen.of(catalog), Names(small_files)) fails Refusal.too_many
}

// ## Style sheets

test "a style sheet's URLs are adjusted, from its own place" {
  saved = download_to(Device(Limits { is_ascii_only: true }), [
    ("fond-été.png", "background"),
    ("logo.png", "logo"),
    ("css/site.css", `@import "thème.css"; body{background:url(../fond-été.png)}`),
    ("css/thème.css", `h1{background:url(/logo.png)}`),
  ])
  expect saved["css/site.css"] == `@import "theme.css"; body{background:url(../fond-ete.png)}`
  expect saved["css/theme.css"] == `h1{background:url(../logo.png)}`
}

test "a style sheet that doesn't fit once it's adjusted is split as it was" {
  css = `p{background:url(a.png)}`.pad_end(4_096)
  files: List<(Str, Str)> = [("A.png", "upper"), ("a.png", "lower"), ("site.css", css)]
  expect download_to(windows, files)["site.css"] == `p{background:url(a_2.png)}`.pad_end(4_098)

  saved = download_to(small_files, files)
  expect saved.keys() == ["A.png", "a_2.png", "site.css.html", "site.css.001"]
  expect joined(saved, "site.css.html") == css
}

test "the spaces after a URL in a style, and its query and fragment, stay as they are" {
  css = "a\{b:url( a.svg?v=1&w=2#c&d\r\n)}"
  saved = download_to(windows, [
    ("A.svg", ""),
    ("a.svg", ""),
    ("b.css", css),
    ("c.html", "<style>{css}</style>"),
  ])
  expect saved["b.css"] == css.replace("a.svg", "a_2.svg")
  expect saved["c.html"] == "<style>{saved["b.css"]}</style>"
}

// Each has `@` for a URL.
const style_forms: List<Text> = [
  `a{b:url(@)}`,
  `a{b:URL( "@" )}`,
  `@charset "utf-8"; @import '@' print;`,
  `a{b:image-set("@" 2x);c:"@"}`,
  `/* url(@) */`,
]

const style_urls: List<Text> = [
  "a.png",
  "/art%3F/a.png",
  "../é.png?v=1#x",
  `\61 .png`,
  "poster.png",
  "/all.html#d140",
  "/art%3F/",
  "gone.png",
  "#own",
  "//a.example/a.png",
  "data:,a",
]

test "a style sheet is adjusted just as a page's own styles are" (rules: [(u8, u8); 6]) {
  css = rules
    .map(((form, url)) => {
      (before, after) = one_of(style_forms, form).cut_last('@')
      before + one_of(style_urls, url) + (after else "")
    })
    .join("\n")
  name = each("a.css", "B.CSS", ".css")
  saved = download_to(Device { ..small_files, is_ascii_only: true }, [
    ("all.html", archive_of(150)),
    ("é.png", "accented"),
    ("art?/A.png", "upper"),
    ("art?/a.png", "lower"),
    ("art?/poster.png", poster_of(5_000)),
    ("art?/page.html", "<style>{css}</style>"),
    ("art?/{name}", css),
  ])
  expect saved["art_/page.html"] == "<style>{saved["art_/{name}"]}</style>"
}

// A style sheet that imports one of the others, and is nearly as large as the device allows.
data Importer { imports: u8, spare_room: u8 }

test "however style sheets import each other, one is split only if it then wouldn't fit" (
  importers: [Importer; 5],
) {
  file_names = List.filled_by(importers.size, i => "{i}.css")
  var files = List<(Text, Text)>()
  for i, it in importers {
    css = "@import '././{one_of(file_names, it.imports)}';"
    files.push((file_names[i], css.pad_end(4_102 - Int(it.spare_room) % 12)))
  }

  var names = Names(small_files)
  saved = download_with(edit names, files.map(((name, css)) => (name[..], css[..])))
  for i, (name, css) in files {
    imported = one_of(file_names, importers[i].imports)
    adjusted =
      css.replace("././{imported}", if saved.has(imported) { imported } else { "{imported}.html" })
    if adjusted.size <= 4_096 {
      expect saved[name] == adjusted and not saved.has("{name}.html")
    } else {
      expect joined(saved, "{name}.html") == css and not saved.has(name)
    }
  }

  expect download_with(edit names, []) == saved
}

test "a style sheet fits even if it leads to a sheet that's only named later" {
  css = "a\{b:url(all.html#d140)}".pad_end(each(4_094, 4_095))
  saved = download_to(small_files, [("a.css", css), ("all.html", archive_of(150))])
  if css.size == 4_094 {
    expect saved["a.css"].starts_with("a\{b:url(all.3.html#d140)}")
  } else {
    expect joined(saved, "a.css.html") == css
  }
}

test "a style sheet that was split before its URLs were adjusted keeps its names" {
  var names = Names(small_files)
  expect names.add(Item { source: "a?.css", role: :contents }, "first.html")
  expect names.add(Item { source: "a?.css", role: :part(1) }, "first.001")
  expect names.add(Item { source: "a?.css", role: :sheet(2) }, "first.2.html")
  saved =
    download_with(edit names, [("a?.css", poster_of(5_000)), ("b.html", "<link href=a%3F.css#c>")])
  expect saved.keys() == ["first.html", "first.001", "first.002", "b.html"]
  expect saved["b.html"] == "<link href=first.html#c>"
}

// ## Symbolic links

test "a URL through links to folders is adjusted just as the direct one is" {
  add_link("www", ".")
  add_link("now", "art?")
  page = each(
    `<img src="@poster.png">`,
    `<a href="@#d140">`,
    `<a href="@index.html#d140">`,
    `<base href="@"><a href=b/>`,
  )
  saved = download_to(small_files, [
    ("art?/poster.png", poster_of(5_000)),
    ("art?/index.html", archive_of(150)),
    ("art?/b/c.png", "strip"),
    ("direct.html", page.replace("@", "art%3F/")),
    ("linked.html", page.replace("@", "{"www/".repeat(each(0, 50))}now/")),
  ])
  expect saved["linked.html"] == saved["direct.html"] and saved["direct.html"].contains("art_/")
}

test "a reader who has a copy of a folder keeps every name, and no longer gets the copy" {
  var names = Names(windows)
  before = download_with(edit names, [("NEW/a.png", "strip"), ("new/a.png", "strip")])
  expect before.keys() == ["NEW/a.png", "new_2/a.png"]

  file_details.move("comic/NEW", "elsewhere")
  add_link("NEW", "new")
  after = download_with(edit names, [("b.html", "<img src=NEW/a.png>")])
  expect after == Map.of_pairs([("b.html", "<img src=new_2/a.png>"), ("new_2/a.png", "strip")])
  expect names.path_of(Item { source: "NEW/a.png", role: :file }) == "NEW/a.png"
}

test "a symbolic link to a page is a copy, whose URLs are read from its own place" {
  add_link("today.html", "2025/b.html")
  saved = download_to(windows, [
    ("2025/b.html", "<img src=a.png>"),
    ("2025/a.png", "inner"),
    ("A.png", "upper"),
    ("a.png", "outer"),
  ])
  expect (saved["2025/b.html"], saved["today.html"]) == ("<img src=a.png>", "<img src=a_2.png>")
}

// ## Any collection

// A few names, so that they often clash on a device.
const awkward: List<Text> = [
  "a",
  "A",
  "a?",
  "a_",
  "a_2",
  "\u{e9}",
  "e\u{301}",
  "aux",
  "a.",
  "50% #1 & a long title",
]

data Arrival { folders: [u8?; 3], name: u8, is_large: Bool, ends_visit: Bool }

fn Arrival.source(self) -> Text {
  folder = @folders.filter_map(n => n.map(it => "{one_of(awkward, it)}/")).join("")
  "{folder}{one_of(awkward, @name)}.png"
}

// Returns what each link in a page opens, reading on through the page's sheets.
fn contents_linked_from(saved: Saved, path: Str) -> List<Text> {
  var found = List<Text>()
  for token in html.tokens(saved[path]) {
    :start(tag) = token else continue
    target = followed(path, tag.get("href") else continue)
    if tag.get("rel") == "next" {
      found.append(contents_linked_from(saved, target))
    } else {
      found.push(if target.ends_with(".html") { joined(saved, target) } else { saved[target] })
    }
  }

  found
}

// Returns the path that a URL with no fragment opens from the page at `path`.
fn followed(path: Str, url: Str) -> Text {
  if url.is_empty() { return path }
  var names = path.split('/').map(name => copy name)
  _ = names.pop()
  for name in url.split('/') {
    if name == ".." {
      expect names.pop() is not none
    } else {
      names.push(name.percent_decode() else panic("a bad URL"))
    }
  }

  names.join("/")
}

type ShortLimit = Int where 12 <= it <= 60

test "as any files arrive, links lead to the same content and saved files stay put" (
  limits: Limits,
  max_name: ShortLimit,
  max_path: ShortLimit,
  arrivals: [Arrival; 8],
) {
  var names = Names(Device(Limits { ..limits, max_name, max_path, max_file: 4_096 }))
  var files = Map<Text, Text>(), earlier = Saved()
  for i, arrival in arrivals {
    source = arrival.source()
    _ = files.get_or_insert(source, source + poster_of(if arrival.is_large { 5_000 } else { 0 }))
    Fs.write_file("comic/{source}", files[source])
    if not arrival.ends_visit and i + 1 < arrivals.size { continue }

    padding = poster_of(900)
    index = files.keys().map(path => "<a href='../{path.percent_encode()}'>{padding}</a>").join("")
    saved = download_with(edit names, [("A/index.html", index)])
    front = names.path_of(Item { source: "A/index.html", role: :file })
    expect contents_linked_from(saved, front) == files.values()
    for path, contents in earlier {
      is_index = contents.contains(padding) and path.ends_with(".html")
      expect saved.has(path) and (is_index or saved[path] == contents)
    }

    earlier = saved
  }
}

// Each way to write a link, with `@` for its URL.
const link_forms: List<Text> = [
  `<a href="@">a</a>`,
  `<A HREF=@>a</A>`,
  `<img alt='>' src='@'>`,
  `<img srcset="@ 2x">`,
  `<video poster="@"></video>`,
  `<object data=@></object>`,
  `<td background="@">`,
  `<meta http-equiv=refresh content="9; url=@">`,
  `<b style="background: url(@)"></b>`,
  `<style>b { background: url("@") }</style>`,
  `<map name=m><area href="@"></map>`,
]

// A paragraph with an anchor, and a link to one of the paragraphs.
data Paragraph { page: u8, to: u8, form: u8, is_absolute: Bool, padding: u8 }

test "on any pages that link to each other's anchors, each link leads to the sheet that has its anchor" (
  limits: Limits,
  max_name: ShortLimit,
  places: [Arrival; 3],
  paragraphs: [Paragraph; 24],
) {
  numbers = List.filled_by(paragraphs.size, i => i)
  sources = places.map(place => "{place.source()}.html")
  source_of = paragraphs.map(paragraph => one_of(sources, paragraph.page))
  var files = Map<Text, Text>()
  for i, paragraph in paragraphs {
    to = one_of(numbers, paragraph.to)
    start: Text = if paragraph.is_absolute { "/" } else { "../".repeat(source_of[i].count("/")) }
    path = source_of[to].split('/').map(name => name.percent_encode()).join("/")
    link = one_of(link_forms, paragraph.form)
      .replace("@", "{start}{path}#p{to}")
      .replace("name=m", "name=m{i}")
    files.get_or_insert(source_of[i], "")
      .add("<p id=p{i}>{link}{poster_of(400 + 4 * Int(paragraph.padding))}")
  }

  saved = download_to(
    Device(Limits { ..limits, max_name, max_file: 4_096 }),
    files.map((source, text) => (source[..], text[..])),
  )
  for i, paragraph in paragraphs {
    (before_url, after_url) =
      one_of(link_forms, paragraph.form).replace("name=m", "name=m{i}").cut('@')
    [sheet] = saved.keys().filter(path => saved[path].contains("<p id=p{i}>"))
      else panic("a paragraph is on one sheet")
    rest = saved[sheet].cut_text("<p id=p{i}>{before_url}").1 else panic("a link was mangled")
    (url, anchor) = rest.cut_text(after_url else "").0.cut('#')
    to = one_of(numbers, paragraph.to)
    expect anchor == "p{to}" and saved[followed(sheet, url)].contains("<p id=p{to}>")
  }
}

// Each is what another may become, by a number, a substitute, a cut or a split.
const rival_names: List<Text> = [
  "A.png",
  "a.png",
  "a_2.png",
  "a:2.png",
  "a.png.html",
  "a.png.001",
  "long nam.png",
  "long nam!.png",
]

test "a file whose name fits keeps it, unless another file's own name is equal to it" (
  is_large: [Bool?; 8],
) {
  device = each(small_files, Device { ..small_files, max_path: 12 })
  var files = List<(Text, Text)>()
  for i, name in rival_names {
    if is_large[i] is some(large) {
      files.push((name, name + poster_of(if large { 5_000 } else { 0 })))
    }
  }

  saved = download_to(device, files.map(((name, text)) => (name[..], text[..])))
  for (name, text) in files {
    has_twin =
      files.any(((other, _)) => other != name and other.lower_ascii() == name.lower_ascii())
    if text == name and name.size <= device.max_path and not name.has(':') and not has_twin {
      expect saved.get(name) == text
    }
  }
}
