import system { FakeDisk }
import ./browser
import ./client { archive_of, download_to, download_with, joined, poster_of, small_files }
import ./collection
import ./device { Device, FileLimit, Limits }
import ./download
import ./helpers { one_of, windows }

with Fs, Disk, FileInfo, FileControl = FakeDisk.new()

// ## Large pages

test "a page that outgrows the device keeps its name, and goes on in more sheets" {
  var names = Names(small_files)
  expect download_with(edit names, [("all?.html", archive_of(10))])
    == Map.of_pairs([("all_.html", archive_of(10))])

  saved =
    download_with(edit names, [("all?.html", archive_of(150)), ("all_.2.html", "another page")])
  expect saved.keys() == ["all_.html", "all_.2_2.html", "all_.3.html", "all_.2.html"]
  expect saved["all_.html"].ends_with("<a rel=\"next\" href=\"all_.2_2.html\">Continued</a></p>\n")
  expect saved["all_.3.html"].ends_with("<a href=\"all_.html#d0\">Day 149</a>\n")
}

test "a link to an anchor leads to the sheet that has it, however long that sheet's name is" {
  name = "{"é".repeat(40)}.html"
  index = List.filled_by(200, day => "<a href=\"{name}#d{day}\">{day}</a>").join("")
  saved = download_to(small_files, [(name, archive_of(200)), ("index.html", index)])
  var link_count = 0
  for path, text in saved {
    for rest in text.split_text("<a href=\"").list()[1..] {
      (file, anchor) = rest.cut('"').0.cut('#')
      target: Text = if file.is_empty() {
        path
      } else {
        file.percent_decode() else panic("a bad URL")
      }

      expect saved[target].contains("<p id={anchor else "none"}>")
      link_count += 1
    }
  }

  expect link_count == 400
}

test "a link to an anchor isn't led astray by an empty id, or by a name that's also an id" {
  start = `<base href=a.html><a name=end></a><a href=#>Top</a><a href=#end>End</a>`
  saved = download_to(small_files, [("a.html", start + archive_of(130) + `<p id=""><p id=end>`)])
  expect saved["a.html"].starts_with(
    `<base href=#><a name=end></a><a href=#>Top</a><a href=a.2.html#end>End</a>`
  )
}

// Enough lines for three small sheets, each line with an anchor.
fn filler_lines() -> List<Text> { List.filled_by(300, n => "<p id=p{n}>filler text {n}</p>\n") }

test "the link to the next sheet is outside a section that's hidden or folded" {
  (start, end) = each(
    ("<div hidden>", "</div>"),
    ("<details><summary>2006</summary>", "</details>"),
    ("<div class=shut><div class=shut><div class=shut>", "</div></div></div>"),
  )
  page = "<body>{start}{filler_lines().join("")}{end}<p>The end</p>"
  saved = download_to(small_files, [("big.html", page)])
  expect saved.keys() == ["big.html", "big.2.html", "big.3.html"]
  expect saved["big.html"].ends_with(
    "</p>\n{end}\n<p><a rel=\"next\" href=\"big.2.html\">Continued</a></p>\n"
  )
  expect saved.values()
      .flat_map(text => text.split_text("<p id=").list()[1..].map(it => copy it.cut('\n').0))
    == filler_lines().map(line => copy line["<p id=".size..].trim())
}

test "a page with one image map for its top and its bottom is cut, and both sheets have the map" {
  picture = `<img src="é.png" usemap="#m">`
  saved = download_to(Device(Limits { is_ascii_only: true, max_file: 4_096 }), [
    (
      "big.html",
      picture + `<map name=m><area href="é.png"></map>` + filler_lines().join("") + picture,
    ),
    ("é.png", "strip"),
    ("index.html", `<a href="big.html#p200">`),
  ])
  expect saved.keys() == ["big.html", "big.2.html", "big.3.html", "index.html", "e.png"]
  for sheet in ["big.html", "big.3.html"] {
    expect saved[sheet].contains(`<img src="e.png" usemap="#m">`)
    expect saved[sheet].contains(`<map name=m><area href="e.png"></map>`)
    expect saved[sheet].count("<map") == 1
  }

  expect not saved["big.2.html"].contains("<map") and saved["big.2.html"].contains("<p id=p200>")
  expect saved["index.html"] == `<a href="big.2.html#p200">`
}

const archive_head = "<!doctype html><title>A</title><body>\n"

// Returns this text for each number, which takes the place of `%`.
fn numbered(text: Str, count: Int) -> Text {
  List.filled_by(count, n => "{text.replace("%", "{n}")}\n").join("")
}

// Downloads an archive, and returns its sheets and the one that a link to this anchor opens.
fn archive_sheets(body: Str, max_file: FileLimit, anchor: Str) -> (List<Text>, Text) {
  saved = download_to(Device(Limits { max_file }), [
    ("archive.html", archive_head + body),
    ("index.html", "<a href=\"archive.html#{anchor}\">x</a>"),
  ])
  expect saved.size > 2 and saved.all((path, _) => path.ends_with(".html"))
  path = saved["index.html"].trim_prefix("<a href=\"").trim_suffix("#{anchor}\">x</a>")
  (saved.filter((name, _) => name != "index.html").values(), saved[path])
}

// Returns each number that comes straight after `start`.
fn numbers_after(start: Str, text: Str) -> List<Int> {
  text.split_text(start).list()[1..].filter_map(rest => rest[..rest.skip(0, digits)].to_int())
}

const digits = ascii_set("0123456789")

test "each anchor is on the sheet that has its strip" {
  picture = `<img src="%.png" alt="Strip %">`
  strip: Text = each(
    "<a name=\"s%\"></a>{picture}",
    "<div id=\"s%\">\n{picture}\n</div>",
    "<a name=\"s%\"></a>\n<br>\n<b>Strip %.</b>",
  )
  (texts, opened) = archive_sheets(numbered(strip, 7_305), each(65_536, 4_096), "s1172")
  for text in texts {
    expect numbers_after("=\"s", text) == numbers_after("Strip ", text)
  }

  expect texts.flat_map(text => numbers_after("Strip ", text)) == List.filled_by(7_305, n => n)
  expect numbers_after("Strip ", opened).has(1_172)
}

test "a page is still cut into sheets if it has more anchors in a row than one can hold" {
  (texts, opened) = archive_sheets(numbered(`<a name="s%"></a>`, 400) + "<p>End</p>", 4_096, "s250")
  expect texts.flat_map(text => numbers_after("=\"s", text)) == List.filled_by(400, n => n)
  expect opened.contains("<p>End</p>")
}

test "each row of a long table is in a table on its sheet, and keeps its id" {
  rows = numbered(`<tr id="s%"><td>Strip %` + each("</td></tr>", ""), 300)
  (before, after, last_ids) = each(
    ("", "", List<Text>()),
    ("<table><tr><td>", `</td><td id="side">Links</td></tr></table>`, ["side"]),
  )
  (texts, opened) = archive_sheets("{before}<table>\n{rows}</table>{after}", 4_096, "s250")
  expect texts.flat_map(text => browser.ids_in_tables(text))
    == List.filled_by(300, n => "s{n}") + last_ids
  expect texts.flat_map(text => numbers_after("Strip ", text)) == List.filled_by(300, n => n)
  for text in texts[..texts.size - 1] { expect browser.around_onward_link(text) == ["p"] }
  expect browser.ids_in_tables(opened).has("s250") and opened.contains("Strip 250")
}

test "a second download of the same collection is the same" {
  var names = Names(small_files)
  first = download_with(edit names, [("a.html", archive_of(1_000))])
  expect download_with(edit names, []) == first
}

// ## Large files

test "a file is split only if it's over the limit" {
  expect download_to(small_files, [
    ("a.png", poster_of(4_096)),
    ("b.png", poster_of(4_097)),
    ("c", ""),
  ]).keys() == ["a.png", "b.png.html", "b.png.001", "b.png.002", "c"]
}

test "a link to a split file leads to a page of its parts, and a picture gets such a link" {
  poster = poster_of(each(8_192, 500_000))
  saved = download_to(small_files, [
    ("art/a:.png", poster),
    ("art/a_.png.001", "another file"),
    ("index.html", `<a href=art/a:.png>a</a><img src=art/a:.png>`),
  ])
  expect saved["index.html"]
    == `<a href=art/a_.png.html>a</a><img src=art/a_.png.html><a href="art/a_.png.html">[This picture is in parts]</a>`
  expect joined(saved, "art/a_.png.html") == poster
  expect saved["art/a_.png.001"] == "another file"
}

test "a file that grows past the limit and shrinks again gets its first name back" {
  var names = Names(small_files)
  expect download_with(edit names, [("a?", "small")]).keys() == ["a_"]
  expect download_with(edit names, [("a?", poster_of(5_000))]).keys()
    == ["a_.html", "a_.001", "a_.002"]
  expect download_with(edit names, [("a?", "small")]).keys() == ["a_"]
}

test "a page that can't be cut is split, and its links are on its contents page" {
  page =
    "<script>{poster_of(5_000)}</script><a href=b%3F.png?{"x".repeat(5_000)}>b</a><a href=gone>"
  saved = download_to(small_files, [("a.html", page), ("b?.png", "strip")])
  expect joined(saved, "a.html") == page
  expect saved["a.html"].ends_with(
    "<p>It has these links.</p>\n<p><a href=\"b_.png\">b?.png</a></p>\n"
  )
}

test "a page whose base is on another site is split, since it couldn't link to its next sheet" {
  page = "<base href=https://a.example/>{archive_of(150)}"
  expect joined(download_to(small_files, [("a.html", page)]), "a.html") == page
}

test "the longest possible link fits on a contents page" {
  far = "{"é".repeat(100)}/{"é".repeat(100)}/{"é".repeat(100)}/{"&".repeat(255)}"
  page = "<script>{poster_of(5_000)}</script><a href='/{far}#{"x".repeat(255)}'>"
  saved = download_to(small_files, [("{"a/".repeat(250)}a.html", page), (far, "strip")])
  expect saved.any((_, text) => text.contains("../".repeat(240)))
}

test "if only some of the names were saved, the next visit carries on from them" {
  files = [("a/b?/c.png", poster_of(9_000)), ("A/all.html", archive_of(150)), ("a/d", "strip")]
  var names = Names(small_files)
  whole = download_with(edit names, files.map(((source, text)) => (source, text[..])))
  for count in 0..names.paths.size {
    var some_names = Names(small_files)
    for i in 0..count {
      expect some_names.add(names.paths.key_at(i), names.paths.value_at(i))
    }

    expect download_with(edit some_names, []) == whole
  }
}

test "a file that would need too many parts is refused" {
  Fs.write_file("comic/a.png", "strip")
  var catalog = collection.scan("comic", Catalog {})
  catalog.files["a.png"].stat.size = 4_096 * naming.max_names + 1
  expect download.plan(Frozen.of(catalog), Names(small_files)) fails Refusal.too_many
}

// ## Style sheets

test "a style sheet's URLs are adjusted, from its own place" {
  saved = download_to(Device(Limits { is_ascii_only: true }), [
    ("fond-été.png", "background"),
    ("logo.png", "logo"),
    ("css/site.css", `@import "thème.css"; body{background:url(../fond-été.png)}`),
    ("css/thème.css", `h1{background:url(/logo.png)}`),
  ])
  expect saved["css/site.css"] == `@import "theme.css"; body{background:url(../fond-ete.png)}`
  expect saved["css/theme.css"] == `h1{background:url(../logo.png)}`
}

test "a style sheet that doesn't fit once it's adjusted is split as it was" {
  css = `p{background:url(a.png)}`.pad_end(4_096)
  files: List<(Str, Str)> = [("A.png", "upper"), ("a.png", "lower"), ("site.css", css)]
  expect download_to(windows, files)["site.css"] == `p{background:url(a_2.png)}`.pad_end(4_098)

  saved = download_to(small_files, files)
  expect saved.keys() == ["A.png", "a_2.png", "site.css.html", "site.css.001"]
  expect joined(saved, "site.css.html") == css
}

test "the spaces after a URL in a style, and its query and fragment, stay as they are" {
  css = "a\{b:url( a.svg?v=1&w=2#c&d\r\n)}"
  saved = download_to(windows, [
    ("A.svg", ""),
    ("a.svg", ""),
    ("b.css", css),
    ("c.html", "<style>{css}</style>"),
  ])
  expect saved["b.css"] == css.replace("a.svg", "a_2.svg")
  expect saved["c.html"] == "<style>{saved["b.css"]}</style>"
}

// Each has `@` for a URL.
const style_forms: List<Text> = [
  `a{b:url(@)}`,
  `a{b:URL( "@" )}`,
  `@charset "utf-8"; @import '@' print;`,
  `a{b:image-set("@" 2x);c:"@"}`,
  `/* url(@) */`,
]

const style_urls: List<Text> = [
  "a.png",
  "/art%3F/a.png",
  "../é.png?v=1#x",
  `\61 .png`,
  "poster.png",
  "/all.html#d140",
  "/art%3F/",
  "gone.png",
  "#own",
  "//a.example/a.png",
  "data:,a",
]

test "a style sheet is adjusted just as a page's own styles are" (rules: [(u8, u8); 6]) {
  css = rules
    .map(((form, url)) => {
      (before, after) = one_of(style_forms, form).cut_last('@')
      before + one_of(style_urls, url) + (after else "")
    })
    .join("\n")
  name = each("a.css", "B.CSS", ".css")
  saved = download_to(Device { ..small_files, is_ascii_only: true }, [
    ("all.html", archive_of(150)),
    ("é.png", "accented"),
    ("art?/A.png", "upper"),
    ("art?/a.png", "lower"),
    ("art?/poster.png", poster_of(5_000)),
    ("art?/page.html", "<style>{css}</style>"),
    ("art?/{name}", css),
  ])
  expect saved["art_/page.html"] == "<style>{saved["art_/{name}"]}</style>"
}

// A style sheet that imports one of the others, and is nearly as large as the device allows.
data Importer { imports: u8, spare_room: u8 }

test "however style sheets import each other, one is split only if it then wouldn't fit" (
  importers: [Importer; 5],
) {
  file_names = List.filled_by(importers.size, i => "{i}.css")
  var files = List<(Text, Text)>()
  for i, it in importers {
    css = "@import '././{one_of(file_names, it.imports)}';"
    files.push((file_names[i], css.pad_end(4_102 - Int(it.spare_room) % 12)))
  }

  var names = Names(small_files)
  saved = download_with(edit names, files.map(((name, css)) => (name[..], css[..])))
  for i, (name, css) in files {
    imported = one_of(file_names, importers[i].imports)
    adjusted =
      css.replace("././{imported}", if saved.has(imported) { imported } else { "{imported}.html" })
    if adjusted.size <= 4_096 {
      expect saved[name] == adjusted and not saved.has("{name}.html")
    } else {
      expect joined(saved, "{name}.html") == css and not saved.has(name)
    }
  }

  expect download_with(edit names, []) == saved
}

test "a style sheet fits even if it leads to a sheet that's only named later" {
  css = "a\{b:url(all.html#d140)}".pad_end(each(4_094, 4_095))
  saved = download_to(small_files, [("a.css", css), ("all.html", archive_of(150))])
  if css.size == 4_094 {
    expect saved["a.css"].starts_with("a\{b:url(all.3.html#d140)}")
  } else {
    expect joined(saved, "a.css.html") == css
  }
}

test "a style sheet that was split before its URLs were adjusted keeps its names" {
  var names = Names(small_files)
  expect names.add(Item { source: "a?.css", role: :contents }, "first.html")
  expect names.add(Item { source: "a?.css", role: :part(1) }, "first.001")
  expect names.add(Item { source: "a?.css", role: :sheet(2) }, "first.2.html")
  saved =
    download_with(edit names, [("a?.css", poster_of(5_000)), ("b.html", "<link href=a%3F.css#c>")])
  expect saved.keys() == ["first.html", "first.001", "first.002", "b.html"]
  expect saved["b.html"] == "<link href=first.html#c>"
}
