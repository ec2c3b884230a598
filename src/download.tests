import system { FakeDisk }
import ./device { Device }

with Fs, Disk, FileInfo, FileControl = FakeDisk.new()

const windows = Device { ignores_case: true, forbidden: "<>:\"|?*" }

// What a device holds after a download, by path.
type Saved = Map<Text, Text>

// Adds these files to the collection, and downloads all of it, a little at a time.
fn download_with(edit names: Names, files: [(Str, Str)]) -> Saved {
  io.make_folders("comic")
  for (source, contents) in files { Fs.write_file("comic/{source}", contents) }

  var planned = plan(Frozen.of(collection.scan("comic", Catalog {})), names), saved = Saved()
  for line in (copy planned.listing).lines() {
    ["file", size, hash, ..] = line.words().list() else continue
    path = line["file {size} {hash} ".size..]
    entry = planned.entry(path) else panic("a listed file is missing")
    var bytes = List<u8>()
    for offset in 0..entry.size by 3_000 {
      bytes.append(planned.contents("comic", entry, offset, min(3_000, entry.size - offset)))
    }

    expect size == "{bytes.size}" and bytes.size <= names.device.max_file
    saved[path] = bytes.utf8_lossy()
  }

  names = planned.layout.names
  saved
}

fn download_to(device: Device, files: [(Str, Str)]) -> Saved {
  var names = Names(device)
  download_with(edit names, files)
}

// ## Links

test "links follow renamed files and folders, and the rest of the page is untouched" {
  saved = download_to(windows, [
    ("Art/a b.png", "upper"),
    ("art/a b.png", "lower"),
    (
      "art/list.html",
      `<a href='/Art/a b.png?v=1&amp;w'>a b.png</a> <img src=a%20b.png> <a href="#top">`,
    ),
  ])
  expect saved["art_2/list.html"]
    == `<a href='../Art/a%20b.png?v=1&amp;w'>a b.png</a> <img src=a%20b.png> <a href="#top">`
  expect (saved["Art/a b.png"], saved["art_2/a b.png"]) == ("upper", "lower")
}

test "a link to a folder leads to its index page, or else to the folder" {
  saved = download_to(windows, [
    ("a/INDEX.html", "another page"),
    ("a/index.html", "the index"),
    ("b:/c.png", "strip"),
    ("home.html", `<a href=a/><a href=a><a href=./b:><a href=/>`),
  ])
  expect saved["home.html"]
    == `<a href=a/index_2.html><a href=a/index_2.html><a href=b_/><a href=./>`
}

test "links work across folders that were merged" {
  saved = download_to(Device { max_path: 12 }, [
    ("2004/a.png", "old"),
    ("2024/a.png", "new"),
    ("2024/b.html", `<img src=a.png><img src=../2004/a.png><a href=../2004/>`),
  ])
  expect saved["b.html"] == `<img src=a_2.png><img src=a.png><a href=./>`
  expect (saved["a.png"], saved["a_2.png"]) == ("old", "new")
}

test "a page's base is replaced by the page itself" {
  saved = download_to(windows, [("art/a.png", ""), ("b.html", `<base href=/art/><img src=a.png>`)])
  expect saved["b.html"] == `<base href=#><img src=art/a.png>`
}

test "broken links and links to other sites are left as they were" {
  page = `<a href="gone?.png"><a href="https://a.example/a b"><a href=a.html/>`
  expect download_to(windows, [("a.html", page)])["a.html"] == page
}

// ## Large pages

const small_files = Device { ..windows, max_file: 4_096 }

fn archive_of(days: Int) -> Text {
  List
    .filled_by(days, day => "<p id=d{day}><a href=\"#d{(day + 1) % days}\">Day {day}</a>\n")
    .join("")
}

test "a page that outgrows the device keeps its name, and goes on in more sheets" {
  var names = Names(small_files)
  expect download_with(edit names, [("all?.html", archive_of(10))])
    == Map.of_pairs([("all_.html", archive_of(10))])

  saved =
    download_with(edit names, [("all?.html", archive_of(150)), ("all_.2.html", "another page")])
  expect saved.keys() == ["all_.html", "all_.2_2.html", "all_.3.html", "all_.2.html"]
  expect saved["all_.html"].ends_with("<a rel=\"next\" href=\"all_.2_2.html\">Continued</a></p>\n")
  expect saved["all_.3.html"].ends_with("<a href=\"all_.html#d0\">Day 149</a>\n")
}

test "a link to an anchor leads to the sheet that has it, however long that sheet's name is" {
  name = "{"é".repeat(40)}.html"
  index = List.filled_by(200, day => "<a href=\"{name}#d{day}\">{day}</a>").join("")
  saved = download_to(small_files, [(name, archive_of(200)), ("index.html", index)])
  var link_count = 0
  for path, text in saved {
    for rest in text.split_text("<a href=\"").list()[1..] {
      (file, anchor) = rest.cut('"').0.cut('#')
      target: Text = if file.is_empty() {
        path
      } else {
        file.percent_decode() else panic("a bad URL")
      }

      expect saved[target].contains("<p id={anchor else "none"}>")
      link_count += 1
    }
  }

  expect link_count == 400
}

test "a second download of the same collection is the same" {
  var names = Names(small_files)
  first = download_with(edit names, [("a.html", archive_of(1_000))])
  expect download_with(edit names, []) == first
}
