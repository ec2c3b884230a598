import html
import system { FakeDisk }
import ./client { download_to, poster_of, small_files }
import ./device { Device, Limits }
import ./helpers { add_link, one_of, windows }

with Fs, Disk, FileInfo, FileControl = FakeDisk.new()

test "the link to a split picture's parts doesn't cut short a link that the picture is in" {
  saved = download_to(small_files, [
    ("a.png", poster_of(5_000)),
    ("index.html", `<a href=2.html><img src=a.png alt="">Next</a>`),
  ])
  expect saved["index.html"]
    == `<a href=2.html><img src=a.png.html alt="">Next</a><a href="a.png.html">[This picture is in parts]</a>`
}

// Returns a page as it's delivered, beside a picture that fits 4,096 bytes and one that doesn't.
fn with_pictures(page: Str, device: Device = small_files) -> Text {
  files = [("a.png", poster_of(3_000)), ("a_2x.png", poster_of(9_000)), ("é.png", poster_of(1))]
  download_to(
    device,
    files.map(((name, text)) => (name[..], text[..])) + [("i.html", page)],
  )["i.html"]
}

const to_parts = `<a href="a_2x.png.html">[This picture is in parts]</a>`

test "a split picture leaves a srcset, and is linked to instead" {
  (srcset, left) = each(("a_2x.png 2x", ""), ("a_2x.png 800w, a.png 400w", "a.png 400w"))
  page = `<img src="a.png" srcset="%">`
  expect with_pictures(page.replace("%", srcset), windows) == page.replace("%", srcset)
  expect with_pictures(page.replace("%", srcset)) == page.replace("%", left) + to_parts
}

test "a split picture gets one link, after the whole element or the link that it's in" {
  (page, adjusted) = each(
    (`<img srcset="a_2x.png">`, `<img srcset="">`),
    (`<img src="a_2x.png" srcset="a_2x.png 2x">`, `<img src="a_2x.png.html" srcset="">`),
    (`<input type=image src="a_2x.png">`, `<input type=image src="a_2x.png.html">`),
    (
      `<picture><source srcset="a_2x.png"><img src="a.png"></picture>`,
      `<picture><source srcset=""><img src="a.png"></picture>`,
    ),
    (
      `<a href="a.png"><picture><source srcset="a_2x.png"><img src="a.png"></picture></a>`,
      `<a href="a.png"><picture><source srcset=""><img src="a.png"></picture></a>`,
    ),
  )
  expect with_pictures(page) == adjusted + to_parts
}

test "a link's imagesrcset is adjusted as a srcset is, but gets no link to parts" {
  link = `<link rel=preload as=image imagesrcset="%">`
  (max_file, left) = each((9_000, "e.png 1x, a_2x.png 2x"), (4_096, "e.png 1x"))
  device = Device(Limits { is_ascii_only: true, max_file })
  expect with_pictures(link.replace("%", "é.png 1x, /a_2x.png 2x"), device)
    == link.replace("%", left)
}

// ## Pictures in links

// Returns the link that each word is in. As in a browser, a link ends where another begins.
fn links_of_words(page: Str) -> List<(Text, Text?)> {
  var words = List<(Text, Text?)>(), link: Text? = none
  for token in html.tokens(page) {
    match token {
      :start(tag) if tag.name == "a" => link = tag.get("href").map(url => copy url)
      :end("a") => link = none
      :text(text) => for word in text.words() { words.push((word, link)) }
      else => {}
    }
  }

  words
}

const strip_scraps: List<Text> = [
  "<a href=1.html>", "<a href=2.html>", "<a name=b>", "</a>", "<img src=a.png>", " word ", "<b>",
]

test "wherever split pictures are, each gets a link, and every word stays in its own" (
  picks: [u8; 12],
) {
  page = picks.map(n => one_of(strip_scraps, n)).join("")
  saved = download_to(small_files, [("a.png", poster_of(5_000)), ("index.html", page)])
  words = links_of_words(saved["index.html"])
  expect words.filter(((_, link)) => link != "a.png.html") == links_of_words(page)
  expect words.count(((word, _)) => word == "picture") == page.count("<img")
}

// ## A model of every way to name a picture

// Each URL, and what it becomes.
const picture_urls: List<(Text, Text)> = [
  ("/a.png", "a.png"),
  ("gone.png", "gone.png"),
  ("//a.example/b,c.png", "//a.example/b,c.png"),
  ("b.png", "b.png.html"),
  ("./b.png", "b.png.html"),
  ("www/b.png", "b.png.html"),
  ("c.png", "c.png.html"),
]

// Each width or density, and what comes between that and the next URL.
const descriptors: List<(Text, Text)> = [
  ("", ", "),
  ("", " ,"),
  (" 2x", ","),
  (" 2x", ", "),
  ("\n800w", " ,,\n"),
]

// Each has `%` for a `srcset`, and `@` for a `src`.
const picture_forms: List<Text> = [
  "<img srcset=% src=@>",
  "<INPUT src=@ type=Image>",
  "<picture><source srcset=% media=a><source srcset=b.png><img src=@><b></b></picture>",
  "<picture><source srcset=%><img src=@>",
  "<link imagesrcset=% rel=preload>",
]

data Shown { form: u8, src: u8, choices: [(u8, u8)?; 4], is_quoted: Bool, is_in_link: Bool }

fn Shown.html(self, src: Str, srcset: Str) -> Text {
  form = one_of(picture_forms, @form).replace("@", src).replace("%", srcset)
  if @is_in_link { "<a href=a.png>{form}</a>" } else { form }
}

fn Shown.original(self) -> Text {
  srcset = @choices
    .filter_map(it => it)
    .map(((url, n)) => {
      (descriptor, comma) = one_of(descriptors, n)
      one_of(picture_urls, url).0 + descriptor + comma
    })
    .join("")
  written: Text = if @is_quoted or srcset.is_empty() {
    "'{srcset.trim_end_chars(srcset_commas)}'"
  } else {
    srcset.replace(" ", "&#32;").replace("\n", "&#10;")
  }

  @html(one_of(picture_urls, @src).0, written)
}

// The same, as README.md says that it's written for the device.
fn Shown.expected(self) -> Text {
  choices = @choices
    .filter_map(it => it)
    .map(((url, n)) => (one_of(picture_urls, url).1, one_of(descriptors, n).0))
  kept = choices.filter(it => not it.0.ends_with(".html")).map(it => it.0 + it.1).join(", ")
  src = one_of(picture_urls, @src).1
  element = @html(src, "'{kept}'").replace("srcset=b.png", "srcset=''")
  if element.contains("<link") { return element }

  named = @html(src, choices.map(it => it.0).join(" ")).replace("srcset=b.png>", "b.png.html")
  element
    + ["b.png.html", "c.png.html"]
      .filter(url => named.contains(url))
      .sorted_by(url => named.find_bytes(url) else 0)
      .map(url => "<a href={url}>[This picture is in parts]</a>")
      .join("")
}

const srcset_commas = ascii_set(", \n")

// Returns each tag and text as a browser reads it, with each choice of a `srcset` spelled one way.
fn as_read(page: Str) -> List<Text> {
  html.tokens(page).map(token => match token {
    :start(tag) => "<{tag.name}"
      + tag.attributes
        .map(((name, value)) => {
          " {name}={if name.ends_with("srcset") { choices_in(value) } else { value }}"
        })
        .join("")
    :end(text) | :text(text) | :comment(text) => text
  })
}

// As the standard says, a URL ends at a space, and a choice at the comma that ends or follows that.
fn choices_in(srcset: Str) -> Text {
  var choices = List<Text>(), rest = srcset.trim_start_chars(srcset_commas)
  while not rest.is_empty() {
    url = rest.words().first() else panic("a URL is next")
    size = url.size + if url.ends_with(",") { 0 } else { rest[url.size..].find_or_end(',') }
    choices.push(rest[..size].trim_end_chars(srcset_commas).words().list().join(" "))
    rest = rest[size..].trim_start_chars(srcset_commas)
  }

  choices.join("|")
}

test "however pictures are named, a browser chooses among those that fit, and can reach the rest" (
  pictures: [Shown; 4],
) {
  add_link("www", ".")
  saved = download_to(small_files, [
    ("a.png", ""),
    ("b.png", poster_of(5_000)),
    ("c.png", poster_of(5_000)),
    ("i.html", pictures.map(it => it.original()).join("")),
  ])
  expect as_read(saved["i.html"]) == as_read(pictures.map(it => it.expected()).join(""))
}
