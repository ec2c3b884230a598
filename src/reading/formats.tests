import ../helpers { in_utf16, one_of }
import ../pages { Link }
import ../urls { Address }

// Returns each link as it's written, and the path that it leads to.
fn links_in(source: [u8]) -> List<Text> {
  page = parse("2004/index.html", copy source)
  page.slots.filter_map(slot => {
    path = (try slot.link()).address.path
    "{page.bytes[slot.span.start..slot.span.end].utf8_lossy()} -> {path}"
  })
}

fn links_of(page: Page) -> List<Link> {
  page.slots.filter_map(slot => slot.link().map(it => copy it))
}

// Returns where each slot leads, on a page that has nothing in its slots but links.
fn addresses_in(page: Page) -> List<Address> {
  expect links_of(page).size == page.slots.size
  links_of(page).map(link => link.address)
}

expect has_links("a/Index.HTM") and has_links("a.html") and not has_links("a.html/b.png")

expect links_in(`<A HREF=a.html title="b.html"><img alt='>' src='../R&amp;D.png'></a>`)
  == ["a.html -> 2004/a.html", "../R&amp;D.png -> R&D.png"]

expect links_in(`<body background=a><video poster=b src=c><object data=d><p data=e>`)
  == ["a -> 2004/a", "b -> 2004/b", "c -> 2004/c", "d -> 2004/d"]

expect links_in(`<img srcset="a,1.png 1x,b.png, c.png 2x">`)
  == ["a,1.png -> 2004/a,1.png", "b.png -> 2004/b.png", "c.png -> 2004/c.png"]

expect links_in(`<meta http-equiv=Refresh content="0; URL=a.html"><meta content="url=b">`)
  == ["a.html -> 2004/a.html"]

expect links_in(
  `<style>p { a: URL( "a).png" ); b: url(b) }</style><p style="a: url(&quot;c&quot;)">`
) == ["a).png -> 2004/a).png", "b -> 2004/b", "c -> 2004/c"]

test "a link is found however a browser lets it be written" {
  source = each(
    `<svg><title/></svg><a href="a(1).png">`,
    `<svg><a xlink:href="a(1).png">`,
    `<form action="a(1).png">`,
    `<meta http-equiv=refresh content="0; a(1).png">`,
    `<meta http-equiv=refresh content="0; URL = a(1).png">`,
    `<p style="a: url(&#39;a(1).png&#39;)">`,
    `<style>p { a: url(a\(1\).png) }</style>`,
    `<style>/* url( */ p { a: url("a(1).png") }</style>`,
    `<style>@import "a(1).png";</style>`,
  )
  expect addresses_in(parse("a.html", copy source.bytes)).map(it => it.path) == ["a(1).png"]
}

test "what only looks like a link isn't one" {
  source = each(
    `<!-- <a href=a> -->`,
    `<script>write("<a href=a>")</script>`,
    `<textarea><a href=a></textarea>`,
    `href="a" < a href=a>`,
    `<a href="">`,
    `<a href>`,
    `<a href="a`,
    `<a href="https://a.example/">`,
    `<base href="https://a.example/"><a href=a>`,
  )
  expect links_in(source).is_empty()
}

test "a base applies to every link, and is itself a link to the page" {
  expect links_in(`<a href=a><base href="/art/"><base href="/b/">`)
    == ["a -> art/a", "/art/ -> 2004/index.html"]
}

test "a page may be in Windows-1252 or UTF-16" {
  expect links_in(concat(["<a href=", [0xe9, 0x92], ">"])) == ["\u{fffd} -> 2004/é’"]

  expect links_in(in_utf16("<a href=é>", each(true, false))) == ["é -> 2004/é"]
}

test "a link is read in the encoding that its page declares" {
  expect links_in(concat(["<meta charset=windows-1251><a href=", [0xea, 0xee, 0xf2], ".png>"]))
    == ["\u{fffd}\u{fffd}\u{fffd}.png -> 2004/кот.png"]
}

// An encoding, a word, and its bytes in that encoding, from Python's codecs.
const encoded_words: List<(Text, Text, List<u8>)> = [
  ("utf-8", "猫", [0xe7, 0x8c, 0xab]),
  ("ISO-8859-1", "é’", [0xe9, 0x92]),
  ("iso-8859-2", "żółw", [0xbf, 0xf3, 0xb3, 0x77]),
  ("windows-1251", "кот", [0xea, 0xee, 0xf2]),
  ("koi8-r", "кот", [0xcb, 0xcf, 0xd4]),
  ("Shift_JIS", "猫表", [0x94, 0x4c, 0x95, 0x5c]),
  ("euc-jp", "猫の日", [0xc7, 0xad, 0xa4, 0xce, 0xc6, 0xfc]),
  ("gb2312", "漫画", [0xc2, 0xfe, 0xbb, 0xad]),
  ("big5", "貓", [0xbf, 0xdf]),
  ("euc-kr", "고", [0xb0, 0xed]),
]

test "in any encoding, however it's declared, a link has the same path and anchor" {
  (label, word, bytes) = encoded_words[each(0..encoded_words.size)]
  declaration = each(
    "<meta charset={label}>",
    "<META HTTP-EQUIV=Content-Type CONTENT='text/html; charset={label}'>",
  )
  start = concat(["<meta name=a content=b>{declaration}<title>", bytes, "</title>"])
  page =
    parse("a.html", concat([start, "<a id='", bytes, "' href='", bytes, "&eacute;#", bytes, "'>"]))
  expect addresses_in(page)
    == [Address { path: "{word}é", suffix: "#{word.percent_encode()}", fragment: word }]
  expect page.anchors.get(word) == start.size
}

test "a style sheet's URL is read in the encoding that it declares" {
  (label, word, bytes) = encoded_words[each(0..encoded_words.size)]
  style = parse("a.css", concat(["@charset \"{label}\"; a\{b:url(", bytes, ".png)}"]))
  expect addresses_in(style).map(it => it.path) == ["{word}.png"]
}

test "a style sheet in UTF-16 is adjusted, and stays in UTF-16" {
  is_big_endian = each(true, false)
  css = `/* 猫 🐈 */ @import "%"; a{b:url(%)} c{d:url(%`
  style = parse("a.css", in_utf16(css.replace("%", "é🐈.png"), is_big_endian))
  expect addresses_in(style).map(it => it.path) == ["é🐈.png", "é🐈.png", "é🐈.png"]

  var adjusted = List<u8>()
  style.write(edit adjusted, style.whole(), _ => "new")
  expect adjusted == in_utf16(css.replace("%", "new"), is_big_endian)
  expect adjusted.size == style.size_of(style.whole(), _ => "new")
}

test "any bytes can be read as a style sheet" (picks: List<u8>, tail: List<u8>) {
  css = picks.map(n => one_of(scraps, n)).join("")
  file = concat([each(copy css.bytes, in_utf16(css, true), in_utf16(css, false)), tail])
  style = parse("a.css", file)
  expect style.bytes == file and style.breaks.is_empty()
}

test "a page that's all UTF-8 is read as that, whatever it declares" {
  expect links_in("<meta charset=windows-1251><a href=кот>") == ["кот -> 2004/кот"]

  // These two bytes are also 猫 in EUC-JP, and nothing in the page says which was meant.
  expect links_in(concat(["<meta charset=euc-jp><a href=", [0xc7, 0xad], ">"])) == ["ǭ -> 2004/ǭ"]
}

const scraps: List<Text> = [
  "<a ",
  "<img ",
  "<picture>",
  "</picture>",
  "<source ",
  "<table><td>",
  "<base ",
  "<map name=a>",
  " usemap=#a",
  "<style>",
  "</style>",
  "</",
  "<!--",
  ">",
  " href=",
  " srcset=",
  " style=",
  "<meta a=refresh content=",
  "url(",
  "url=",
  "@import",
  "/*",
  "\\",
  "&#39;",
  "<svg>",
  "</a>",
  " src=",
  ")",
  "\"",
  "'",
  "&quot;",
  ",",
  " ",
  "é",
  "#",
  "%",
]

test "however broken a page is, its slots are in order, and overlap no slot or break" (
  picks: List<u8>,
) {
  page = parse("a.html", picks.map(n => one_of(scraps, n)).join("").into_bytes())
  var at = 0
  for slot in page.slots {
    expect at <= slot.span.start <= slot.span.end <= page.bytes.size
    expect not page.breaks.any(cut => slot.span.start < cut < slot.span.end)
    at = slot.span.end
  }
}

// ## Pages whose links are known

// Each is an attribute or an element, with `%` for its text, and that text, with `%` for its URL.
const plain_forms: List<(Text, Text)> = [
  (`<a href="%"></a>`, `%`),
  (`<svg><image xlink:href="%"/></svg>`, `%`),
  (`<form action="%"></form>`, `%`),
  (`<button formaction="%"></button>`, `%`),
  (`<source srcset="%">`, `% 2x`),
  (`<meta http-equiv=refresh content="%">`, `0;url=%`),
  (`<meta http-equiv=refresh content="%">`, ` 1.5 , URL = '%'`),
  (`<meta http-equiv=refresh content="%">`, `9 %`),
  (`<meta http-equiv=refresh content="%">`, `0; "%"`),
]

const css_holders: List<Text> = [`<p style="%">`, `<style>%</style>`, `<svg><style>%</style></svg>`]

const css_forms: List<Text> = [
  `a: url(%)`,
  `a: URL( '%' )`,
  "a: url(\t% \r\n)",
  `/* url( ' */ a: url("%")`,
  `a: "url(\""; b: url(%); c: "d"`,
  `@import '%' print; a: "b"`,
  `a: image-set("%" 2x); b: "c"`,
]

// What may come before a link without hiding it.
const distractions: List<Text> = [
  "",
  `<svg><title/><style/><script/></svg>`,
  `<a href="//a.example"><svg><title/></svg></a>`,
  `<title/><a href=b></title>`,
  `<meta http-equiv=refresh content=5>`,
  `<style>/* url(b) </style>`,
  `<style>a: url(#b); c: url( "\23 d" )</style><g style="a: url('&#35;b')">`,
]

const targets: List<Text> = ["2004.png", "url.png", "a (1).png", "it's é?.png", "R&amp;D.png"]

data Planted { distraction: u8, form: u8, holder: u8?, target: u8, escapes_more: Bool }

fn escaped(text: Str, escape: fn(Char) -> Text) -> Text {
  text.char_list()
    .map(c => if c is 'a'..='z' | 'A'..='Z' | '0'..='9' { "{c}" } else { escape(c) })
    .join("")
}

fn Planted.url(self) -> Text {
  target = one_of(targets, @target)
  if @holder is none { return target.percent_encode() }
  escaped(target.replace("?", "%3F"), c => if @escapes_more {
    "\\{Int(c).hex(1)} "
  } else {
    "\\{c}"
  })
}

fn Planted.html(self, url: Str) -> Text {
  (holder, form) = if @holder is some(n) {
    (one_of(css_holders, n), one_of(css_forms, @form))
  } else {
    one_of(plain_forms, @form)
  }

  text = form.replace("%", url)
  written = if holder.starts_with("<style") {
    text
  } else if @escapes_more {
    escaped(text, c => "&#{Int(c)};")
  } else {
    text.replace("&", "&amp;").replace("\"", "&quot;")
  }

  one_of(distractions, @distraction) + holder.replace("%", written)
}

test "each link that's planted in a page is found, and replacing it disturbs nothing else" (
  links: List<Planted>,
) {
  page = parse("a.html", links.map(link => link.html(link.url())).join("").into_bytes())
  expect links_of(page).map(link => link.address.path)
    == links.map(link => one_of(targets, link.target))

  var adjusted = List<u8>()
  page.write(edit adjusted, page.whole(), slot => slot.link().map(_ => "new"))
  expect adjusted.utf8_lossy() == links.map(link => link.html("new")).join("")
}

test "wherever a link is planted, it has the same fragment once it's adjusted" (
  links: List<Planted>,
) {
  page = parse("a.html", links.map(link => link.html("a#b&amp;c")).join("").into_bytes())
  var adjusted = List<u8>()
  page.write(edit adjusted, page.whole(), slot => slot.link().map(it => "new{it.address.suffix}"))

  found = links_of(parse("a.html", adjusted))
  expect found.size == links.size and found.all(link => link.address.fragment == "b&amp;c")
}

// ## Links that load

fn loaded_by(path: Str, source: [u8]) -> List<Text> {
  links_of(parse(path, copy source)).filter(link => link.loads).map(link => link.address.path)
}

test "a page loads its pictures, scripts, frames, styles and icons" {
  source = each(
    `<img src=a>`,
    `<script SRC=a></script>`,
    `<iframe src=a#b></iframe>`,
    `<source srcset="a 2x">`,
    `<video poster=a>`,
    `<td background=a>`,
    `<object data=a>`,
    `<svg><image href=a></svg>`,
    `<svg><image xlink:href=a></svg>`,
    `<svg><a href=b><use href=a#c /></a></svg>`,
    `<svg><use xlink:href=a#c /></svg>`,
    `<a href=b style="c: url(a)">`,
    `<style>@import "a";</style>`,
    `<link rel=stylesheet href=a>`,
    `<link href=a REL="Alternate StyleSheet">`,
    "<link rel='shortcut\nicon' href=a>",
    `<link rel="shortcut&#32;icon" href=a>`,
    `<base href=b><img src=a>`,
  )
  expect loaded_by("a.html", source) == ["a"]
}

test "a page's other links load nothing" {
  source = each(
    `<a href=a>`,
    `<a rel=icon href=a>`,
    `<area href=a>`,
    `<svg><a xlink:href=a></svg>`,
    `<form action=a><button formaction=a>`,
    `<meta http-equiv=refresh content="0; url=a">`,
    `<link href=a>`,
    `<link rel=next href=a title=stylesheet>`,
    `<link rel="apple-touch-icon stylesheets" href=a>`,
    `<link rel=next rel=icon href=a>`,
  )
  expect not links_in(source).is_empty() and loaded_by("a.html", source).is_empty()
}

test "a style sheet loads each of its URLs" {
  css = `@import "a"; p { b: url(c); d: image-set("e" 2x) }`
  expect loaded_by("a.css", each(copy css.bytes, in_utf16(css, true))) == ["a", "c", "e"]
}

// ## Anchors

const anchor_names: List<Text> = ["", "a", "A", "a b", "é", "50%25"]

data Anchor { name: u8, is_id: Bool }

test "a fragment leads to the first element with that id, or else the first link with that name" (
  anchors: List<Anchor>,
) {
  var source = "", ids = Map<Text, Size>(), names = Map<Text, Size>()
  for anchor in anchors {
    name = one_of(anchor_names, anchor.name)
    edit first_places = if anchor.is_id { ids } else { names }
    _ = first_places.get_or_insert(name, source.size)
    source.add("<a {if anchor.is_id { "id" } else { "name" }}='{name}'></a>")
  }

  page = parse("a.html", source.into_bytes())
  for name in anchor_names {
    expected = if name.is_empty() { none } else { ids.get(name) else names.get(name) }
    for written in [copy name, name.percent_encode()] {
      fragment = urls.resolve("a.html", "#{written}")?.fragment else panic("it has a fragment")
      expect page.anchors.get(fragment) == expected
    }
  }
}

// ## The head

const head_scraps: List<Text> = [
  "<!doctype html>",
  "<html>",
  "<head>",
  "\n",
  "<!-- <body> -->",
  "<meta charset=utf-8>",
  "<title>All <b></title>",
  "<link href=a.css>",
  "<base href=/>",
  "<style>a</style>",
  "<script>a</script>",
]

const body_scraps: List<Text> = ["<p>", "word", "<style></style>", "</head>", "<body>"]

test "the head is what comes before the page's content, however its end is marked" (
  has_byte_order_mark: Bool,
  head_picks: List<u8>,
  body_picks: List<u8>,
) {
  mark = each("", "</head>", "<body id=a>", "</head>\n<body id=a>")
  head = "\u{feff}".repeat(if has_byte_order_mark { 1 } else { 0 })
    + head_picks.map(n => one_of(head_scraps, n)).join("")
    + mark
  body = each("<p>", "word") + body_picks.map(n => one_of(body_scraps, n)).join("")

  // A late <body> is the page's own if it has no other, as when a host puts a banner before it.
  if not mark.contains("<body") and (body.contains("<body>") or body.contains("</head>")) { return }
  expect parse("a.html", concat([head, body])).body_start == head.size
}

// ## What's left open

test "each element that isn't plainly ended gets an end tag" {
  (source, end_tags) = each(
    ("<html><body><DIV hidden><br><b>a</b><img>", "</DIV>"),
    ("<ul><li>a<p>b<li>c", "</li></ul>"),
    ("<table><tr><td>a<td>b<tr><td>c", "</td></tr></table>"),
    ("<script><div></script><!-- <div> --><div/>", "</div>"),
    ("<svg/><svg><path/></svg>", ""),
    ("<svg><foreignObject><div/></foreignObject></svg>", "</div></foreignObject></svg>"),
    ("<span><div></span>", "</div></span>"),
  )
  page = parse("a.html", copy source.bytes)
  expect page.end_tags(page.whole()).utf8_lossy() == end_tags
}

// ## Where a page may be cut

const uncuttable: List<Text> = ["svg", "object", "template", "video", "a href=b", "noscript"]

test "however elements are nested, a page may be cut between them, and never inside one" (
  steps: List<u8?>,
) {
  var source = "", open = List<Text>(), allowed = List<Size>()
  for step in steps {
    if step is some(n) {
      tag = one_of(uncuttable, n)
      name = tag.cut(' ').0

      // HTML doesn't let these hold their own kind.
      if name is "a" | "noscript" and open.has(name) { continue }
      if open.is_empty() and not source.is_empty() { allowed.push(source.size) }
      source.add("<{tag}>text")
      open.push(name)
    } else if open.pop() is some(name) {
      source.add("text</{name}>")
    }

    if not open.is_empty() { source.add("<g></g>") }
  }

  expect parse("a.html", source.into_bytes()).breaks == allowed
}
