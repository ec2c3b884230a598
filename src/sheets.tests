import html
import ./browser
import ./helpers { one_of }
import ./reading/formats

fn long_url(slot: Slot) -> Text? { slot.link().map(link => "renamed/{link.address.path}") }

fn sheets_of(source: Str) -> Sheets? {
  cut(Frozen.of(formats.parse("a.html", copy source.bytes)), 4_096, long_url)
}

fn texts_of(source: Str) -> List<Text> {
  sheets = sheets_of(source) else panic("the page wasn't cut")
  List.filled_by(sheets.count(), i => {
    bytes = sheets.render(i + 1, long_url, () => "%20".repeat(device.max_name_size))
    expect bytes.size <= 4_096
    bytes.into_text() else panic("a character was cut in two")
  })
}

// Joins the sheets again, without what was added to them.
fn joined(texts: [Text], end_tag: Str, opening: Str) -> Text {
  added = onward_link("%20".repeat(device.max_name_size)) + opening
  texts.join("").replace(end_tag + added, "").replace(added, "")
}

test "a page is cut only if it's too large once its links are adjusted" {
  filler = "a ".repeat(2_039)
  expect texts_of("{filler}<a href=b>").map(text => text.size) == [4_096]
  expect texts_of("{filler}<a href=bc>").size == 2
}

test "each sheet has the page's head and whole links, and nothing is lost" {
  head = "<html><head><link href=a.css></head><body>"
  source = head
    + List.filled_by(300, day => "<li id=d{day}><a href={day}.png><b>Day</b> {day}</a>\n").join("")
  texts = texts_of(source)
  new_head = head.replace("href=", "href=renamed/")
  expect joined(texts, "</li>", new_head) == source.replace("href=", "href=renamed/")
  for text in texts {
    expect text.starts_with("{new_head}<li ") and text.count("<a ") == text.count("</a>")
  }

  sheets = sheets_of(source) else panic("the page wasn't cut")
  for day in 0..300 {
    number = sheets.number_with("d{day}") else panic("an anchor is missing")
    expect texts[number - 1].contains("<li id=d{day}>")
  }
}

test "each sheet has the page's head, even if that's unmarked or another page was pasted in" {
  (head, middle) = each(
    ("<meta charset=koi8-r><title>All</title>", ""),
    ("<head><meta charset=koi8-r></head><body>", "<html><head></head><body>An ad</body></html>"),
  )
  words = "<p>word".repeat(500)
  for text in texts_of(head + words + middle + words) { expect text.starts_with(head) }
}

test "long text is cut between words, and keeps its encoding without a head" {
  source = "<p>" + "café ".repeat(3_000)
  texts = texts_of(source)
  expect texts[1].starts_with("\u{feff} café")
  expect joined(texts, "</p>", byte_order_mark) == source
}

test "a page can't be cut inside a script, a tag, a link or a menu" {
  long = "<b>a b</b>".repeat(500)
  source = each(
    "<script>{long}</script>",
    "<img alt='{long}'>",
    "<a href=a>{long}</a>",
    "<select>{long}</select>",
    "<plaintext>{long}",
    "<map name=m>{long}</map>",
  )
  expect sheets_of(source) is none
}

test "a page isn't cut inside a drawing that has another in it" {
  drawing = "<svg><svg></svg>{"<path/>".repeat(200)}</svg>"
  for text in texts_of("<p>word".repeat(400) + drawing + "<p>word".repeat(200)) {
    expect text.count("<svg>") == text.count("</svg>")
  }
}

test "an anchor or a link that's never closed doesn't stop a page from being cut" {
  expect texts_of("<a name=top>" + "<p>word".repeat(1_000)).size == 3
  expect texts_of("<a href=a>word".repeat(300)).size == 3
  expect texts_of("<map name=m><a href=a></map>" + "<p>word".repeat(1_000)).size == 3
}

// An end tag, or else a start tag or some text, which may be repeated.
data Scrap { element: u8, kind: u8, repeats: u8? }

fn Scrap.html(self) -> Text {
  name = one_of(browser.elements, @element)
  once: Text = match @kind % 8 {
    0 | 1 => "<{name}>"
    2 => "<{name.upper_ascii()} hidden>word"
    3 => "<{name}/>"
    4 | 5 | 6 => return "</{name}>"
    else => "<br>word "
  }

  once.repeat(if @repeats is some(count) and count % 4 == 0 { Int(count) } else { 1 })
}

test "however a page's tags are nested, it's cut, and each link onward is outside them all" (
  before_body: [Scrap?; 2],
  scraps: [Scrap; 24],
) {
  head =
    before_body.filter_map(it => it.map(scrap => Scrap { ..scrap, repeats: none }.html())).join("")
  body = scraps.chunks(4)
    .map(some_scraps => some_scraps.map(it => it.html()).join("") + "word ".repeat(250))
  texts = texts_of("{head}<body>{body.join("")}")
  for text in texts[..texts.size - 1] { expect browser.around_onward_link(text) == ["p"] }
}

test "a page is cut however deeply it's nested" {
  texts =
    texts_of(each("<div>", "<b>", "<table><tr><td>").repeat(each(200, 600)) + "word ".repeat(900))
  for text in texts[..texts.size - 1] { expect browser.around_onward_link(text) == ["p"] }
}

test "a picture stays on one sheet with its map of links, wherever the page is cut" {
  picture = "<img src=a usemap=#nav>"
  map = "<map name=nav><area href=b><area href=c></map>"
  pair = each("{picture}<p>text</p>{map}", "{map}<p>text</p>{picture}")
  for count in 440..480 {
    for text in texts_of("<p>word".repeat(count) + pair + "<p>word".repeat(200)) {
      if text.contains("usemap") { expect text.count("<area ") == 2 }
    }
  }
}

// ## Tables

// Each has `%` for its own number.
const table_forms: List<Text> = [
  "<table hidden>",
  "<TABLE><tr id=r%><td id=c%>",
  "<tr id=r%>",
  "<td id=c%>",
  "<TH id=c%>word",
  "<tr id=r%><td id=c%>word</td></tr>\n",
  "<thead>",
  "<tbody hidden>",
  "<tfoot>",
  "<caption>",
  "</td>",
  "</th>",
  "</tr>",
  "</thead>",
  "</tbody>",
  "</caption>",
  "</table>",
  "</td></tr></table>",
  "<div hidden>",
  "</div>",
  "<b>",
  "<p>",
]

data TableScrap { form: u8, repeats: u8?, words: u8? }

fn TableScrap.html(self, number: Int) -> Text {
  form = one_of(table_forms, @form)
  count = if not form.starts_with("</") and @repeats is some(n) and n % 4 == 0 { Int(n) } else { 1 }
  List.filled_by(count, i => form.replace("%", "{number}_{i}")).join("")
    + if @words is some(n) { "<br>" + "word ".repeat(Int(n)) } else { "" }
}

test "however tables are nested or left open, each row and cell is in one on its sheet" (
  in_head: u8?,
  scraps: [TableScrap; 40],
) {
  head = in_head.map(n => one_of(table_forms, n).replace(" id=", " class=")) else ""
  body = List.filled_by(scraps.size, i => scraps[i].html(i)).join("")
  source = "{head}<body>{body}"
  texts = texts_of(source)

  expected = Set.of(browser.ids_in_tables(source))
  found = texts.flat_map(text => browser.ids_in_tables(text))
  expect found.filter(id => expected.has(id)) == expected.keys()
  for text in texts[..texts.size - 1] { expect browser.around_onward_link(text) == ["p"] }
  expect texts.sum(text => text.trim_prefix(head).count("hidden")) == body.count("hidden")
}

test "a sheet only opens again the tables that it has a row or a cell of" {
  words = "word ".repeat(900)
  texts = texts_of(
    "<body><table><tr><td><table id=a><thead><tr><th>{words}<th>{words}{words}</table><td>"
  )
  expect texts.map(text => copy text.cut(' ').0) == [
    "<body><table><tr><td><table",
    "<body><table><thead><tr><th>",
    "<body>",
    "<body>",
    "<body><table><tr><td><table><thead><tr><th>",
  ]
}

test "a table's tags in a template don't end the one around it" {
  cell = each(
    "<template></table></template>",
    "<object><template><a href=a></table></a><template></template></table></template></object>",
  )
  texts = texts_of("<table>" + "<tr id=a><td>{cell}".repeat(300))
  expect texts.all(text => text.trim_prefix(byte_order_mark).starts_with("<table><tr id=a>"))
}

// ## Anchors

// Each has `%` for its own number.
const anchor_forms: List<Text> = [
  "<a name=%></a>",
  "<div id=%>",
  "<h2><span id=%></span></h2>",
  "<hr id=%>",
  "<A NAME=%>\n",
]

const shown_forms: List<Text> = [
  "<img alt=%>",
  "<b>%</b>",
  "<p>&nbsp;%",
  "<picture><source srcset=a><source srcset=b><img alt=%></picture>",
  "<input alt=% type=IMAGE>",
  "<svg class=%><path/></svg>",
  "<textarea>%</textarea>",
]

const blank_forms: List<Text> = [
  "<br>",
  "    \n",
  "&nbsp; ",
  "<p>\u{a0}&#32;</p>",
  "<!-- a --><i></i>",
  "<script>a</script>",
  "<style>a</style>",
  "<template><img>a</template>",
  "<input type=hidden>",
  "</div><div>",
]

type StripPart = anchor | anchors | shown | blank | text

data StripScrap { part: StripPart, form: u8, size: u8 }

// Returns what's written, a piece at a time. An anchor or what's shown has its name with it.
fn StripScrap.pieces(self, number: Int) -> List<(Text, Text?)> {
  (forms, letter, count) = match @part {
    :anchor => (anchor_forms, "A", 1)
    :anchors => (anchor_forms, "A", Int(@size))
    :shown => (shown_forms, "S", 1)
    :text => (shown_forms, "S", Int(@size) / 2)
    :blank => return [(one_of(blank_forms, @form).repeat(Int(@size)), none)]
  }

  List.filled_by(count, i => {
    name = "{letter}{number}_{i}_"
    (one_of(forms, @form).replace("%", name), some(name))
  })
}

// A sheet's room, less the 16 start tags before an anchor and the 256 bytes of text after what it
// marks, where there may be no place to cut.
const sure_to_fit = 2_600

test "on any page, an anchor is on the sheet with what it marks, unless that's too far from it" (
  scraps: [StripScrap; 16],
) {
  pieces = List.filled_by(scraps.size, i => scraps[i].pieces(i)).flat_map(it => it)
  source = "<title>A</title><body>" + pieces.map(it => it.0).join("")
  sheets = sheets_of(source) else panic("the page wasn't cut")
  texts = texts_of(source)

  var marked: Text? = none, distance = 0
  for (written, name) in reverse pieces {
    if name?.starts_with("S") == true {
      marked = name
      distance = 0
    }

    distance += written.size + "</div>".size * written.count("<div")
    if name is some(anchor) and anchor.starts_with("A") and marked is some(shown) {
      number = sheets.number_with(anchor) else panic("an anchor is missing")
      if distance <= sure_to_fit { expect texts[number - 1].contains(shown) }
    }
  }
}

test "anchors stay with a picture that only fits because the last sheet needs no end tags" {
  texts = texts_of(List.filled_by(400, n => "<div id=s{n}>").join("") + "<img>")
  expect texts[texts.size - 1].contains("<div id=s150>")
}

test "a picture's sources stay with its image" {
  picture = "<picture><source srcset=a><source srcset=b><img></picture>\n"
  for text in texts_of(picture.repeat(400)) {
    expect text.count("<source") == 2 * text.count("<img")
  }
}

// No cut keeps each `id` with the next picture, since a link is never cut.
test "if every cut would part some anchor, the sheets are full and a strip keeps its own" {
  texts = texts_of(
    List.filled_by(900, n => "<a name=s{n}></a><a href=a><img><i id=i{n}></i></a>").join("")
  )
  expect texts[..texts.size - 1].all(text => text.size > 3_900)
  expect texts.all(text => text.count("<a name") == text.count("<img"))
}

// ## Image maps

// Returns the links of each picture that has a map, by the picture's number. As in a browser, a
// picture uses the first map on its page that has that name or id.
fn links_of_pictures(page: Str) -> List<(Text, List<Text>)> {
  var maps = Map<Text, List<Text>>(), pictures = List<(Text, Text)>(), open: Text? = none
  for token in html.tokens(page) {
    match token {
      :start(tag) if tag.name == "map" => {
        name = tag.get("name") else tag.get("id") else panic("a map has a name")
        open = if maps.has(name) { none } else { name }
        _ = maps.get_or_insert(name, [])
      }
      :start(tag) if tag.name == "area" and open is some(name) =>
        maps[name].push(tag.get("href") else panic("an area has a link"))
      :start(tag) if tag.get("usemap") is some(name) =>
        pictures.push((tag.get("alt") else panic("a picture has a number"), name[1..]))
      else => {}
    }
  }

  pictures.map(((number, name)) => (number, maps.get(name) else []))
}

type MapPart = picture | linked_picture | map | map_by_id | unclosed_map | map_with_picture | text

data MapScrap { part: MapPart, name: u8, size: u8 }

// Any one picture fits a sheet with its map, but not with all of them.
fn MapScrap.html(self, number: Int) -> Text {
  name = "m{@name % 4}"
  picture = "<img alt={number} usemap=#{name}>"
  areas = List.filled_by(Int(@size) % 45, n => "<area href={number}-{n}>").join("")
  match @part {
    :picture => picture
    :linked_picture => "<a href=a>{picture}</a>"
    :map => "<map name={name}>{areas}</map>"
    :map_by_id => "<MAP id={name}>\n{areas}\n</MAP>"
    :unclosed_map => "<div><map name={name}>{areas}</div>"
    :map_with_picture => "<map name={name}>{picture}{areas}</map>".replace("usemap=#m", "usemap=#n")
      + "<map name=n{@name % 4}><area href={number}></map>"
    :text => "<p>word".repeat(3 * Int(@size))
  }
}

test "wherever pictures and their maps are, the page is cut, and each picture keeps its links" (
  in_head: MapScrap?,
  scraps: [MapScrap; 12],
) {
  head = in_head.map(scrap => MapScrap { ..scrap, size: scrap.size % 8 }.html(0)) else ""
  source = "{head}<body>" + List.filled_by(scraps.size, i => scraps[i].html(i + 1)).join("")
  expected = links_of_pictures(source.replace("href=", "href=renamed/"))
  found = texts_of(source).flat_map(text => links_of_pictures(text))
  expect Set.of(found) == Set.of(expected)
}

test "a sheet has a map just once, and only if the map is its own or it has a picture that uses it" {
  (picture, map) = ("<img usemap=#m>", "<map name=m>{"<area href=a>".repeat(each(1, 140))}</map>")
  words = "<p>word".repeat(each(0, 600))
  source =
    each([map, picture, picture], [picture, map, picture], [picture, picture, map]).join(words)
  texts = texts_of(source + "<p>word".repeat(600))
  expect texts.all(text => text.count("<map") <= 1)
  expect texts.all(text => text.contains("<map") or not text.contains("usemap"))
  expect texts.count(text => text.contains("<map") and not text.contains("usemap")) <= 1
}

test "a picture and its map only stop a page from being cut if they can't share a sheet" {
  map = "<map name=m>{"<area href=a>".repeat(100)}</map>"
  words = "<p>word".repeat(600)
  long = "a".repeat(2_000)
  expect sheets_of("{map}{words}<img usemap=#m><!-- {long} -->") is not none
  expect sheets_of("{map}{words}<img usemap=#m alt={long}>") is none
}
