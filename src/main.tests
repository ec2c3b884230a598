// These tests run the real main on a simulated network, disk and clock.
import codec
import file_details
import sha256
import tasks
import server/scenarios {
  checkpoint, main_host, power_loss, remove_file, run_command, set_disk_fault, start, wait,
  write_bytes, write_file,
}
import ./helpers

with scenarios

// The collection is the folder `comic`.
fn with_files(files: [(Str, Str)], scenario: fn()) {
  scenarios.run(
    main,
    settings: ["--listen", "127.0.0.1:8090", "--collection", "comic", "--data", "data"],
    files: files.map(x => (x.0, x.1.bytes)),
    scenario,
  )
}

fn with_server(scenario: fn()) {
  with_files([("comic/2004/Who?.png", "first"), ("comic/2004/who?.png", "second")], scenario)
}

// Sends a request on the named connection, which stays open. Returns the reply, which is empty if
// there wasn't one.
fn send(connection: Str, request: Str) -> Text {
  write_bytes(connection, "{request}\n", 10s).bytes().utf8_lossy().trim_suffix("\n")
}

fn register(limits: Str) -> Text {
  send("signup", "NEW {limits}").strip_prefix("OK ") else panic("the reader was refused")
}

// Returns the bytes of the piece that a request gets, or none if it gets no piece.
fn fetch(connection: Str, request: Str) -> List<u8>? {
  reply = write_bytes(connection, "{request}\n", 10s).bytes()
  (header, body) = reply.cut('\n')
  if not header.starts_with("PIECE ") { return none }
  bytes = try body
  expect header == "PIECE {bytes.size} {hash_of(bytes)}".bytes
  copy bytes
}

fn hash_of(bytes: [u8]) -> Text { codec.hex(sha256.sha256(bytes)) }

// Opens a reader's download, and returns its listing, or none if the server refused or stopped.
fn listing_for(connection: Str, token: Str) -> Text? {
  summary = send(connection, "OPEN {token}")
  ["OK", size, hash] = summary.words().list() else return none
  read_listing(connection, size, hash)
}

fn read_listing(connection: Str, size: Str, hash: Str) -> Text? {
  var listing = List<u8>()
  while "{listing.size}" != size { listing.append(try fetch(connection, "LIST {listing.size}")) }

  expect hash_of(listing) == hash
  listing.into_text()
}

fn line_for(path: Str, contents: [u8]) -> Text { "file {contents.size} {hash_of(contents)} {path}" }

const windows_limits = "ignore-case forbid=<>:|?*"

test "each reader gets a token of its own" {
  with_server(() => {
    first = register("ignore-case")
    expect first.size == 32
    expect register("ignore-case") != first
    expect send("a", "NEW max-name=3") == "ERR bad"
  })
}

test "a reader that can't be saved gets no token" {
  with_server(() => {
    set_disk_fault(:full)
    expect send("a", "NEW") == "ERR down"
  })
}

test "one address can add a hundred readers an hour" {
  with_server(() => {
    for _ in 0..100 { _ = register("") }
    expect send("a", "NEW") == "ERR busy"
    wait(2h, jumps: 2)
    expect send("b", "NEW").starts_with("OK ")
  })
}

test "a line that isn't a command closes the connection, and the lines after it aren't run" {
  with_server(() => {
    reply = write_bytes("stranger", "{each("HELLO", "NEW ".repeat(3000))}\nNEW\n", 1s)
    expect reply.bytes() == "ERR unknown\n"
    expect reply.is_closed()
  })
}

// ## Names

test "each reader's listing suits their own device" {
  with_server(() => {
    expect listing_for("a", register(windows_limits))
      == "folder 2004\n{line_for("2004/Who_.png", "first")}\n{line_for("2004/who__2.png", "second")}\n"
    expect listing_for("b", register(""))
      == "folder 2004\n{line_for("2004/Who?.png", "first")}\n{line_for("2004/who?.png", "second")}\n"
  })
}

test "a listing takes a token that the server gave" {
  with_server(() => {
    expect send("a", "LIST 0") == "ERR not_open"
    expect listing_for("a", register("")) is not none
    expect send("a", "LIST 9999") == "ERR bad"
    expect send("a", "OPEN {"0".repeat(32)}") == "ERR missing"
    expect send("a", "LIST 0") == "ERR not_open"
  })
}

test "new files and a power failure don't disturb the names that a reader has" {
  with_server(() => {
    token = register(windows_limits)
    before = listing_for("before", token) else panic("no listing")
    power_loss()
    write_file("comic/2004/WHO_.png", "third")
    start([])
    after = listing_for("after", token) else panic("no listing")
    expect Set.of(after.lines())
      == Set.of(before.lines() + [line_for("2004/WHO__3.png", "third")[..]])
  })
}

test "names that take several changes to save are all read back" {
  with_server(() => {
    for n in 0..2_100 { write_file("comic/strips/{n}?.png", "") }
    token = register(windows_limits)
    before = listing_for("before", token) else panic("no listing")
    power_loss()

    // These would keep their own names, if the substitutes had been forgotten.
    for n in [0, 999] { write_file("comic/strips/{n}_.png", "new") }
    start([])
    after = listing_for("after", token) else panic("no listing")
    expect Set.of(after.lines().map(line => copy line)) == Set.of(
      before.lines().map(line => copy line)
        + [line_for("strips/0__2.png", "new"), line_for("strips/999__2.png", "new")]
    )
  })
}

test "a removed file's name isn't given to another, and is its own again if it returns" {
  with_server(() => {
    token = register(windows_limits)
    _ = listing_for("a", token)
    remove_file("comic/2004/Who?.png")
    write_file("comic/2004/Who_.png", "third")
    without = listing_for("a", token) else panic("no listing")
    expect without.contains(line_for("2004/Who__3.png", "third"))
      and not without.contains("Who_.png")

    write_file("comic/2004/Who?.png", "back")
    expect listing_for("a", token)?.contains(line_for("2004/Who_.png", "back")) == true
  })
}

test "names that can't be saved aren't sent" {
  with_server(() => {
    token = register(windows_limits)
    set_disk_fault(:full)
    expect send("a", "OPEN {token}") == "ERR down"
    expect send("a", "LIST 0") == "ERR not_open"
  })
}

// This runs many times, with a crash, a power loss or a disk fault at each step in turn.
test "whatever fails, a name that was sent is kept" {
  with_server(() => {
    token = register(windows_limits)
    sent = simulate(() => listing_for("before", token)) else ""
    write_file("comic/2004/WHO_.png", "third")
    later = listing_for("after", token) else panic("no listing")
    for line in sent.lines() { expect later.lines().has(line) }
  })
}

test "connections that open one reader's download while a file arrives agree on its names" {
  with_server(() => {
    token = register(windows_limits)
    listings = simulate(only: [], () => tasks.map_index(3, i => {
      write_file("comic/2004/WHO{"*<>"[i..i + 1]}.png", "new {i}")
      listing_for("client-{i}", token) else panic("no listing")
    }))

    later = listing_for("later", token) else panic("no listing")
    for listing in listings {
      for line in listing.lines() { expect later.lines().has(line) }
    }
  })
}

test "nothing that Bo is sent depends on whether Ann has a mapping" {
  has_ann = each(false, true)
  with_server(() => {
    anns_token: Text = if has_ann { register(windows_limits) } else { "a".repeat(32) }
    expect (listing_for("ann", anns_token) is not none) == has_ann

    // Ann's mapping keeps the name `Who_.png` for the file that's removed.
    remove_file("comic/2004/Who?.png")
    write_file("comic/2004/Who_.png", "third")
    for guess in ["", anns_token[..31], "{anns_token}0", " {anns_token}", hash_of(anns_token)] {
      expect send("bo", "OPEN {guess}") == "ERR missing"
      expect send("bo", "LIST 0") == "ERR not_open"
      expect send("bo", read_request("second", 0, "2004/who__2.png")) == "ERR not_open"
    }

    expect listing_for("bo", register(windows_limits))
      == "folder 2004\n{line_for("2004/Who_.png", "third")}\n{line_for("2004/who__2.png", "second")}\n"
    expect send("bo", read_request("third", 0, "2004/Who__3.png")) == "ERR missing"
  })
}

test "the server won't deliver its own data" {
  scenarios.run(main, autostart: false, files: [("comic/a.png", "strip")], () => {
    expect run_command("--listen 127.0.0.1:8090 --collection comic --data comic/data").exit_code
      == 2
  })
}

// ## Private files and symbolic links

fn add_link_on_server(source: Str, target: Str) {
  main_host().run_function(() => helpers.add_link(source, target))
}

test "private files aren't listed or read, even by a reader who has a name for one" {
  with_server(() => {
    write_file("comic/pw", "secret")
    token = register("")
    expect listing_for("a", token)?.contains(line_for("pw", "secret")) == true

    for path in ["pw", "2004/Who?.png", "2004/who?.png"] { remove_file("comic/{path}") }
    for path in [".htpasswd", ".env.local", ".git/config", "2006/.htaccess"] {
      write_file("comic/{path}", "secret")
    }

    for path in ["...and then.png", ".thumbs/a.png"] { write_file("comic/{path}", "strip") }
    add_link_on_server("pw", ".htpasswd")
    add_link_on_server("cfg", ".git/config")
    add_link_on_server("repo", ".git")
    expect send("a", read_request("secret", 0, "pw")) == "ERR changed"

    since = checkpoint()
    for reader in [token, register("")] {
      expect listing_for("a", reader)?.lines().map(line => copy line) == [
        "folder .thumbs",
        "folder 2004",
        "folder 2006",
        line_for("...and then.png", "strip"),
        line_for(".thumbs/a.png", "strip"),
      ]
      for path in [".htpasswd", "pw", "cfg", ".git/config", "repo/config"] {
        expect send("a", read_request("secret", 0, path)) == "ERR missing"
      }
    }

    for name in [".htpasswd", ".env.local", ".git", ".htaccess", "pw", "cfg", "repo"] {
      expect since.log_lines().count(line => line.contains("/{name} (private)")) == 1
    }
  })
}

test "a symbolic link that's left out is logged under its own name, wherever it leads" {
  with_server(() => {
    write_file("secret", "private")
    since = checkpoint()
    target = each("/", "/here", "/here/secret", "/nowhere/a", "/here//comic/gone", "..")
    add_link_on_server("away", target)
    add_link_on_server("2004/onward", "../away")
    expect listing_for("a", register(""))?.lines().size == 3

    logged = since.log_lines().filter(line => line.contains("left out"))
    expect logged.size == 2
    for name in ["comic/away", "comic/2004/onward"] {
      expect logged.any(line => line.contains(name))
    }
  })
}

fn paths_for(token: Str) -> List<Text> {
  paths_in(listing_for("a", token) else panic("no listing"))
}

// Returns the paths in a listing, with a slash after each folder's.
fn paths_in(listing: Str) -> List<Text> {
  listing.lines().map(line => match line.words().list() {
    ["folder", path] => "{path}/"
    ["file", _, _, path] => copy path
    else => panic("a name has a space")
  })
}

fn is_delivered(path: Str, contents: Str) -> Bool {
  fetch("a", read_request(contents, 0, path))?.utf8_lossy() == contents
}

test "a link that dies when its folder becomes a file is left out, and the server goes on" {
  (root, spelling) = each(("www", "/here/www"), ("comic", "/here//comic"))
  settings: List<Text> = ["--listen", "127.0.0.1:8090", "--collection", root, "--data", "data"]
  files: List<(Str, [u8])> = [("comic/a.png", "strip"), ("comic/extras/poster.png", "poster")]
  scenarios.run(main, autostart: false, settings, files, () => {
    if root == "www" {
      main_host().run_function(() => file_details.make_symlink("comic", "www"))
    }

    add_link_on_server("poster.png", "{spelling}/extras/poster.png")

    start([])
    token = register("")
    first = listing_for("a", token) else panic("no listing")
    expect paths_in(first) == ["extras/", "a.png", "extras/poster.png", "poster.png"]

    since = checkpoint()
    main_host().run_function(() => file_details.move("comic/extras", "extras"))
    write_file("comic/extras", "a file")
    expect paths_for(token) == ["a.png", "extras_2"]
    expect since.log_lines().any(line => line.contains("{root}/poster.png"))

    scenarios.kill()
    start([])
    expect listing_for("b", token).map(it => paths_in(it)) == ["a.png", "extras_2"]

    remove_file("comic/extras")
    main_host().run_function(() => file_details.move("extras", "comic/extras"))
    expect listing_for("b", token) == first
  })
}

test "a URL through links to folders leads to the real target, and follows a link that's moved" {
  with_server(() => {
    for path in ["2004/Who?.png", "2004/who?.png"] { remove_file("comic/{path}") }
    write_file("comic/2025/a.png", "strip")
    write_file("comic/2025/index.html", "")
    write_file("comic/index.html", `<img src="www/www/2025/a.png"><a href="latest/">x</a>`)
    add_link_on_server("www", ".")
    add_link_on_server("latest", "2025")
    token = register("")
    expect paths_for(token) == ["2004/", "2025/", "2025/a.png", "2025/index.html", "index.html"]
    expect is_delivered("index.html", `<img src="2025/a.png"><a href="2025/index.html">x</a>`)

    // Once the files have settled, nothing but the link changes between two scans.
    write_file("comic/2026/index.html", "")
    wait(10s)
    _ = paths_for(token)
    main_host().run_function(() => io.remove("comic/latest"))
    add_link_on_server("latest", "2026")
    _ = paths_for(token)
    expect is_delivered("index.html", `<img src="2025/a.png"><a href="2026/index.html">x</a>`)
  })
}

// ## Pieces

fn read_request(contents: [u8], offset: Int, path: Str) -> Text {
  "READ {hash_of(contents)} {offset} {path}"
}

test "an interrupted file is resumed after a restart, without another listing" {
  with_server(() => {
    poster = List.filled_by(100_000, i => u8(i % 251))
    write_file("comic/poster: 1.png", poster)
    token = register(windows_limits)
    _ = listing_for("before", token)
    first = fetch("before", read_request(poster, 0, "poster_ 1.png")) else panic("no piece")
    expect first.size == 65_536

    power_loss()
    start([])
    expect send("after", "OPEN {token}").starts_with("OK ")
    rest = fetch("after", read_request(poster, first.size, "poster_ 1.png")) else panic("no piece")
    expect first + rest == poster
    expect fetch("after", read_request(poster, 100_000, "poster_ 1.png"))?.size == 0
    expect send("after", read_request(poster, 100_001, "poster_ 1.png")) == "ERR bad"
  })
}

test "a file that changes during a download isn't mixed with its new version" {
  with_server(() => {
    token = register(windows_limits)
    _ = listing_for("a", token)
    wait(10s)
    write_file("comic/2004/Who?.png", "FIRST")
    remove_file("comic/2004/who?.png")
    expect send("a", read_request("first", 2, "2004/Who_.png")) == "ERR changed"
    expect send("a", read_request("second", 2, "2004/who__2.png")) == "ERR changed"

    _ = listing_for("a", token)
    expect send("a", read_request("first", 2, "2004/Who_.png")) == "ERR changed"
    expect fetch("a", read_request("FIRST", 2, "2004/Who_.png"))?.utf8_lossy() == "RST"
  })
}

test "only a path in the reader's own listing can be read" {
  with_server(() => {
    write_file("secret", "first")
    expect send("a", read_request("first", 0, "2004/Who_.png")) == "ERR not_open"
    _ = listing_for("a", register(windows_limits))
    for path in ["../secret", "/here/secret", "2004/Who?.png", "2004", ""] {
      expect send("a", read_request("first", 0, path)) == "ERR missing"
    }
  })
}

test "a page's links are adjusted, and a new strip changes the page but not its name" {
  with_server(() => {
    write_file("comic/all?.html", `<img src="2004/Who%3F.png"><img src="2004/WHO%3F.png">`)
    token = register(windows_limits)
    _ = listing_for("a", token)
    before = `<img src="2004/Who_.png"><img src="2004/WHO%3F.png">`
    expect fetch("a", read_request(before, 0, "all_.html"))?.utf8_lossy() == before

    write_file("comic/2004/WHO?.png", "third")
    _ = listing_for("a", token)
    after = `<img src="2004/Who_.png"><img src="2004/WHO__3.png">`
    expect fetch("a", read_request(after, 0, "all_.html"))?.utf8_lossy() == after
  })
}

// ## Picks

const home_page = `<a href="2006/a.html">Start</a>`.pad_end(100)

fn with_strips(scenario: fn()) {
  with_files([("comic/.git/config", "secret")], () => {
    write_file("comic/index.html", home_page)
    for (year, name) in [("2006", "a"), ("2006", "b"), ("2007", "c")] {
      page = `<link rel=stylesheet href="../site.css"><link rel=next href="../index.html">`
        + "<img src=\"../strips/{name}.png\"><a href=\"../index.html\">Home</a>"
      write_file("comic/{year}/{name}.html", page.pad_end(200))
      write_file("comic/strips/{name}.png", name.repeat(1_000))
    }

    write_file("comic/site.css", `@import "more.css";`.pad_end(100))
    write_file("comic/more.css", `@import "site.css"; p{background:url(bg.png)}`.pad_end(100))
    write_file("comic/bg.png", "g".repeat(500))
    write_file("comic/2006/0.zip", "z".repeat(10_000))
    add_link_on_server("latest", "2007")
    scenario()
  })
}

// Opens a new reader's download on the connection "a", and returns its listing.
fn open_for(limits: Str) -> Text { listing_for("a", register(limits)) else panic("no listing") }

// The reply from USED on, and the listing that LIST then reads.
data Picked { reply: Text, listing: Text }

fn pick_on(connection: Str, options: Str) -> Picked {
  reply = send(connection, "PICK {options}".trim_end())
  ["OK", size, hash, rest] = reply.split_n(' ', 4).list() else panic("the pick got {reply}")
  Picked { reply: rest, listing: read_listing(connection, size, hash) else panic("no listing") }
}

fn pick(options: Str) -> Picked { pick_on("a", options) }

fn Picked.paths(self) -> List<Text> { paths_in(@listing) }

test "a pick lists the wanted files and all that they need, until the next OPEN" {
  with_strips(() => {
    token = register("")
    whole = listing_for("a", token) else panic("no listing")
    picked = pick("path=2007/")
    expect picked.reply == "1900 0"
    expect picked.paths()
      == ["2007/", "strips/", "2007/c.html", "bg.png", "more.css", "site.css", "strips/c.png"]
    expect picked.listing.lines() == whole.lines().filter(line => picked.listing.lines().has(line))
    expect pick("path=latest/") == picked
    expect is_delivered("index.html", home_page)

    expect listing_for("a", token) == whole
    expect pick("") == Picked { reply: "14400 0", listing: whole }
  })
}

test "a prefix is matched against the original path, and may pass through links to folders" {
  with_strips(() => {
    add_link_on_server("www", ".")
    add_link_on_server("repo", ".git")
    _ = open_for("")
    for prefix in ["strips/a", "%73trips%2Fa.png", "www/www/strips/a"] {
      expect pick("path={prefix}").paths() == ["strips/", "strips/a.png"]
    }

    for prefix in ["", "www/"] { expect pick("path={prefix}").reply == "14400 0" }
    for prefix in [
      "Strips/", "latest", "latest/a", "/", "/strips/", "www//strips/", "./strips/", "2006/../",
      ".", ".git/config", "repo/", "index.html/",
    ] {
      expect send("a", "PICK path={prefix}") == "ERR missing"
    }
  })
}

test "a pick is made from what OPEN saw, and only narrows its own connection" {
  with_strips(() => {
    token = register("")
    whole = listing_for("a", token) else panic("no listing")
    before = pick("path=2007/")
    write_file("comic/2007/d.html", "new")
    remove_file("comic/strips/c.png")
    expect listing_for("b", token) != whole
    picks = simulate(
      only: [],
      () => tasks.map(["a", "b"], connection => pick_on(connection, "path=2007/")),
    )
    expect picks[0] == before and picks[1].reply == "903 0"

    expect pick_on("b", "path=index").paths() == ["index.html"]
    expect fetch("a", "LIST 0")?.utf8_lossy() == before.listing
  })
}

fn Picked.pages(self) -> List<Text> { @paths().filter(path => path.ends_with(".html")) }

test "a pick ends at the first turn that doesn't fit, and says which that is" {
  with_strips(() => {
    _ = open_for("")
    picked = pick("path=200 room=3100")
    expect picked.reply == "3100 0 2007/c.html" and picked.pages() == ["2006/a.html", "2006/b.html"]
    expect pick("path=200 room=3099").reply == "1900 0 2006/b.html"
    expect pick("path=strips/ room=2000").reply == "2000 0 strips/c.png"
  })
}

test "files take whole blocks and each folder takes one, and a turn that can't fit is passed over" {
  with_strips(() => {
    _ = open_for("")
    expect pick("path=2007/ block=1024").reply == "7168 0"
    expect pick("path=2007/ block=1024 room=7168").reply == "7168 0"
    expect pick("path=2007/ block=1024 room=7167") == Picked { reply: "0 1", listing: "" }
    expect fetch("a", "LIST 0")?.size == 0 and send("a", "LIST 1") == "ERR bad"
  })
}

test "a split file is picked with all of its parts and its contents page, or not at all" {
  with_strips(() => {
    _ = open_for("max-file=4096")
    picked = pick("path=2006/0")
    expect picked.paths()
      == ["2006/", "2006/0.zip.html", "2006/0.zip.001", "2006/0.zip.002", "2006/0.zip.003"]
    sizes = picked.listing.lines()[1..].filter_map(line => line.words().get(1)?.to_int())
    expect picked.reply == "{sizes.sum()} 0"
    expect pick("path=2006/0 room=10000").reply == "0 1"
  })
}

test "a pick brings the parts of a split picture in a srcset, and nothing in an imagesrcset" {
  with_files([("comic/a.png", "a".repeat(3_000)), ("comic/a_2x.png", "a".repeat(9_000))], () => {
    write_file("comic/i.html", `<img src="a.png" srcset="a_2x.png 2x">`)
    write_file("comic/j.html", `<link rel=preload as=image imagesrcset="a.png 1x, /a_2x.png 2x">`)
    for limits in ["ascii", "ascii max-file=4096"] {
      _ = open_for(limits)
      expect pick("path=j").paths() == ["j.html"]
    }

    expect pick("path=i").paths()
      == ["a.png", "a_2x.png.html", "a_2x.png.001", "a_2x.png.002", "a_2x.png.003", "i.html"]
  })
}

test "a pick is made by original paths, and each file keeps its name from the whole listing" {
  with_files([("comic/2006-04-11 Who?.html", "11th")], () => {
    for day in [12, 13] { write_file("comic/2006-04-{day} Who?.html", "{day}th") }
    expect open_for("max-name=12").lines().has(line_for("2006-_3.html", "13th"))
    expect pick("path=2006-04-13").listing == "{line_for("2006-_3.html", "13th")}\n"
    expect pick("room=4").reply == "4 0 2006-04-12%20Who%3F.html"
  })
}

test "a pick starts from a file's turn, and what a page needs has no turn of its own" {
  with_strips(() => {
    _ = open_for("")
    year = pick("path=2007/")
    expect pick("path=200 room=3100 from=2007/c.html") == Picked { ..year, reply: "1900 1" }

    picked = pick("room=3100 from=2007/c.html")
    expect picked.reply == "2000 1"
    expect Set.of(picked.paths()) == Set.of(year.paths() + ["index.html"])
    for path in ["strips/a.png", "strips/b.png", "latest/c.html", "2007", ""] {
      expect send("a", "PICK from={path}") == "ERR missing"
    }
  })
}

test "a pick may go backward, but its paths keep their order" {
  with_strips(() => {
    _ = open_for("")
    latest = pick("path=200 room=3100 backward")
    expect latest.reply == "3100 0 2006/a.html" and latest.pages() == ["2006/b.html", "2007/c.html"]

    home = pick("path=index path=200 room=3100 backward")
    expect home.reply == "2000 0 2006/b.html" and home.pages() == ["2007/c.html", "index.html"]
  })
}

test "a pick that fails leaves the listing as it was" {
  with_strips(() => {
    expect send("a", "PICK") == "ERR not_open"
    expect send("a", "PICK path=2008/") == "ERR not_open"
    expect send("a", "PICK block=0") == "ERR bad"

    _ = open_for("")
    picked = pick("path=2007/")
    for options in ["room=1 room=2", "room=-1", "year=2006", "path=2008/ block=0"] {
      expect send("a", "PICK {options}") == "ERR bad"
    }

    for options in [
      "path=2008/",
      "path=2007/ path=.git/",
      "from=strips/a.png",
      "from=.git/config",
    ] {
      expect send("a", "PICK {options}") == "ERR missing"
    }

    expect fetch("a", "LIST 0")?.utf8_lossy() == picked.listing
  })
}

test "names that aren't UTF-8 are matched, ordered and sent back by their own bytes" {
  with_files([("comic/é", "2")], () => {
    for byte in [0x80, 0xff] {
      write_file("comic/{system.decode_file_name([u8(byte)])}", "1")
    }

    _ = open_for("")
    expect pick("room=1").reply == "1 0 %C3%A9"
    expect pick("room=1 from=%C3%A9").reply == "1 0 %FF"
    expect pick("room=1 from=%FF").reply == "1 0"
    expect pick("path=%C3").paths() == ["é"]
    expect send("a", "PICK path=%F4") == "ERR missing"
    expect pick("skip=%80 skip=%FF").paths() == ["é"]
    expect pick("room=1 skip=%C3").reply == "1 0 %FF"
  })
}

test "a NEXT can be sent back, even if every byte of a very long path is escaped" {
  folder = "{"é".repeat(125)}/".repeat(15)
  with_files([("comic/{folder}a", "1"), ("comic/{folder}b", "2")], () => {
    _ = open_for("")
    next = "{folder.replace("é", "%C3%A9")}b"
    expect pick("room=1").reply == "1 0 {next}"
    expect pick("path={next[..next.size - 1]} room=1 from={next}").reply == "1 0"
  })
}

test "a pick may have 32,768 bytes, and any other request 8,192" {
  (command, limit, reply) = each(("PICK", 32_768, "ERR not_open"), ("OPEN", 8_192, "ERR missing"))
  with_server(() => {
    expect send("a", command.pad_end(limit)) == reply
    expect send("a", command.pad_end(limit + 1)) == "ERR unknown"
  })
}

// ## Skips

fn without(listing: Str, path: Str) -> Text {
  listing.lines().filter(line => not line.ends_with(" {path}")).map(line => "{line}\n").join("")
}

test "a skipped file leaves the listing until the next pick, and can still be read" {
  with_strips(() => {
    whole = open_for("")
    expect pick("skip=2006/0") == Picked { reply: "4400 0", listing: without(whole, "2006/0.zip") }
    expect is_delivered("2006/0.zip", "z".repeat(10_000))
    expect pick("") == Picked { reply: "14400 0", listing: whole }
  })
}

test "a skip wins over a path in either order, and takes a file's parts and contents page too" {
  with_strips(() => {
    _ = open_for(each("", "max-file=4096"))
    picked = pick("path=2006/ skip=2006/0")
    expect picked.reply == "3100 0" and not picked.listing.contains("0.zip")
    expect pick("skip=2006/0 path=2006/") == picked
  })
}

test "a picture that only skipped pages show has its own turn, and an emptied folder isn't listed" {
  with_strips(() => {
    _ = open_for("")
    picked = pick("skip=2006/")
    expect picked.reply == "4000 0"
    expect picked.paths() == [
      "2007/", "strips/", "2007/c.html", "bg.png", "index.html", "more.css", "site.css",
      "strips/a.png", "strips/b.png", "strips/c.png",
    ]
    expect pick("skip=2006/ from=strips/b.png").paths() == ["strips/", "strips/b.png"]
    expect pick("skip=2006/ skip=strips/a skip=strips/b").reply == "2000 0"
    expect pick("skip=2006/ skip=strips/a skip=strips/b block=1024").reply == "8192 0"
  })
}

test "a skipped file uses no room, and isn't counted as passed over" {
  with_strips(() => {
    _ = open_for("")
    picked = pick("path=200 room=3100 skip=2006/b")
    expect picked.reply == "3100 1" and picked.pages() == ["2006/a.html", "2007/c.html"]
    expect pick("path=200 room=3100 skip=2006/b skip=2006/0")
      == Picked { ..picked, reply: "3100 0" }
  })
}

test "a skipped file is never NEXT, and the other turns keep their order" {
  with_strips(() => {
    _ = open_for("")
    expect pick("path=200 room=1900 skip=2006/b").reply == "1900 0 2007/c.html"
    expect pick("path=200 room=1900 skip=2006/b from=2007/c.html").reply == "1900 1"
    expect pick("path=200 room=1900 skip=2006/b backward").reply == "1900 0 2006/a.html"
  })
}

test "a skip may pass through links to folders, and may match nothing that's wanted, or all of it" {
  with_strips(() => {
    _ = open_for("")
    picked = pick("path=200 skip=latest/")
    expect picked.reply == "13100 0" and picked.pages() == ["2006/a.html", "2006/b.html"]
    expect pick("path=2006/a skip=2007/").reply == "1900 0"
    for options in ["path=2007/ skip=2007/", "path=latest/ skip=2007/", "skip="] {
      expect pick(options) == Picked { reply: "0 0", listing: "" }
    }
  })
}

test "a skip that's malformed or matches no file is refused, and so is a skipped from" {
  with_strips(() => {
    add_link_on_server("repo", ".git")
    expect send("a", "PICK skip=2006/") == "ERR not_open"

    _ = open_for("")
    picked = pick("skip=2006/0")
    for options in ["skip", "skip=%zz"] { expect send("a", "PICK {options}") == "ERR bad" }
    for options in [
      "skip=2008/",
      "skip=.git/",
      "skip=repo/",
      "skip=latest",
      "skip=/2006/",
      "skip= skip=2008/",
      "skip= path=2008/",
      "skip=2006/b from=2006/b.html",
    ] {
      expect send("a", "PICK {options}") == "ERR missing"
    }

    expect fetch("a", "LIST 0")?.utf8_lossy() == picked.listing
  })
}

test "a skipped file still comes with a page or a style sheet that needs it, but has no turn" {
  with_strips(() => {
    write_file("comic/frame.html", "<iframe src=2007/c.html></iframe>".pad_end(100))
    _ = open_for("")
    year = pick("path=2007/")
    for skip in ["strips/", "site.css", "bg.png"] { expect pick("path=2007/ skip={skip}") == year }
    expect pick("path=2007/ skip=strips/ room=1899").reply == "0 1"
    expect pick("path=site.css skip=bg.png").paths() == ["bg.png", "more.css", "site.css"]
    expect Set.of(pick("path=frame skip=2007/").paths()) == Set.of(year.paths() + ["frame.html"])

    // Only the strip that a picked page shows is brought.
    expect pick("skip=2006/ skip=strips/").paths().filter(path => path.ends_with(".png"))
      == ["bg.png", "strips/c.png"]
    expect send("a", "PICK skip=2007/ from=2007/c.html") == "ERR missing"
  })
}

// ## Pages as they arrive

const to_parts = `<a href="art/big.png.html">[This picture is in parts]</a>`

// Of these pictures, one fits a small device, one is split and one is renamed.
fn with_pictures_and(path: Str, page: [u8], scenario: fn(Str)) {
  pictures = [
    ("comic/art/a.png", "a".repeat(3_000)),
    ("comic/art/big.png", "b".repeat(9_000)),
    ("comic/é.png", "e".repeat(1)),
  ]
  with_files(pictures.map(((name, contents)) => (name, contents[..])), () => {
    write_file("comic/{path}", page)
    scenario(register("ascii max-file=4096"))
  })
}

// Opens a reader's download on the connection "a", and returns each file's contents by its path.
fn files_for(token: Str) -> Map<Text, Text> {
  listing = listing_for("a", token) else panic("no listing")
  var files = Map<Text, Text>()
  for line in listing.lines() {
    ["file", _, hash, path] = line.words().list() else continue
    files[path] = fetch("a", "READ {hash} 0 {path}")?.into_text() else panic("no piece of text")
  }

  files
}

test "a srcset is read from the page's base, and keeps a choice that's on another site" {
  page = `<base href="/art/"><img src="a.png" srcset="big.png 2x, //x.example/b.png 3x">`
  with_pictures_and("2006/i.html", page, token => {
    expect files_for(token)["2006/i.html"]
      == `<base href="#"><img src="../art/a.png" srcset="//x.example/b.png 3x">`
        + to_parts.replace("art/", "../art/")
  })
}

test "a split poster gets no link to its parts, but a pick brings them" {
  with_pictures_and("i.html", `<video poster="art/big.png"></video>`, token => {
    expect files_for(token)["i.html"] == `<video poster="art/big.png.html"></video>`
    expect pick("path=i").paths() == [
      "art/", "art/big.png.html", "art/big.png.001", "art/big.png.002", "art/big.png.003", "i.html",
    ]
  })
}

test "a page in UTF-16 arrives in UTF-8, with a link to its split picture's parts" {
  page = helpers.in_utf16(`<img src="é.png" srcset="art/big.png 2x">é`, is_big_endian: false)
  with_pictures_and("i.html", page, token => {
    expect files_for(token)["i.html"] == "\u{feff}<img src=\"e.png\" srcset=\"\">{to_parts}é"
  })
}

test "a split page's contents page links to its parts, and then once to each URL that worked" {
  page = "<script>{"x".repeat(5_000)}</script>"
    + `<img src="é.png" srcset="art/big.png 2x, gone.png 3x">`
  with_pictures_and("i.html", page, token => {
    files = files_for(token)
    expect files["i.001"] + files["i.002"] == page
    expect files["i.html"].split_text("href=\"").list()[1..].map(rest => rest.cut('"').0)
      == ["i.001", "i.002", "e.png", "art/big.png.html"]
  })
}

test "a sheet's copy of an image map comes before the table that it goes on with" {
  page = "<!doctype html><title>A</title><body>\n"
    + `<map name=m><area href="é.png"></map><table>`
    + List.filled_by(300, n => "<tr><td>Strip {n}</td></tr>\n").join("")
    + `<tr><td><img src="é.png" usemap="#m"></table>`
  with_pictures_and("i.html", page, token => {
    files = files_for(token)
    expect files.keys().filter(path => path.starts_with("i.")) == ["i.html", "i.2.html", "i.3.html"]

    head = "<!doctype html><title>A</title><body>"
    expect files["i.2.html"].starts_with("{head}<table><tr><td>Strip ")
    expect files["i.3.html"].starts_with(
      head + `<map name=m><area href="e.png"></map><table><tr><td>Strip `
    )
  })
}

test "a split picture returns to its srcset while it fits, and gets the same parts when it doesn't" {
  with_pictures_and("i.html", `<img src="é.png" srcset="art/big.png 2x">`, token => {
    first = files_for(token)
    write_file("comic/art/big.png", "b")
    expect files_for(token)["i.html"] == `<img src="e.png" srcset="art/big.png 2x">`
    expect pick("path=i").paths() == ["art/", "art/big.png", "i.html", "e.png"]

    write_file("comic/art/big.png", "b".repeat(9_000))
    expect files_for(token) == first
  })
}
