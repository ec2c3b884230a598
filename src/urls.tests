fn path_from_may(url: Str) -> Text? { resolve("2004/05/index.html", url)?.path }

test "a URL leads where it would on a web site" {
  (url, path) = each(
    ("a.png", "2004/05/a.png"),
    (" ./a\n.png ", "2004/05/a.png"),
    ("../06//a.png", "2004/06/a.png"),
    ("..\\06\\a.png", "2004/06/a.png"),
    ("%2e%2e/a.png", "2004/a.png"),
    ("../../../../a.png", "a.png"),
    ("/a.png", "a.png"),
    ("/", ""),
    ("..", "2004/"),
    ("../06/", "2004/06/"),
    ("#top", "2004/05/index.html"),
    ("./a:b.png", "2004/05/a:b.png"),
    ("Who%3F%20caf%C3%A9+.png?x", "2004/05/Who? café+.png"),
    ("100%.png%", "2004/05/100%.png%"),
    ("caf%E9.png", "2004/05/caf\u{10fee9}.png"),
  )
  expect path_from_may(url) == path
}

test "a URL on another site isn't resolved" {
  expect path_from_may(each("https://a.example/a.png", "//a.example/", "mailto:a", "data:,a"))
    is none
}

expect resolve("a.html", "b.html?x=1&y='2'#May%205 6")
  == Address { path: "b.html", suffix: "?x=1&amp;y=%272%27#May%205%206", fragment: "May 5 6" }

expect relative("a/b", "a/c/d e:#.png") == "../c/d%20e%3A%23.png"
expect relative("a", "a/") == "./"
expect relative("a", "") == "../"
expect relative("a/b", "a/b") == "../b"

expect link("a/b.html", "a/b.html", "#top") == "#top"
expect link("a/b.html", "a/b.html", "?v=1#top") == "b.html?v=1#top"
expect link("a/b.html", "c.html", "#top") == "../c.html#top"

test "any URL can be resolved" (base: Text, url: Text) {
  if resolve(base, url) is some(address) {
    expect address.suffix.has('#') == (address.fragment is not none)
  }
}

test "a URL that's written leads to its path" (
  shared: List<u8>,
  from: List<u8>,
  to: List<u8>,
  name: Text,
) {
  // A device's paths never have the characters that stand for bytes.
  if system.decode_file_name(name.bytes) != name { return }

  folder = (shared + from).map(n => "{n % 3} %41#").join("/")
  path = ((shared + to).map(n => "{n % 3} %41#") + ["a{name.replace("/", "")}"]).join("/")
  expect resolve(tree.join(folder, "page.html"), relative(folder, path)) == Address { path }
}
