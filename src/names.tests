import ./device { Limits }

test "a path is refused if it clashes or doesn't fit, or if its item has one" {
  var names = Names(Device(Limits { ignores_case: true, forbidden: ":" }))
  first = Item { source: "a", role: :file }
  second = Item { source: "A", role: :folder }
  expect names.add(first, "a")
  expect not names.add(first, "b")
  expect not names.add(second, "A")
  for path in ["a:", "a.", "con", "STRIP0~1.PNG"] { expect not names.add(second, path) }
  expect names.add(second, "b")
  expect (names.path_of(first), names.path_of(second)) == ("a", "b")
}

test "a path's folder has to be a folder, spelled as it was given" {
  var names = Names(Device(Limits { ignores_case: true }))
  expect names.add(Item { source: "art", role: :folder }, "art")
  expect names.add(Item { source: "a", role: :file }, "a")
  strip = Item { source: "art/b", role: :file }
  for path in ["a/b", "ART/b", "other/b"] { expect not names.add(strip, path) }
  expect names.add(strip, "art/b")
}

test "a file's pieces go in the same folder as the file" {
  var names = Names(Device(Limits {}))
  expect names.add(Item { source: "art", role: :folder }, "art")
  part = Item { source: "art/a", role: :part(1) }
  expect not names.add(part, "art/a.001")
  expect names.add(Item { source: "art/a", role: :contents }, "art/a.html")
  expect not names.add(part, "a.001")
  expect names.add(part, "art/a.001")
}
