test "a path is refused if it clashes or doesn't fit, or if its item has one" {
  var names = Names(Device { ignores_case: true, forbidden: ":" })
  first = Item { source: "a", role: :file }
  second = Item { source: "A", role: :folder }
  expect names.add(first, "a")
  expect not names.add(first, "b")
  expect not names.add(second, "A")
  for path in ["a:", "a.", "con", "STRIP0~1.PNG"] { expect not names.add(second, path) }
  expect names.add(second, "b")
  expect (names.path_of(first), names.path_of(second)) == ("a", "b")
}
