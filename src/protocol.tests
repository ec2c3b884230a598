expect parse("NEW") == :new(Limits {})

expect parse("NEW ignore-case ascii forbid=:?%20%25 max-name=12 max-path=64 max-file=4096")
  == :new(Limits {
    ignores_case: true,
    is_ascii_only: true,
    forbidden: ":? %",
    max_name: 12,
    max_path: 64,
    max_file: 4096,
  })

test "a device may allow longer names than the server ever uses" {
  expect parse("NEW max-name=1000 max-path=32767") == :new(Limits {})
}

test "limits that are misspelled, repeated or too tight are refused" {
  limits = each(
    "ignorecase",
    "ascii=no",
    "max-name",
    "max-name=20 max-name=30",
    "max-name=11",
    "max-path=11",
    "max-file=4095",
    "max-file=-5000",
    "max-file=18446744073709551615",
    "forbid=a",
    "forbid=7",
    "forbid=.",
    "forbid=%zz",
    "forbid=%ff",
  )
  expect parse("NEW {limits}") fails :bad
}

expect parse("") fails :unknown
expect parse([0xff]) fails :unknown
expect parse("LIST 5") == :list(5)
expect parse("LIST -1") fails :bad
expect parse("READ ab12 7 a b/c  d.png") == :read("ab12", 7, "a b/c  d.png")
expect parse("READ ab12 7") fails :bad

expect parse("PICK") == :pick(pick.Options {})

test "a pick has any number of paths, a room and a block" {
  :pick(options) =
    parse("PICK room=0 path=a+b%20%ff block=1073741824 path=c=d") else panic("it's a pick")
  expect options.wants.prefixes == [concat(["a+b ", [0xff]]), concat(["c=d"])]
  expect (options.room, options.block) == (0, 1_073_741_824)
}

test "a pick has any number of skips, anywhere among its options" {
  :pick(options) = parse("PICK skip=a+b%20%ff path=c skip= skip=") else panic("it's a pick")
  expect options.wants.skips == [concat(["a+b ", [0xff]]), [], []]
  expect options.wants.prefixes == [concat(["c"])]
}

test "a pick's options are refused if they're unknown, malformed, repeated or out of range" {
  options = each(
    "year=2006",
    "path",
    "path=%",
    "path=%zz",
    "skip",
    "skip=%",
    "skip=%zz",
    "room",
    "room=",
    "room=-1",
    "room=+1",
    "room=1k",
    "room=1 room=1",
    "room=9223372036854775808",
    "block=0",
    "block=1073741825",
    "block=1 block=1",
    "backward=1",
    "backward backward",
    "from",
    "from=%2",
    "from=a from=a",
  )
  expect parse("PICK {options}") fails :bad
}
