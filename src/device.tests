const any_case = Device(Limits { ignores_case: true })

test "a device that ignores case does so in every alphabet" {
  (a, b) = each(
    ("Strip.PNG", "strip.png"),
    ("ÉTÉ", "été"),
    ("straße", "STRASSE"),
    ("ẞ", "ß"),
    ("ΟΔΟΣ", "οδο\u{3c3}"),
    ("\u{212a}", "k"),
    ("ı", "I"),
    ("İ", "i"),
  )
  expect any_case.key(a) == any_case.key(b)
  expect Device(Limits {}).key(a) != Device(Limits {}).key(b)
}

test "an accent counts, but the way that it's encoded doesn't" {
  device = each(Device(Limits {}), any_case)
  expect device.key("caf\u{e9}") == device.key("cafe\u{301}")
  expect device.key("caf\u{e9}") != device.key("cafe")
}

test "a path may reach each limit, but not pass it" {
  device = Device(Limits { is_ascii_only: true, forbidden: ":/", max_name: 12, max_path: 20 })
  expect device.allows("twelve_bytes/seven_b")
  expect not device.allows(each("thirteen_byte", "twelve_bytes/eight_by", "a:b", "é", "a//b", ""))
}

test "no device is given a name that some disk would alter, or take for another file" {
  name = each(
    "a.",
    "a ",
    " a",
    ".",
    "..",
    "con",
    "NUL.png",
    "Com1 .a.b",
    "lpt²",
    "conin$",
    "a\\b",
    "a\nb",
    "a\u{7f}",
    "a\u{200d}",
    "a\u{10fee9}",
  )
  for path in [copy name, "{name}/a", "a/{name}"] { expect not Device(Limits {}).allows(path) }
}

test "a name that only resembles one of those is allowed" {
  expect any_case.allows(each(".a", "a b", "a..b", "cone", "a.con", "com", "com10", "猫/é"))
}

test "a short DOS name is refused on a device that ignores case" {
  expect Device(Limits {}).allows("STRIP0~1.PNG") and not any_case.allows("STRIP0~1.PNG")
}

test "every letter equals its other cases, however a disk maps them" {
  for code in 0..0x20000 {
    c = Char.of(u32(code)) else continue
    for other in [unicode.upper_char(c), unicode.lower_char(c), unicode.fold_char(c)] {
      if other != c { expect any_case.key("{other}") == any_case.key("{c}") }
    }
  }
}
