import ./device { Limits }
import ./helpers { one_of, windows }

test "a name that's safe is left alone" {
  name = each("2004-01-05 Monday.png", ".htaccess", "été.gif", "猫.jpg", "console.html", "com10")
  expect respell(windows, name, 255) == name
}

expect respell(windows, "Who? Me: 1.png", 255) == "Who_ Me_ 1.png"
expect respell(Device(Limits { forbidden: "_:" }), "a:b_c", 255) == "a-b-c"
expect respell(Device(Limits { forbidden: "_-:" }), "a:b.png", 255, 2) == "axbx2.png"
expect respell(Device(Limits { is_ascii_only: true }), "\u{e9}te\u{301} 猫.png", 255) == "ete _.png"
expect respell(Device(Limits {}), "a\nb\\c\u{200d}d\u{10fee9}", 255) == "a_b_c_d_"
expect respell(windows, "STRIP0~1.PNG", 255) == "STRIP0_1.PNG"
expect respell(Device(Limits {}), " The End...", 255) == "_The End.._"
expect respell(Device(Limits { is_ascii_only: true }), ".\u{301}.", 255) == "._"
expect respell(Device(Limits { is_ascii_only: true }), "\u{301}", 255) == "_"

test "a long name keeps its extension and its number" {
  expect respell(windows, "a very long title.html", 12) == "a very .html"
  expect respell(windows, "a very long title.html", 12, 17) == "a ve_17.html"
  expect respell(windows, "a very long title.html", 12, 999_999) == "_999999.html"
  expect respell(windows, "猫猫猫猫.png", 12) == "猫猫.png"
  expect respell(windows, "Ep. 1 and so on", 13) == "Ep. 1 and so_"
}

test "a name that Windows reserves is avoided, even if it comes of shortening" {
  expect respell(windows, "aux.png", 255) == "_aux.png"
  expect respell(windows, "LPT² .tar.gz", 255) == "_LPT² .tar.gz"
  expect respell(windows, "conference.torrent", 12) == "conf.torrent"
  expect respell(windows, "com1c_strip.torrent", 12) == "_com.torrent"
}

test "any name can be made to fit any device" (limits: Limits, wanted: Text, number: u16) {
  device = Device(limits)
  room = NameLimit(min(device.max_name, device.max_path))
  name = respell(device, wanted, room, Int(number) + 1)
  expect device.allows(name) and not name.has('/')
  expect not name.ends_with(".") and not name.ends_with(" ") and not is_reserved(name)
}

// Random text seldom spells a reserved name, or puts a dot just where a name is cut.
const scraps: List<Text> = [
  "con",
  "AUX",
  "com",
  "lpt",
  "1",
  "²",
  ".",
  " ",
  "~",
  "_",
  "x",
  ".html",
  "é",
  "\u{301}",
  "\u{200d}",
  "a title",
]

test "a name that's made of awkward scraps is allowed once it's respelled" (
  limits: Limits,
  picks: List<u8>,
) {
  wanted = picks.first_items(6).map(n => one_of(scraps, n)).join("")
  for room in [12, 13, 15] {
    roomy = Device(Limits { ..limits, max_name: NameLimit(room), max_path: 4_095 })
    for number in [1, 2, 999_999] {
      expect roomy.allows(respell(roomy, wanted, roomy.max_name, number))
    }
  }
}

expect respell(windows, "strip.torrent", 12, 12_345) == "strip_12345"
