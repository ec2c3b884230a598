// Turns a name into one that a device can store.
import unicode
import ./device { Device, NameLimit, is_reserved }

const max_extension_size = 8  // Anything longer after a dot is taken to be part of a title.

// Returns `wanted` in characters that are safe on the device, and in at most `room` bytes. A
// `number` above 1 is written before the extension, to set the name apart from those that are
// taken.
pub fn respell(device: Device, wanted: Str, room: NameLimit, number: Int = 1) -> Text {
  filler = filler_for(device)
  safe = safe_characters(device, wanted, filler)
  tag: Text = if number == 1 { "" } else { "{filler}{number}" }
  name = shorten(safe, tag, room, filler)
  if is_reserved(name) { shorten("{filler}{safe}", tag, room, filler) } else { name }
}

// The character that stands in for any that can't be used.
fn filler_for(device: Device) -> Char {
  if not device.forbids('_') { '_' } else if not device.forbids('-') { '-' } else { 'x' }
}

fn safe_characters(device: Device, name: Str, filler: Char) -> Text {
  var safe = ""
  for c in name.chars {
    if device.allows_character(c) {
      safe.push_char(c)
    } else if unicode.category(c) is not :nonspacing_mark {
      safe.push_char(without_accent(c) else filler)
    }
  }

  safe
}

fn without_accent(c: Char) -> Char? {
  base = try unicode.nfd("{c}").get(0)
  if base.is_letter() { Char(base) } else { none }
}

fn shorten(name: Str, tag: Str, room: NameLimit, filler: Char) -> Text {
  (stem, extension) = split_extension(name)
  ending = if tag.size + extension.size <= room { tag + extension } else { copy tag }
  var start = copy stem.first_bytes(room - ending.size)
  if start.is_empty() and tag.is_empty() { start.push_char(filler) }
  with_safe_ends(start + ending, filler)
}

// The extension includes its dot, and is empty if there isn't one.
pub fn split_extension(name: Str) -> (Str, Str) {
  dot = name.bytes.find_last('.') else return (name, "")
  if dot > 0 and name.size - dot <= max_extension_size {
    (name[..dot], name[dot..])
  } else {
    (name, "")
  }
}

// Windows drops a dot or a space from the end of a name, and some of its programs a leading space.
fn with_safe_ends(take name: Text, filler: Char) -> Text {
  var safe = name
  if safe.starts_with(" ") { safe = "{filler}{safe[1..]}" }
  if safe.ends_with(" ") or safe.ends_with(".") { safe = "{safe[..safe.size - 1]}{filler}" }
  safe
}
