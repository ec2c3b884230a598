// Reads a link's URL as a browser and a web server would, and writes one that works on a device.
import system
import ./tree

const scheme_characters =
  ascii_set_where(c => c.is_letter() or c.is_digit() or c is '+' | '-' | '.')

// These are safe in any attribute, quoted or not, and in CSS, once `&` is escaped.
const suffix_characters =
  ascii_set_where(c => c.is_letter() or c.is_digit() or "#%&*+-./:;=?@_~".has(c))

// Where a link leads in the collection.
pub data Address {
  path: Text,              // It ends in a slash if it was written as a folder's.
  suffix: Text = "",       // the query and the fragment, ready to be written in a page
  fragment: Text? = none,  // with its escapes decoded
}

// Resolves a URL from the page at `base`. Returns none if it leads to another site.
pub fn resolve(base: Str, url: Str) -> Address? {
  cleaned = url.trim().replace("\t", "").replace("\n", "").replace("\r", "")
  (before_fragment, fragment) = cleaned.cut('#')
  written_path = before_fragment.cut('?').0
  path = written_path.replace("\\", "/")
  if path.starts_with("//") or has_scheme(path) { return none }

  Address {
    path: if path.is_empty() { base } else { follow(base, decode(path)) },
    suffix: cleaned[written_path.size..].percent_encode(suffix_characters).replace("&", "&amp;"),
    fragment: fragment.map(text => decode(text)),
  }
}

fn has_scheme(url: Str) -> Bool {
  url.get(0)?.is_letter() == true and url.get(url.skip(0, scheme_characters)) == ':'
}

// The collection's top folder is the site's root, so `..` goes no higher.
fn follow(base: Str, path: Str) -> Text {
  var reached: Text = if path.starts_with("/") { "" } else { tree.parent(base) }
  for name in path.split('/') {
    match name {
      "" | "." => {}
      ".." => reached.truncate(tree.parent(reached).size)
      else => reached = tree.join(reached, name)
    }
  }

  if tree.name(path) is "" | "." | ".." { tree.join(reached, "") } else { reached }
}

// Decodes %XX escapes, and leaves any other % alone. The result is spelled as a listing would spell
// a file with those bytes for its name.
pub fn decode(text: Str) -> Text {
  var bytes = List<u8>(), at = 0
  while at < text.size {
    if text[at] == '%' and text.bytes.slice(at, at + 3)?.percent_decode() is some(decoded) {
      bytes.append(decoded)
      at += 3
    } else {
      bytes.push(text[at])
      at += 1
    }
  }

  system.decode_file_name(bytes)
}

// Returns the URL of `path` for a page in `folder`. A folder's path has to end in a slash.
pub fn relative(folder: Str, path: Str) -> Text {
  from: List<Str> = if folder.is_empty() { [] } else { folder.split('/').list() }
  to = path.split('/').list()
  shared = shared_folders(from, to)
  url = "../".repeat(from.size - shared) + to[shared..].map(name => name.percent_encode()).join("/")
  if url.is_empty() { "./" } else { url }
}

fn shared_folders(folder: [Str], path: [Str]) -> Size {
  var count = 0
  while count < folder.size and count + 1 < path.size and folder[count] == path[count] {
    count += 1
  }

  count
}
