// Reads a link's URL as a browser and a web server would, and writes one that works on a device.
part proofs/urls

import system
import url as url_standard
import ./tree

const scheme_characters =
  ascii_set_where(c => c.is_letter() or c.is_digit() or c is '+' | '-' | '.')

// These are safe in any attribute, quoted or not, and in CSS, once `&` is escaped.
const suffix_characters =
  ascii_set_where(c => c.is_letter() or c.is_digit() or "#%&*+-./:;=?@_~".has(c))

// Where a link leads in the collection.
pub data Address {
  path: Text,              // It ends in a slash if it was written as a folder's.
  suffix: Text = "",       // the query and the fragment, ready to be written back
  fragment: Text? = none,  // with its escapes decoded
} where suffix.is_empty() or suffix[0] == '?' or (suffix[0] == '#' and fragment is not none)

// Resolves a URL from the page at `base`. Returns none if it leads to another site. A URL
// `has_references` if it's written where `&amp;` stands for `&`.
pub fn resolve(base: Str, url: Str, has_references: Bool = true) -> Address? {
  cleaned = url.trim().replace("\t", "").replace("\n", "").replace("\r", "")
  (before_fragment, fragment) = cleaned.cut('#')
  written_path = before_fragment.cut('?').0
  path = written_path.replace("\\", "/")
  if path.starts_with("//") or has_scheme(path) { return none }

  suffix = cleaned[written_path.size..].percent_encode(suffix_characters)
  Address {
    path: if path.is_empty() { base } else { follow(base, decode(path)) },
    suffix: if has_references { suffix.replace("&", "&amp;") } else { suffix },
    fragment: fragment.map(text => decode(text)),
  }
}

fn has_scheme(url: Str) -> Bool {
  url.get(0)?.is_letter() == true and url.get(url.skip(0, scheme_characters)) == ':'
}

// The collection's top folder is the site's root, so `..` goes no higher.
fn follow(base: Str, path: Str) -> Text {
  var reached: Text = if path.starts_with("/") { "" } else { tree.parent(base) }
  for name in path.split('/') {
    match name {
      "" | "." => {}
      ".." => reached.truncate(tree.parent(reached).size)
      else => {
        if not reached.is_empty() { reached.push('/') }
        reached.add(name)
      }
    }
  }

  if tree.name(path) is "" | "." | ".." { tree.join(reached, "") } else { reached }
}

// Decodes %XX escapes, and leaves any other % alone. The result is spelled as a listing would spell
// a file with those bytes for its name.
pub fn decode(text: Str) -> Text {
  var bytes = List<u8>(), at = 0
  while at < text.size {
    if text[at] == '%' and text.bytes.slice(at, at + 3)?.percent_decode() is some(decoded) {
      bytes.append(decoded)
      at += 3
    } else {
      bytes.push(text[at])
      at += 1
    }
  }

  system.decode_file_name(bytes)
}

// Returns what to write on the page at `here`, for a link to `path`.
pub fn link(here: Str, path: Str, suffix: Str) -> Text {
  // **A written link opens its path,** and has the same query and fragment.
  claim if is_plain(here) and is_plain(path) and is_suffix(suffix) {
    opens(here, result) == path.bytes
  }

  claim result == link_of(here, path, suffix)
  claim result.ends_with(suffix)

  proof link_opens(here, path, suffix)
  if path == here and suffix.starts_with("#") { return suffix }
  relative(tree.parent(here), path) + suffix
}

// Returns the URL of `path` for a page in `folder`. A folder's path has to end in a slash.
pub fn relative(folder: Str, path: Str) -> Text {
  claim result == url_of(names_in(folder), path.bytes.parts('/'))

  from: List<Str> = if folder.is_empty() { [] } else { folder.split('/').list() }
  to = path.split('/').list()
  shared = shared_folders(from, to)
  url = "../".repeat(from.size - shared) + to[shared..].map(name => name.percent_encode()).join("/")
  if url.is_empty() { "./" } else { url }
}

fn shared_folders(folder: [Str], path: [Str]) -> Size {
  claim result == shared_count(folder.map(name => name.bytes), path.map(name => name.bytes), 0)

  var count = 0
  while count < folder.size and count + 1 < path.size and folder[count] == path[count] {
    count += 1
  }

  count
}

// ## What a browser does with a URL

// Returns the path that a relative URL opens from the page at `here`. It's none if the URL is
// malformed, isn't relative, or climbs out of the download.
pub spec fn opens(here: [u8], url: [u8]) -> [u8]? {
  written = url[..url.find_where(c => c == '?' or c == '#') else url.size]
  if written.is_empty() { return here }
  if written[0] == '/' or written.has(':') or written.has('\\') { return none }
  start = here.parts('/')
  names = walk(start[..start.size - 1], written.parts('/')) else return none
  names.join("/")
}

spec fn walk(start: [[u8]], steps: [[u8]]) -> [[u8]]? {
  step = steps.last() else return start
  reached = walk(start, steps[..steps.size - 1]) else return none
  name = step.percent_decoded(false) else return none
  if name == "." { return reached }
  if name != ".." { return reached + [name] }
  if reached.is_empty() { none } else { reached[..reached.size - 1] }
}

pub spec fn is_suffix(suffix: [u8]) -> Bool { suffix.is_empty() or suffix[0] is '?' | '#' }

// Whether these are the names in a file's path, or in a folder's if the last is empty.
spec fn are_plain(names: [[u8]]) -> Bool {
  every i, name in names {
    name != "." and name != ".." and (name.size > 0 or i == names.size - 1)
  }
}

pub spec fn is_plain(path: [u8]) -> Bool { are_plain(path.parts('/')) }

// These need no escape in any attribute, quoted or not, or in CSS.
spec fn is_url_safe(url: [u8]) -> Bool {
  every c in url {
    c is 'a'..='z' | 'A'..='Z' | '0'..='9' | '-' | '.' | '_' | '~' | '%' | '/'
  }
}
