// Paths inside a tree, whether that's the collection or a download. A path is names joined by
// slashes, and the top folder's is empty.

pub fn parent(path: Str) -> Str { path[..path.bytes.find_last('/') else 0] }

pub fn name(path: Str) -> Str {
  slash = path.bytes.find_last('/') else return path
  path[slash + 1..]
}

pub fn join(folder: Str, inner: Str) -> Text {
  if folder.is_empty() { inner } else { "{folder}/{inner}" }
}

expect (parent("a/b/c"), name("a/b/c")) == ("a/b", "c")
expect (parent("a"), name("a")) == ("", "a")
expect (join("", "a"), join("a", "b")) == ("a", "a/b")
