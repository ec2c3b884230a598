// Decides which files have a turn in a pick, and in what order. A file is known by its position in
// the catalog. Paths are compared as the disk has them, since a name needn't be UTF-8.
import system
import ./catalog { Catalog }
import ./loads { Load, Unit }
import ./reading/formats
import ./refusal { Refusal }

// What a reader asks for.
pub data Wants {
  prefixes: List<List<u8>> = [],
  skips: List<List<u8>> = [],
  is_backward: Bool = false,
  from: Text? = none,
}

data Candidate { path: List<u8>, number: Size }

// The wanted pages go first, and then the other wanted files that none of them needs.
pub fn in_order(catalog: Catalog, units: [Unit], wants: Wants) -> List<Size> fails Refusal {
  // **A skipped file has no turn.**
  claim if succeeds {
    every number in result { not is_skipped(catalog, wants, number) }
  }

  files = wanted(catalog, wants)
  wanted_pages = files.filter(number => formats.is_html(catalog.files.key_at(number)))
  var needed = Load(units)
  for number in wanted_pages { _ = needed.add(number, Int.max_value()) }

  var turns = wanted_pages + files.filter(number => not needed.is_taken[number])
  from = wants.from else return turns
  start = turns.find_where(number => catalog.files.key_at(number) == from) else fail Refusal.missing
  turns.split_off(start)
}

// Returns the wanted files, by the first prefix that matches and then by path. A skipped file isn't
// wanted, so it only gets into a pick as another file's need.
fn wanted(catalog: Catalog, wants: Wants) -> List<Size> fails Refusal {
  claim if succeeds {
    every number in result { not is_skipped(catalog, wants, number) }
  }

  files = candidates(catalog)
  numbers = if wants.prefixes.is_empty() {
    numbers_of(files, wants.is_backward)
  } else {
    matching(catalog, files, wants.prefixes, wants.is_backward).into_list()
  }

  skipped = matching(catalog, files, wants.skips, is_backward: false)
  numbers.filter(number => not skipped.has(number))
}

fn candidates(catalog: Catalog) -> List<Candidate> {
  claim are_sorted(result)
  claim every number in 0..catalog.files.size {
    any file in result {
      file.number == number and file.path == path_of(catalog, number)
    }
  }

  var files = List.filled_by(catalog.files.size, number => Candidate {
    path: system.raw_name_bytes(catalog.files.key_at(number)),
    number,
  })

  files.sort_by(file => file.path[..])
  files
}

// Finds the files that begin with each prefix in turn.
fn matching(
  catalog: Catalog,
  files: [Candidate],
  written: [List<u8>],
  is_backward: Bool,
) -> Set<Size> fails Refusal {
  proved require are_sorted(files)
  claim if succeeds {
    every file in files {
      if matches_any(catalog, written, file.path) { result.has(file.number) }
    }
  }

  // Each prefix is only looked up once, so repeating one can't make a pick slow.
  prefixes = written.map(prefix => real_prefix(catalog, prefix) else fail Refusal.missing)
  distinct = Set.of(prefixes).into_list()
  var numbers = Set<Size>()
  for done, prefix in distinct {
    invariant every i in 0..done {
      every file in files {
        if file.path.starts_with(distinct[i]) { numbers.has(file.number) }
      }
    }

    matches = starting_with(files, prefix)
    if matches.is_empty() { fail Refusal.missing }
    numbers.extend(numbers_of(matches, is_backward))
  }

  numbers
}

fn starting_with(files: [Candidate], prefix: [u8]) -> [Candidate] {
  from files
  proved require are_sorted(files)
  claim every file in files {
    if file.path.starts_with(prefix) { result.has(file) }
  }

  rest = files[files.partition_point(file => file.path < prefix)..]
  rest[..rest.partition_point(file => file.path.starts_with(prefix))]
}

fn numbers_of(files: [Candidate], is_backward: Bool) -> List<Size> {
  numbers = files.map(file => file.number)
  if is_backward { numbers.reversed() } else { numbers }
}

// Follows any symbolic links before the last slash. Returns none if there's no such folder.
fn real_prefix(catalog: Catalog, prefix: [u8]) -> List<u8>? {
  (folder, some(start)) = prefix.cut_last('/') else return copy prefix
  if folder.split('/').any(name => name.is_empty()) { return none }
  written = system.decode_file_name(folder)
  real = system.raw_name_bytes(try catalog.real_folder(written))
  concat([real, if real.is_empty() { "" } else { "/" }, start])
}

// ## What the claims mean

pub spec fn is_skipped(catalog: Catalog, wants: Wants, number: Int) -> Bool {
  0 <= number < catalog.files.size and matches_any(catalog, wants.skips, path_of(catalog, number))
}

spec fn path_of(catalog: Catalog, number: Int) -> [u8] {
  system.raw_name_bytes(catalog.files.key_at(number))
}

spec fn matches_any(catalog: Catalog, prefixes: [List<u8>], path: [u8]) -> Bool {
  any written in prefixes {
    real_prefix(catalog, written) is some(prefix) and path.starts_with(prefix)
  }
}

spec fn are_sorted(files: [Candidate]) -> Bool { files.sorted((a, b) => a.path < b.path) }
