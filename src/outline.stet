// What's settled for a download before any file is cut or split: which files are too large for the
// device, and the name of each folder and of each file's front. A front is what a link to the file
// opens, which is the file itself, its first sheet or its contents page.
import ./catalog { Catalog }
import ./device { Device }
import ./names { Item, Names }
import ./naming
import ./reading/formats
import ./refusal { Refusal }

pub type Outline {
  pub readonly catalog: Frozen<Catalog>,
  pub readonly oversized: Oversized,
  pub readonly first_names: ProofOnly<Names>,  // the reader's, once those were given
}
  claim is_rightly_oversized(@catalog.value, @first_names.device, @oversized)
  claim every source, _ in @catalog.files { @first_names.paths.has(@front_item(source)) }

// The files that are split into parts, and whose links lead to a contents page with a name of its
// own. A page that can't be cut is split too, but isn't among these, since it keeps its name.
pub type Oversized = Set<Text>

// A file that isn't a page is oversized just if it's over the limit. Of the pages, only a style
// sheet can be.
pub spec fn is_rightly_oversized(catalog: Catalog, device: Device, oversized: Oversized) -> Bool {
  (every source in oversized { catalog.files.has(source) or catalog.pages.has(source) })
    and every source, file in catalog.files {
      if catalog.pages.has(source) {
        not oversized.has(source) or formats.is_style_sheet(source)
      } else {
        oversized.has(source) == (file.stat.size > device.max_file)
      }
    }
}

// Returns the oversized files that aren't style sheets.
pub fn large_files(catalog: Catalog, device: Device) -> Oversized {
  claim is_rightly_oversized(catalog, device, result)

  var large = Oversized()
  for source, file in catalog.files {
    invariant every it: Text {
      large.has(it)
        == (not _rest.has(it)
          and not catalog.pages.has(it)
          and catalog.files.get(it) is some(seen)
          and seen.stat.size > device.max_file)
    }

    if file.stat.size > device.max_file and not catalog.pages.has(source) { large.add(source) }
  }

  large
}

// Names each folder and each front.
pub fn Outline.new(
  take catalog: Frozen<Catalog>,
  take oversized: Oversized,
  edit names: Names,
) -> Outline fails Refusal {
  proved require is_rightly_oversized(catalog.value, names.device, oversized)
  claim names.keeps(old names)
  claim if succeeds {
    identical(result.catalog, catalog)
      and identical(result.oversized, oversized)
      and identical(result.first_names, names)
  }

  var items = List<Item>()
  for source in catalog.folders { items.push(Item { source, role: :folder }) }
  for source, _ in catalog.files { items.push(front_item(oversized, source)) }
  naming.name_all(edit names, items)
  Outline { catalog, oversized, first_names: proof_only(names) }
}

fn front_item(oversized: Oversized, source: Str) -> Item {
  Item { source, role: if oversized.has(source) { :contents } else { :file } }
}

pub fn Outline.front_item(self, source: Str) -> Item { front_item(@oversized, source) }

pub spec fn Outline.front_path(self, source: Str) -> Text {
  @first_names.paths.get(@front_item(source)) else ""
}

pub fn Outline.is_oversized(self, source: Str) -> Bool { @oversized.has(source) }

// Whether this is a page that keeps its name, and whose links are adjusted.
pub fn Outline.is_adjusted(self, source: Str) -> Bool {
  @catalog.pages.has(source) and not @is_oversized(source)
}

// Whether only sheets and parts have been named since, so that no link's target has moved.
pub spec fn Outline.still_holds(self, names: Names) -> Bool {
  names.keeps(@first_names)
    and every item, _ in names.paths { item.role is not :folder or @first_names.paths.has(item) }
}
