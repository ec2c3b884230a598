// Why each link on a sheet opens the right path, and why the sheet then fits the device.
part of layout

proof fn paths_are_plain(names: Names) {
  claim every _, path in names.paths {
    urls.is_file_path(path) and tree.name(path).size <= device.max_name_size
  }

  prove every _, path in names.paths {
    urls.is_file_path(path) and tree.name(path).size <= device.max_name_size
  } by {
    urls.splits_at_last_slash(path)
  }
}

proof fn folders_are_plain(names: Names, target: Target) {
  claim if target is :folder(source) { urls.is_plain(folder_path(names, source)) }
}

// ## Sizes

// Whether only sheets and parts were named in between, so that a link's target hasn't moved.
spec fn adds_only_pieces(
  catalog: Catalog,
  oversized: Oversized,
  first: Names,
  later: Names,
) -> Bool {
  (every source, _ in catalog.files { first.paths.has(front_item(oversized, source)) })
    and every item, _ in later.paths { item.role is not :folder or first.paths.has(item) }
}

// Whether just this file was given sheets, and those with room for `widest`.
spec fn Layout.has_recut(self, earlier: Layout, source: Str, widest: WidestSheets) -> Bool {
  @paged.get(source) is some(paged) and identical(paged.cut_for, widest) and every other: Text {
    other == source or identical(@paged.get(other), earlier.paged.get(other))
  }
}

spec fn Paged.has_room(
  self,
  catalog: Catalog,
  oversized: Oversized,
  names: Names,
  source: Str,
) -> Bool {
  leaves_room(@sheets, catalog, oversized, names, @cut_for, front_path(oversized, names, source))
}

spec fn leaves_room(
  cut: Sheets,
  catalog: Catalog,
  oversized: Oversized,
  names: Names,
  widest: WidestSheets,
  here: Str,
) -> Bool {
  cut.fit(
    names.device.max_file,
    link => widest_growth(catalog, oversized, names, widest, here, link),
  )
}

// Whether `widest` has a name for each page that was ever cut, as wide as any of its sheets' names.
spec fn are_widest(
  catalog: Catalog,
  oversized: Oversized,
  names: Names,
  widest: WidestSheets,
) -> Bool {
  (every source, wide in widest { is_as_wide_as_front(catalog, oversized, names, source, wide) })
    and every item, path in names.paths { is_covered(catalog, oversized, widest, item, path) }
}

spec fn is_as_wide_as_front(
  catalog: Catalog,
  oversized: Oversized,
  names: Names,
  source: Str,
  wide: Str,
) -> Bool {
  is_adjusted(catalog, oversized, source)
    and urls.is_file_path(wide)
    and names.paths.get(Item { source, role: :file }) is some(front)
    and tree.parent(front) == tree.parent(wide)
    and urls.name_width(front) <= urls.name_width(wide)
}

spec fn is_covered(
  catalog: Catalog,
  oversized: Oversized,
  widest: WidestSheets,
  item: Item,
  path: Str,
) -> Bool {
  item.role is not :sheet(_)
    or not is_adjusted(catalog, oversized, item.source)
    or (widest.get(item.source) is some(wide) and urls.name_width(path) <= urls.name_width(wide))
}

spec fn Layout.widest_for(self, source: Str) -> WidestSheets {
  paged = @paged.get(source) else return Map()
  paged.cut_for
}

proof fn widest_is_longest(layout: Layout, here: Sheet, item: Item) {
  spec widest = layout.widest_for(here.source)
  spec from = urls.names_in(tree.parent(here.path))
  claim if are_widest(layout.catalog.value, layout.oversized, layout.names, widest)
      and item.role is :file | :sheet(_)
      and layout.names.paths.get(item) is some(path)
      and widest.get(item.source) is some(wide) {
    urls.url_of(from, path.bytes.parts('/')).size <= urls.url_of(from, wide.bytes.parts('/')).size
  }

  if are_widest(layout.catalog.value, layout.oversized, layout.names, widest)
      and item.role is :file | :sheet(_)
      and layout.names.paths.get(item) is some(path)
      and widest.get(item.source) is some(wide) {
    paths_are_plain(layout.names)
    urls.narrower_is_shorter(tree.parent(here.path), path, wide)
  }
}

spec fn front_path(oversized: Oversized, names: Names, source: Str) -> Text {
  names.paths.get(front_item(oversized, source)) else ""
}

// The most bytes that a link can add to a sheet of this page.
spec fn Layout.most_growth(self, widest: WidestSheets, page: Str, link: Link) -> Int {
  widest_growth(
    @catalog.value,
    @oversized,
    @first_names,
    widest,
    front_path(@oversized, @first_names, page),
    link,
  )
}

// How many bytes `widest_url` adds to the page at `here`.
spec fn widest_growth(
  catalog: Catalog,
  oversized: Oversized,
  names: Names,
  widest: WidestSheets,
  here: Str,
  link: Link,
) -> Int {
  opaque
  written = link.span.end - link.span.start
  suffix = link.address.suffix
  if link.is_notice {
    some(:file(source)) = catalog.target_of(link.address.path) else return 0
    if not oversized.has(source) { return 0 }
    return contents.notice_size
      + urls.link_of(here, front_path(oversized, names, source), "").size
      - written
  }

  match catalog.target_of(link.address.path) {
    none => 0
    some(:folder(source)) => urls.link_of(here, folder_path(names, source), suffix).size - written
    some(:file(source)) => if link.address.fragment is not none
        and widest.get(source) is some(path) {
      urls.url_of(urls.names_in(tree.parent(here)), path.bytes.parts('/')).size
        + suffix.size
        - written
    } else {
      urls.link_of(here, front_path(oversized, names, source), suffix).size - written
    }
  }
}

proof fn home_is_kept(
  catalog: Catalog,
  oversized: Oversized,
  first: Names,
  later: Names,
  source: Str,
) {
  require later.keeps(first), adds_only_pieces(catalog, oversized, first, later)
  claim naming.home_of(later, source) == naming.home_of(first, source)
  decreases source.size

  if not source.is_empty() {
    home_is_kept(catalog, oversized, first, later, tree.parent(source))
  }
}

proof fn homes_are_kept(catalog: Catalog, oversized: Oversized, first: Names, later: Names) {
  require later.keeps(first), adds_only_pieces(catalog, oversized, first, later)
  claim every source: Text {
    naming.home_of(later, source) == naming.home_of(first, source)
  }

  prove every source: Text {
    naming.home_of(later, source) == naming.home_of(first, source)
  } by {
    home_is_kept(catalog, oversized, first, later, source)
  }
}

proof fn sheet_fits(layout: Layout, here: Sheet) {
  require layout.has_sheet(here),
    layout.paged.has(here.source),
    1 <= here.number <= layout.sheet_count(here.source)

  spec paged = layout.paged[here.source]
  spec max_file = layout.names.device.max_file

  require every link in paged.sheets.links_on(here.number) { layout.url_for(link, here) returns _ }

  claim if layout.is_settled() {
    paged.sheets.most_bytes(here.number, link => link.growth(layout.url_for(link, here)))
      <= max_file
  }

  if layout.is_settled() {
    widest = layout.widest_for(here.source)
    prove every link in paged.sheets.links_on(here.number) {
      paged.sheets.page.links.has(link) and layout.is_adjusted(here.source)
    }

    prove paged.has_room(layout.catalog.value, layout.oversized, layout.first_names, here.source)
    prove paged.sheets.most_bytes(
      here.number,
      link => layout.most_growth(widest, here.source, link),
    ) <= max_file
    sheets.narrower_links_take_less(
      paged.sheets,
      here.number,
      link => layout.most_growth(widest, here.source, link),
      link => link.growth(layout.url_for(link, here)),
    )
  }
}
