// Why each link on a sheet opens the right path, and why the sheet then fits the device.
part of layout

proof fn paths_are_plain(names: Names) {
  claim every _, path in names.paths {
    urls.is_file_path(path) and tree.name(path).size <= device.max_name_size
  }

  prove every _, path in names.paths {
    urls.is_file_path(path) and tree.name(path).size <= device.max_name_size
  } by {
    urls.splits_at_last_slash(path)
  }
}

proof fn sheets_are_neighbors(layout: Layout, here: Sheet, item: Item) {
  require item.source == here.source and item.role is not :folder

  claim if layout.has_sheet(here) and layout.names.paths.get(item) is some(other) {
    urls.is_plain(here.path)
      and urls.is_plain(other)
      and urls.link_of(here.path, other, "").size <= 3 * device.max_name_size
  }

  paths_are_plain(layout.names)
  if layout.has_sheet(here) and layout.names.paths.get(item) is some(other) {
    urls.neighbor_is_short(here.path, other)
  }
}

// A URL can be written for a link's destination, and the page has room for it.
proof fn destination_is_sound(layout: Layout, link: Link, here: Sheet) {
  spec room = widest_url_size(
    layout.outline,
    layout.widest_for(here.source),
    layout.outline.front_path(here.source),
    link,
  )
  spec target = layout.catalog().target_of(link.address.path)
  claim if target is none { room is none }
  claim if layout.has_sheet(here)
      and target is some(it)
      and layout.destination(it, link.address.fragment, here) is some(path) {
    urls.is_plain(here.path) and urls.is_plain(path)
  }

  claim if layout.was_cut_with_room(here)
      and target is some(it)
      and layout.destination(it, link.address.fragment, here) is some(path) {
    room is some(size) and urls.link_of(here.path, path, link.address.suffix).size <= size
  }

  paths_are_plain(layout.names)
  if target is some(it) { front_has_room(layout, here, link, it) }
  if target is some(:file(source)) and link.address.fragment is some(anchor) {
    if layout.paged.get(source)?.sheets.number_with(anchor) is some(number) {
      prove layout.outline.is_adjusted(source)
      anchor_has_room(layout, here, link, source, number)
    } else {
      anchor_has_room(
        layout,
        here,
        link,
        source,
        if source == here.source { here.number } else { 1 },
      )
    }
  }
}

// ## Sizes

// Whether just this file was given sheets, and those with room for `widest`.
spec fn Layout.has_recut(self, earlier: Layout, source: Str, widest: WidestSheets) -> Bool {
  @paged.get(source) is some(paged) and identical(paged.cut_for, widest) and every other: Text {
    other == source or identical(@paged.get(other), earlier.paged.get(other))
  }
}

spec fn Paged.has_room(self, outline: Outline, source: Str) -> Bool {
  leaves_room(@sheets, outline, @cut_for, outline.front_path(source))
}

spec fn leaves_room(cut: Sheets, outline: Outline, widest: WidestSheets, here: Str) -> Bool {
  cut.fit(outline.first_names.device.max_file, slot => widest_growth(outline, widest, here, slot))
}

// Whether `widest` has a name for each page that was ever cut, as wide as any of its sheets' names.
spec fn are_widest(outline: Outline, names: Names, widest: WidestSheets) -> Bool {
  (every source, wide in widest { is_as_wide_as_front(outline, names, source, wide) })
    and every item, path in names.paths { is_covered(outline, widest, item, path) }
}

spec fn is_as_wide_as_front(outline: Outline, names: Names, source: Str, wide: Str) -> Bool {
  outline.is_adjusted(source)
    and urls.is_file_path(wide)
    and names.paths.get(Item { source, role: :file }) is some(front)
    and tree.parent(front) == tree.parent(wide)
    and urls.name_width(front) <= urls.name_width(wide)
}

spec fn is_covered(outline: Outline, widest: WidestSheets, item: Item, path: Str) -> Bool {
  item.role is not :sheet(_)
    or not outline.is_adjusted(item.source)
    or (widest.get(item.source) is some(wide) and urls.name_width(path) <= urls.name_width(wide))
}

spec fn Layout.widest_for(self, source: Str) -> WidestSheets {
  paged = @paged.get(source) else return Map()
  paged.cut_for
}

proof fn widest_is_longest(layout: Layout, here: Sheet, item: Item) {
  spec widest = layout.widest_for(here.source)
  spec from = urls.names_in(tree.parent(here.path))
  claim if are_widest(layout.outline, layout.names, widest)
      and item.role is :file | :sheet(_)
      and layout.names.paths.get(item) is some(path)
      and widest.get(item.source) is some(wide) {
    urls.url_of(from, path.bytes.parts('/')).size <= urls.url_of(from, wide.bytes.parts('/')).size
  }

  if are_widest(layout.outline, layout.names, widest)
      and item.role is :file | :sheet(_)
      and layout.names.paths.get(item) is some(path)
      and widest.get(item.source) is some(wide) {
    paths_are_plain(layout.names)
    urls.narrower_is_shorter(tree.parent(here.path), path, wide)
  }
}

// A link with a fragment has room, whichever sheet of its target it leads to.
proof fn anchor_has_room(layout: Layout, here: Sheet, link: Link, source: Str, number: Int) {
  spec widest = layout.widest_for(here.source)
  spec front = layout.outline.front_path(here.source)
  spec item = layout.sheet_item(source, number)
  spec applies = layout.has_sheet(here)
    and layout.is_settled()
    and layout.outline.is_adjusted(here.source)
    and link.address.fragment is not none
    and layout.catalog().target_of(link.address.path) == :file(source)
    and (number <= 1 or layout.outline.is_adjusted(source))
  claim if applies and layout.names.paths.get(item) is some(path) {
    widest_url_size(layout.outline, widest, front, link) is some(size)
      and urls.link_of(here.path, path, link.address.suffix).size <= size
  }

  if applies and layout.names.paths.get(item) is some(path) {
    prove are_widest(layout.outline, layout.names, widest)
    sheet_is_beside_front(layout, here)
    if widest.has(source) {
      prove layout.outline.is_adjusted(source)
      widest_is_longest(layout, here, item)
    } else {
      prove number <= 1
      prove path == layout.outline.front_path(source)
      prove here.source != source or here.path == front
      prove (path == front) == (source == here.source)
        and (path == here.path) == (source == here.source)
    }
  }
}

// Any other link is the same from each sheet of its page.
proof fn front_has_room(layout: Layout, here: Sheet, link: Link, target: Target) {
  spec widest = layout.widest_for(here.source)
  spec front = layout.outline.front_path(here.source)
  spec applies = layout.has_sheet(here)
    and layout.catalog().files.has(here.source)
    and layout.catalog().target_of(link.address.path) == target
  spec size = widest_url_size(layout.outline, widest, front, link)
  claim if applies and target is :folder(source) {
    size
      == urls.link_of(here.path, folder_destination(layout.names, source), link.address.suffix).size
  }

  claim if applies and target is :file(source) and link.address.fragment is none {
    layout.names.paths.get(layout.sheet_item(source, 1)) is some(path)
      and size == urls.link_of(here.path, path, link.address.suffix).size
  }

  if applies {
    homes_are_kept(layout.outline, layout.names)
    paths_are_plain(layout.names)
    sheet_is_beside_front(layout, here)
    if target is :folder(source) {
      prove folder_destination(layout.names, source) != here.path.bytes
      prove folder_destination(layout.names, source) != front.bytes
    }
  }
}

// Whether this is a sheet of a page that was cut with room for the widest sheets that there now
// are.
spec fn Layout.was_cut_with_room(self, here: Sheet) -> Bool {
  @has_sheet(here) and @is_settled() and @outline.is_adjusted(here.source)
}

proof fn sheet_is_beside_front(layout: Layout, here: Sheet) {
  claim if layout.has_sheet(here) and layout.catalog().files.has(here.source) {
    tree.parent(here.path) == tree.parent(layout.outline.front_path(here.source))
  }
}

// Whether a text fits the room that was left for it. If none was left, the slot has to stay as it
// is.
spec fn is_within(written: Text?, room: Int?) -> Bool {
  match room {
    some(size) => written is some(text) and text.size <= size
    none => written is none
  }
}

// How many bytes `widest_text` adds to the page at `here`.
spec fn widest_growth(outline: Outline, widest: WidestSheets, here: Str, slot: Slot) -> Int {
  size = widest_size(outline, widest, here, slot) else return 0
  slot.units.size_of(size) - (slot.span.end - slot.span.start)
}

// The size of what `widest_text` returns.
spec fn widest_size(outline: Outline, widest: WidestSheets, here: Str, slot: Slot) -> Int? {
  opaque
  if split_pictures.change_to(outline, slot) is some(change) {
    return markup_size(outline, here, change)
  }

  :link(link) = slot.content else return none
  widest_url_size(outline, widest, here, link)
}

spec fn widest_url_size(outline: Outline, widest: WidestSheets, here: Str, link: Link) -> Int? {
  opaque
  suffix = link.address.suffix
  match outline.catalog.target_of(link.address.path) {
    none => none
    some(:folder(source)) =>
      urls.link_of(here, folder_destination(outline.first_names, source), suffix).size
    some(:file(source)) => if link.address.fragment is not none
        and widest.get(source) is some(path) {
      urls.url_of(urls.names_in(tree.parent(here)), path.bytes.parts('/')).size + suffix.size
    } else {
      urls.link_of(here, outline.front_path(source), suffix).size
    }
  }
}

spec fn markup_size(outline: Outline, here: Str, change: Change) -> Int {
  match change {
    :removed => 0
    :quoted => 2
    :notice(source) =>
      split_pictures.notice_size + urls.link_of(here, outline.front_path(source), "").size
  }
}

proof fn home_is_kept(outline: Outline, later: Names, source: Str) {
  require outline.still_holds(later)
  claim naming.home_of(later, source) == naming.home_of(outline.first_names, source)
  decreases source.size

  if not source.is_empty() { home_is_kept(outline, later, tree.parent(source)) }
}

proof fn homes_are_kept(outline: Outline, later: Names) {
  require outline.still_holds(later)
  claim every source: Text {
    naming.home_of(later, source) == naming.home_of(outline.first_names, source)
  }

  prove every source: Text {
    naming.home_of(later, source) == naming.home_of(outline.first_names, source)
  } by {
    home_is_kept(outline, later, source)
  }
}

proof fn sheet_fits(layout: Layout, here: Sheet) {
  require layout.has_sheet(here),
    layout.paged.has(here.source),
    1 <= here.number <= layout.sheet_count(here.source)

  spec paged = layout.paged[here.source]
  spec max_file = layout.names.device.max_file

  require every slot in paged.sheets.slots_on(here.number) { layout.text_for(slot, here) returns _ }

  claim if layout.is_settled() {
    paged.sheets.most_bytes(here.number, slot => slot.growth(layout.text_for(slot, here)))
      <= max_file
  }

  if layout.is_settled() {
    widest = layout.widest_for(here.source)
    prove every slot in paged.sheets.slots_on(here.number) {
      paged.sheets.page.slots.has(slot) and layout.outline.is_adjusted(here.source)
    }

    front = layout.outline.front_path(here.source)
    sheets.narrower_sheet_fits(
      paged.sheets,
      here.number,
      max_file,
      slot => widest_growth(layout.outline, widest, front, slot),
      slot => slot.growth(layout.text_for(slot, here)),
    )
  }
}
