// Writes a page for the device, and says how much room its slots may need before it's cut.
part of layout

// One sheet of a file, and its path on the device.
data Sheet { source: Str, number: Int, path: Str }

fn Layout.sheet(self, source: Str, number: Int) -> Sheet {
  Sheet { source, number, path: @sheet_path(source, number) }
}

// Returns one sheet of a page, as it's delivered.
pub fn Layout.render(self, source: Str, number: Int) -> List<u8> {
  // **A sheet is its stretch of the page,** with each slot replaced by what `text_for` gives.
  claim result
    == @paged[source].sheets.content(number, slot => @text_for(slot, @sheet(source, number)))
      + if number < @sheet_count(source) {
        sheets.onward_link(@onward_url(@sheet(source, number))).bytes
      } else {
        []
      }

  // **A sheet fits the device,** once its links are adjusted.
  claim if @is_settled() { result.size <= @names.device.max_file }

  here = @sheet(source, number)
  bytes =
    @paged[source].sheets.render(number, slot => @text_for(slot, here), () => @onward_url(here))
  proof sheet_fits(self, here)
  bytes
}

fn Layout.onward_url(self, here: Sheet) -> Text {
  // **A sheet leads on to the next.**
  claim if @has_sheet(here) {
    urls.opens(here.path, result) == @sheet_path(here.source, here.number + 1).bytes
      and result.size <= 3 * device.max_name_size
  }

  next = @sheet_path(here.source, here.number + 1)
  proof sheets_are_neighbors(self, here, @sheet_item(here.source, here.number + 1))
  urls.link(here.path, next, "")
}

// Returns what to write in a slot on this sheet, or none if it stays as it is.
fn Layout.text_for(self, slot: Slot, here: Sheet) -> Text? {
  // **A link that worked leads to the same content.** Any other is left alone. A `srcset` never
  // offers a contents page in place of a picture.
  claim if @has_sheet(here) and slot.content is :link(link) {
    match @catalog().target_of(link.address.path) {
      none => result is none
      some(:file(source)) if link.is_choice and @outline.is_oversized(source) => result == ""
      some(target) => result is some(url) and @leads_to(url, target, link.address, here)
    }
  }

  claim if @was_cut_with_room(here) {
    is_within(
      result,
      widest_size(@outline, @widest_for(here.source), @outline.front_path(here.source), slot),
    )
  }

  proof sheet_is_beside_front(self, here)
  if split_pictures.change_to(@outline, slot) is some(change) {
    return @markup_for(change, here.path)
  }

  @url_for(try slot.link(), here)
}

// Returns none if the link didn't work in the original.
fn Layout.url_for(self, link: Link, here: Sheet) -> Text? {
  claim if @has_sheet(here) {
    match @catalog().target_of(link.address.path) {
      none => result is none
      some(target) => result is some(url) and @leads_to(url, target, link.address, here)
    }
  }

  claim if @was_cut_with_room(here) {
    is_within(
      result,
      widest_url_size(@outline, @widest_for(here.source), @outline.front_path(here.source), link),
    )
  }

  proof destination_is_sound(self, link, here)
  target = try @catalog().target_of(link.address.path)
  suffix = link.address.suffix
  if target is :file(source) and link.address.fragment is some(anchor) {
    if @paged.get(source)?.sheets.number_with(anchor) is some(number) {
      return urls.link(here.path, @sheet_path(source, number), suffix)
    }

    // A fragment such as `#top` stays on its own sheet.
    if source == here.source { return urls.link(here.path, here.path, suffix) }
  }

  urls.link(here.path, @front_of(target), suffix)
}

// Returns what to write on the page at `here`, in a slot that a split picture changes.
fn Layout.markup_for(self, change: Change, here: Str) -> Text {
  proved require if change is :notice(source) { @catalog().files.has(source) }
  claim result.size == markup_size(@outline, here, change)

  match change {
    :removed => ""
    :quoted => "\"\""
    :notice(source) => split_pictures.notice(urls.link(here, @sheet_path(source, 1), ""))
  }
}

// Returns the path on the device that a link with no fragment opens. For a file, that depends on
// whether it's oversized today, unlike `Names.namesake_of`.
fn Layout.front_of(self, target: Target) -> Text {
  match target {
    :folder(source) => tree.join(naming.folder_for(@names, source), "")
    :file(source) => @sheet_path(source, 1)
  }
}

// ## The room to leave

// Returns a text that's as long as any that `text_for` may give, on any sheet of the page at
// `here`.
fn Layout.widest_text(self, slot: Slot, here: Str, widest: WidestSheets) -> Text? {
  claim result?.size == widest_size(@outline, widest, here, slot)

  if split_pictures.change_to(@outline, slot) is some(change) { return @markup_for(change, here) }
  @widest_url(try slot.link(), here, widest)
}

// Returns a URL that's as long as any that `url_for` may give, whichever sheets the link joins.
fn Layout.widest_url(self, link: Link, here: Str, widest: WidestSheets) -> Text? {
  claim result?.size == widest_url_size(@outline, widest, here, link)

  proof homes_are_kept(@outline, @names)
  target = try @catalog().target_of(link.address.path)
  if target is :file(source)
      and link.address.fragment is not none
      and widest.get(source) is some(path) {
    return urls.relative(tree.parent(here), path) + link.address.suffix
  }

  urls.link(here, @front_of(target), link.address.suffix)
}

// ## What the claims mean

spec fn Layout.has_sheet(self, sheet: Sheet) -> Bool {
  @names.paths.get(@sheet_item(sheet.source, sheet.number)) == sheet.path
}

spec fn Layout.leads_to(self, url: Text, target: Target, address: Address, here: Sheet) -> Bool {
  url.ends_with(address.suffix)
    and urls.opens(here.path, url) == @destination(target, address.fragment, here)
}

// The path on the device that has what a link led to.
spec fn Layout.destination(self, target: Target, fragment: Text?, here: Sheet) -> [u8]? {
  match target {
    :folder(source) => folder_destination(@names, source)
    :file(source) => {
      number = if fragment is some(anchor) {
        @paged.get(source)?.sheets.number_with(anchor)
          else (if source == here.source { here.number } else { 1 })
      } else {
        1
      }

      @names.paths.get(@sheet_item(source, number))?.bytes
    }
  }
}

// What a link to a folder opens. It ends in a slash, unless it's the top folder.
spec fn folder_destination(names: Names, source: Str) -> [u8] {
  home = naming.home_of(names, source)
  if home.is_empty() { [] } else { home.bytes + "/" }
}
