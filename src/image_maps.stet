// Finds a page's image maps, and the pictures that use them. A map's links only work on a sheet
// that has both.
import ./pages { Span }

// Where a picture's tag begins, and the map that it uses.
pub data MapUse { at: Size, map: Span }

// `depth` is how many of the elements that mustn't be cut were open around the map.
data OpenMap { number: Size, depth: Size }

pub type ImageMaps {
  spans: List<Span> = [],
  numbers: Map<Text, Size> = Map(),  // As in a browser, a name means the first map that has it.
  open: List<OpenMap> = [],
  pictures: List<(Size, Text)> = [],  // each one's place, and the name of its map
}

pub fn ImageMaps.new() -> ImageMaps { ImageMaps {} }

pub fn ImageMaps.start(edit self, tag: Span, depth: Size) {
  @open.push(OpenMap { number: @spans.size, depth })
  @spans.push(tag)
}

// Names the map that has just started.
pub fn ImageMaps.add_name(edit self, name: Str) {
  _ = @numbers.get_or_insert(name, @spans.size - 1)
}

// Stretches the open map to the end of one of its tags, and returns where it begins. So a map
// that's never closed ends with its last area.
pub fn ImageMaps.extend_to(edit self, end: Size) -> Size? {
  edit span = @spans[(try @open.last()).number]
  span.end = end
  span.start
}

// Returns the depth that the open map was started with.
pub fn ImageMaps.end(edit self) -> Size? { @open.pop()?.depth }

pub fn ImageMaps.add_picture(edit self, at: Size, name: Str) { @pictures.push((at, name)) }

pub fn ImageMaps.uses(self) -> List<MapUse> {
  @pictures.filter_map(((at, name)) => @numbers.get(name).map(n => MapUse { at, map: @spans[n] }))
}

// Returns the maps that these stretches of a page need and don't have, in the page's order. A map
// may itself hold a picture that needs another.
pub fn missing_from(stretches: [Span], all_uses: [MapUse]) -> List<Span> {
  var missing = Set<Span>(), waiting = copy stretches
  while waiting.pop() is some(stretch) {
    first = all_uses.partition_point(it => it.at < stretch.start)
    for picture in all_uses[first..all_uses.partition_point(it => it.at < stretch.end)] {
      map = picture.map
      is_there = stretches.any(it => it.start <= map.start and map.end <= it.end)
      if not is_there and missing.add(map) { waiting.push(map) }
    }
  }

  missing.keys().sorted_by(map => map.start)
}
