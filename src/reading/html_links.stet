// Finds the URLs in a page's tags and styles. They're only resolved once the whole page has been
// read, since its `<base>` and its encoding also apply to what comes before them.
import ../pages { Link, Slot, Span }
import ../split_pictures { Pictures, Srcset }
import ../urls { Address }
import ./documents { Document, Written }
import ./embedded
import ./tags { Tag }

pub type Links { base: Span? = none, urls: List<Written> = [], srcsets: List<Srcset> = [] }

pub fn Links.new() -> Links { Links {} }

// Returns those of the tag's URLs that would name a picture, if it's an image or a `<source>`.
pub fn Links.read_tag(edit self, document: Document, tag: Tag) -> List<Span> {
  element = tag.element
  is_image = tag.is_image(document)
  is_refresh = tag.is_refresh(document)
  href_loads = element is "image" | "use" or tag.is_style_or_icon(document)
  var picture_urls = List<Span>()
  for attribute in tag.attributes {
    span = attribute.value
    match attribute.name {
      "href" if element == "base" => @base = @base else span
      "href" => @urls.push(Written { span, loads: href_loads })
      "xlink:href" => @urls.push(Written { span, loads: element is "image" | "use" })
      "action" | "formaction" => @urls.push(Written { span })
      "src" => {
        @urls.push(Written { span, loads: true })
        if is_image { picture_urls.push(span) }
      }
      "poster" | "background" => @urls.push(Written { span, loads: true })
      "data" if element == "object" => @urls.push(Written { span, loads: true })
      "content" if is_refresh =>
        @urls.append(document.urls_in(Written { span }, embedded.in_refresh))
      "srcset" => picture_urls.append(@read_srcset(document, span, loads: true))
      "imagesrcset" if element == "link" => _ = @read_srcset(document, span, loads: false)
      "style" => @read_css(document, span, has_references: true)
      else => {}
    }
  }

  picture_urls
}

pub fn Links.read_css(edit self, document: Document, span: Span, has_references: Bool) {
  @urls.append(document.urls_in(Written { span, has_references, is_css: true }, embedded.in_css))
}

// Returns its URLs.
fn Links.read_srcset(edit self, document: Document, value: Span, loads: Bool) -> List<Span> {
  choices = document.choices_in(value)
  if choices.is_empty() { return [] }
  is_quoted = document.bytes[value.start - 1] is '"' | '\''
  @srcsets.push(Srcset { value, is_quoted, choices, loads })
  choices.map(choice => choice.url)
}

// Returns the path that the page's links start from, or none if that's on another site.
pub fn Links.base_path(self, document: Document, path: Str) -> Text? {
  span = @base else return path
  urls.resolve(path, document.value_of(span))?.path
}

// Returns all of the page's slots, in order.
pub fn Links.slots(
  self,
  document: Document,
  path: Str,
  base: Str,
  pictures: Pictures,
) -> List<Slot> {
  var slots = List<Slot>()

  // The adjusted links are written from the page itself, so that becomes the base.
  if @base is some(span) and span.start < span.end {
    address = Address { path, suffix: "#", fragment: "" }
    slots.push(Slot { span, content: :link(Link { address }) })
  }

  for url in @urls { slots.push(document.slot_for(url, base) else continue) }
  for srcset in @srcsets {
    addresses = srcset.choices.map(choice => urls.resolve(base, document.value_of(choice.url)))
    slots.append(srcset.slots(addresses))
  }

  for element in pictures.elements {
    paths = element.urls.filter_map(url => urls.resolve(base, document.value_of(url))?.path)
    slots.append(element.slots(paths))
  }

  // Notices may share a place, and then they keep their order.
  slots.sort_by(slot => slot.span.start)
  slots
}
