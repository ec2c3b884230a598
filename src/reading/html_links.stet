// Finds the URLs in a page's tags and styles. They're only resolved once the whole page has been
// read, since its `<base>` and its encoding also apply to what comes before them.
import ../pages { Link, Span }
import ../pictures { Member, Pictures }
import ../urls { Address }
import ./documents { Document, Written }
import ./embedded
import ./tags { Tag }

data Choice { url: Span, descriptor: Span }

data Srcset { value: Span, choices: List<Choice>, loads: Bool }

pub type Links { base: Span? = none, urls: List<Written> = [], srcsets: List<Srcset> = [] }

pub fn Links.new() -> Links { Links {} }

// Returns those of the tag's URLs that would name a picture, if it's an image or a `<source>`.
pub fn Links.read_tag(edit self, document: Document, tag: Tag) -> List<Span> {
  element = tag.element
  is_image = tag.is_image(document)
  is_refresh = tag.is_refresh(document)
  href_loads = element is "image" | "use" or tag.is_style_or_icon(document)
  var picture_urls = List<Span>()
  for attribute in tag.attributes {
    span = attribute.value
    match attribute.name {
      "href" if element == "base" => @base = @base else span
      "href" => @urls.push(Written { span, loads: href_loads })
      "xlink:href" => @urls.push(Written { span, loads: element is "image" | "use" })
      "action" | "formaction" => @urls.push(Written { span })
      "src" => {
        @urls.push(Written { span, loads: true })
        if is_image { picture_urls.push(span) }
      }
      "poster" | "background" => @urls.push(Written { span, loads: true })
      "data" if element == "object" => @urls.push(Written { span, loads: true })
      "content" if is_refresh =>
        @urls.append(document.urls_in(Written { span }, embedded.in_refresh))
      "srcset" => picture_urls.append(@read_srcset(document, span, loads: true))
      "imagesrcset" if element == "link" => _ = @read_srcset(document, span, loads: false)
      "style" => @read_css(document, span, has_references: true)
      else => {}
    }
  }

  picture_urls
}

pub fn Links.read_css(edit self, document: Document, span: Span, has_references: Bool) {
  @urls.append(document.urls_in(Written { span, has_references, is_css: true }, embedded.in_css))
}

// Returns its URLs.
fn Links.read_srcset(edit self, document: Document, value: Span, loads: Bool) -> List<Span> {
  spans = document.urls_in(Written { span: value }, embedded.in_srcset).map(it => it.span)
  choices = spans.chunks(2).map(pair => Choice { url: pair[0], descriptor: pair[1] })
  if not choices.is_empty() { @srcsets.push(Srcset { value, choices, loads }) }
  choices.map(choice => choice.url)
}

// Returns the path that the page's links start from, or none if that's on another site.
pub fn Links.base_path(self, document: Document, path: Str) -> Text? {
  span = @base else return path
  urls.resolve(path, document.value_of(span))?.path
}

pub fn Links.resolved(
  self,
  document: Document,
  path: Str,
  base: Str,
  pictures: Pictures,
) -> List<Link> {
  var links = List<Link>()

  // The adjusted links are written from the page itself, so that becomes the base.
  if @base is some(span) and span.start < span.end {
    links.push(Link { span, address: Address { path, suffix: "#", fragment: "" } })
  }

  for url in @urls { links.push(document.link_at(url, base) else continue) }
  for srcset in @srcsets {
    addresses = srcset.choices.map(choice => urls.resolve(base, document.value_of(choice.url)))
    links.append(srcset.links(document.bytes, addresses, Address { path }))
  }

  for element in pictures.elements {
    span = Span { start: element.notices_at, end: element.notices_at }
    addresses = element.urls.filter_map(url => urls.resolve(base, document.value_of(url)))
    paths = Frozen.of(addresses.map(address => some(copy address.path)))
    for number, address in addresses {
      links.push(Link { span, address, role: :notice(Member { paths, number }) })
    }
  }

  links.sort_by(link => link.span.start)
  links
}

// `addresses` has one for each choice. What belongs to no one choice gets the page's `own`.
fn Srcset.links(self, bytes: [u8], addresses: [Address?], own: Address) -> List<Link> {
  paths = Frozen.of(addresses.map(address => address.map(it => copy it.path)))
  var links = List<Link>()
  if bytes[@value.start - 1] is not ('"' | '\'') {
    span = Span { start: @value.start, end: @choices[0].url.start }
    links.push(Link { span, address: own, role: :quotes(paths) })
  }

  for number, choice in @choices {
    next = @choices.get(number + 1)
    end = if next is none { @value.end } else { choice.descriptor.end }
    if addresses[number] is some(address) {
      links.push(Link { span: choice.url, address, loads: @loads, role: :choice })
      links.push(Link { span: Span { start: choice.url.end, end }, address, role: :descriptor })
    }

    if next is some(later) {
      span = Span { start: end, end: later.url.start }
      links.push(Link { span, address: own, role: :comma(Member { paths, number }) })
    }
  }

  links
}
