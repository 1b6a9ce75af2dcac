// Turns a listed path into the address that the page links to.
import ./names

const path_bytes =
  ascii_set_where(c => c is 'a'..='z' | 'A'..='Z' | '0'..='9' | '-' | '.' | '_' | '~' | '/')

// `folder` is the address that links start from. It ends in a slash, or is empty for a page that
// sits beside its files. `listed` is the same folder as the listing's paths spell it.
pub type Base { folder: Text, listed: Text = "" }

pub fn Base.beside_the_files() -> Base { Base { folder: "" } }

// A bare "mirrors.example/app" is refused, since a browser would take the host for a folder.
pub fn Base.parse(address: Str) -> Base? {
  if address.is_blank() { return Base.beside_the_files() }
  folder = "{address.trim().trim_suffix("/")}/"
  is_rooted = folder.starts_with("/") or origin_of(folder) != ""
  if not is_rooted or folder.has('?') or folder.has('#') or safe_href(folder) is none {
    return none
  }

  Base { folder }
}

pub fn Base.listed_as(self, listed: Str) -> Base { Base { ..self, listed } }

// As in a browser, a path may also be a whole address, or start from the top of the site.
pub fn Base.link_to(self, listed_path: Str) -> Href {
  path = names.below(listed_path, @listed)
  origin = origin_of(path)
  encoded = path[origin.size..].percent_encode(keep: path_bytes)
  address = if origin != "" or path.starts_with("/") {
    host = if origin == "" { origin_of(@folder) } else { origin }
    "{host}/{encoded.trim_start_chars(ascii_set("/"))}"
  } else {
    @folder + encoded
  }

  safe_href(address) else panic("a checked origin and an encoded path make a safe link")
}

// Returns the scheme and the host, or nothing if the address doesn't begin with valid ones.
fn origin_of(address: Str) -> Str {
  rest = address.strip_prefix("https://") else address.strip_prefix("http://") else return ""
  origin = address[..address.size - rest.size + rest.cut('/').0.size]
  if safe_href("{origin}/") is none { "" } else { origin }
}
