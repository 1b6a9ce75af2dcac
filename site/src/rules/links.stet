// Turns a listed path into the address that the page links to.
import ./paths

const path_bytes =
  ascii_set_where(c => c is 'a'..='z' | 'A'..='Z' | '0'..='9' | '-' | '.' | '_' | '~' | '/')

// `folder` is the address that links start from. It ends in a slash, or is empty for a page that
// sits beside its files. `listed` is the same folder as the listing's paths spell it.
pub type Base { pub readonly folder: Text, pub readonly listed: Text = "" }
  claim is_unbroken(@folder)

pub fn Base.beside_the_files() -> Base { Base { folder: "" } }

// A bare "mirrors.example/app" is refused, since a browser would take the host for a folder.
pub fn Base.parse(address: Str) -> Base? {
  claim if address.is_blank() { result?.folder == "" }
  claim if not address.is_blank() and result is some(base) {
    base.folder == "{address.trim().trim_suffix("/")}/".bytes.link_tidied()
  }

  if address.is_blank() { return Base.beside_the_files() }
  folder = "{address.trim().trim_suffix("/")}/"
  is_rooted = folder.starts_with("/") or origin_of(folder) != ""
  if not is_rooted or folder.has('?') or folder.has('#') { return none }
  Base { folder: "{try safe_href(folder)}" }
}

pub fn Base.listed_as(self, listed: Str) -> Base { Base { ..self, listed } }

// How a listed path may spell the folder. Pasted links name none, but may have its address, whole
// or from the top of the site.
pub fn Base.spellings(self) -> List<Text> {
  if @listed != "" { return [@listed] }
  [@folder[..], @folder[origin_of(@folder).size..]].filter_map(address => address.percent_decode())
}

// As in a browser, a path outside the listed folder may also be a whole address, or start from the
// top of the site.
pub fn Base.link_to(self, listed_path: Str) -> Href {
  claim if path_below(listed_path, @listed) is some(below) { leads_to(result, @folder, below) }

  path = paths.below(listed_path, @listed)
  origin = if path == listed_path { origin_of(path) } else { "" }
  encoded = path[origin.size..].percent_encode(keep: path_bytes)
  address = if origin != "" or path.starts_with("/") {
    host = if origin == "" { origin_of(@folder) } else { origin }
    "{host}/{encoded.trim_start_chars(ascii_set("/"))}"
  } else {
    @folder + encoded
  }

  safe_href(address) else panic("a checked origin and an encoded path make a safe link")
}

// With no listed folder, any path is below it but a rooted one or a whole address.
pub spec fn path_below(path: [u8], listed: [u8]) -> [u8]? {
  if listed.is_empty() {
    is_rooted = path.starts_with("/") or path.starts_with("http://") or path.starts_with("https://")
    return if is_rooted { none } else { path }
  }

  if not path.starts_with(listed) { return none }
  path[path.skip(listed.size, ascii_set("/"))..]
}

// Whether the link is the folder's address, followed by what a server decodes to the path. No part
// of the path may pass for a query, a fragment or a scheme.
pub spec fn leads_to(link: [u8], folder: [u8], path: [u8]) -> Bool {
  link.starts_with(folder)
    and link[folder.size..].percent_decoded(false) == path
    and every byte in link[folder.size..] { byte is not ('?' | '#' | ':') }
}

// The "https" of a whole address.
pub fn scheme_of(path: Str) -> Str? {
  (scheme, some(_)) = path.cut_text("://") else return none
  if scheme != "" and scheme.bytes.all(c => c is 'a'..='z' | 'A'..='Z') { scheme } else { none }
}

// Whether it's a whole address that a page can't link to, such as one for FTP or with a password.
pub fn is_off_the_web(path: Str) -> Bool {
  rest = path.strip_prefix("https://")
    else path.strip_prefix("http://")
    else return scheme_of(path) is not none
  rest.cut('/').0.has('@')
}

// Returns the scheme and the host, or nothing if the address doesn't begin with valid ones.
fn origin_of(address: Str) -> Str {
  rest = address.strip_prefix("https://") else address.strip_prefix("http://") else return ""
  origin = address[..address.size - rest.size + rest.cut('/').0.size]
  if safe_href("{origin}/") is none { "" } else { origin }
}
