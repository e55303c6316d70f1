// Turns the links of a page into absolute addresses, each with one spelling.
import url

pub type Link = web(Text) | malformed(Text)

// Browsers drop these wherever they are in a link.
const line_breaks_and_tabs = ascii_set("\t\r\n")

// Returns none for a link that isn't to the web at all, such as `mailto:`. A `:web` address has no
// fragment and no default port, and its path is at least "/".
pub fn resolve(base: Str, reference: Str) -> Link? {
  written = reference.trim().split_in(line_breaks_and_tabs).list().join("")
  (target, _) = written.cut('#')
  if scheme_of(target) is some(scheme) and scheme != "http" and scheme != "https" { return none }

  absolute = url.resolve(base, with_slashes(target)) else return :malformed(target)
  :web(normalize(absolute) else return :malformed(target))
}

// Browsers read a backslash before the query as a slash.
fn with_slashes(reference: Str) -> Text {
  query_start = reference.find_or_end('?')
  reference[..query_start].replace("\\", "/") + reference[query_start..]
}

fn scheme_of(reference: Str) -> Text? {
  (name, some(_)) = reference.cut(':') else return none
  if not (try name.get(0)).is_letter() { return none }
  if not name.bytes.all(c => c.is_letter() or c.is_digit() or c is '+' | '-' | '.') { return none }
  name.lower_ascii()
}

fn normalize(absolute: Str) -> Text? {
  var parts = try url.parse(absolute)
  scheme = try parts.normalized_scheme()
  if (scheme == "http" and parts.port == 80) or (scheme == "https" and parts.port == 443) {
    parts.port = none
  }

  if parts.path.is_empty() { parts.path = "/" }
  parts.text()
}

// Splits an address that `resolve` made into its origin, and its path with the query.
pub fn split(address: Str) -> (Str, Str) {
  (scheme, some(rest)) = address.cut_text("://") else panic("a resolved address has a scheme")
  path_start = scheme.size + 3 + rest.find_or_end('/')
  (address[..path_start], address[path_start..])
}

pub fn origin(address: Str) -> Str { split(address).0 }

pub fn path_and_query(address: Str) -> Str { split(address).1 }

// Whether two addresses have one host, but differ in their scheme or in a "www." before it.
pub fn is_near_miss(address: Str, other: Str) -> Bool {
  (scheme, host) = scheme_and_host(address)
  (other_scheme, other_host) = scheme_and_host(other)
  host.trim_prefix("www.") == other_host.trim_prefix("www.")
    and (scheme != other_scheme or host != other_host)
}

fn scheme_and_host(address: Str) -> (Text, Text) {
  parts = url.parse(address) else panic("a resolved address is a URL")
  (parts.normalized_scheme() else "", parts.normalized_host() else "")
}
