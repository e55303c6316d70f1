// Takes an address apart, and groups it with others like it.
//
// For /t/57?sid=9f3a&sort=new, the *route* is /t/#, which stands for one script on the site. The
// *parts* are what may vary within a route: the 57, sid and sort. The *pattern* is the route with
// the names of the parts, /t/#?sid=*&sort=*.
import ./outline

// After this many different names in a folder, the rest are taken to be titles, as in /wiki/*.
const max_names_in_folder = 16

// With a word as its value, such a parameter picks a script, as in index.php?action=calendar.
const verbs: [Str] = ["act", "action", "cmd", "do", "func", "mode", "module", "op", "page", "view"]

const script_endings: [Str] = [".php", ".asp", ".aspx", ".cgi", ".pl", ".jsp", ".cfm"]

const separators = ascii_set("&;")
const digits = ascii_set("0123456789")
const joiners = ascii_set(".,-_/:")

// A stretch of an address. A piece that has a `part` is left out, or replaced by `blank`, if that
// part is ignored.
data Piece { separator: u8, text: Text, part: Text? = none, blank: Text? = none }

pub type Layout {
  pub readonly route: Text,
  pub readonly pattern: Text,
  path: List<Piece>,
  query: List<Piece>,
}

// The names that have been seen in each folder. A full folder takes no more, so an address that has
// been added always gets the same layout.
pub type Folders { names: Map<Text, Set<Text>> = Map() }

pub fn Folders.new() -> Folders { Folders {} }

// Call this once for an address, before laying it out.
pub fn Folders.add(edit self, path_and_query: Str) {
  (path, query) = path_and_query.cut('?')
  script = @add_below("", path.trim_prefix("/"))
  if title_in(query else "") is some(title) { _ = @add_below("{script}?", title) }
}

// Returns the folder that `path` leads to.
fn Folders.add_below(edit self, top: Str, path: Str) -> Text {
  var folder: Text = top
  for segment in path.split('/') {
    name = segment.cut(';').0
    edit known = @names.get_or_insert(folder, Set())
    if known.size < max_names_in_folder { known.add(outline.of(name).text) }
    folder.add("/{@label(folder, name)}")
  }

  folder
}

// A query's first piece with no value. It may be a path, as in showthread.php?57-a-title.
fn title_in(query: Str) -> Str? {
  query.split_in(separators).first_where(pair => not pair.has('='))
}

// What such a piece is called as a part, so that each title doesn't make a pattern of its own.
fn Folders.name_of_title(self, script: Str, title: Str) -> Text {
  top = "{script}?"
  var folder = copy top
  for name in title.split('/') { folder.add("/{@label(folder, name)}") }
  folder[top.size + 1..]
}

pub fn Folders.lay_out(self, path_and_query: Str) -> Layout {
  (path_text, query_text) = path_and_query.cut('?')
  var route = "", path = List<Piece>()
  for index, segment in path_text.trim_prefix("/").split('/').list() {
    (name, parameters) = segment.cut(';')
    label = @label(route, name)
    route.add("/{label}")
    part: Text? = if label == name { none } else { "path segment {index + 1}" }
    path.push(Piece { separator: '/', text: name, part, blank: label })
    if parameters is some(text) {
      for pair in text.split(';') {
        path.push(Piece { separator: ';', text: pair, part: ";{parameter_name(pair)}" })
      }
    }
  }

  var query = if query_text is some(text) { query_pieces(text) } else { List<Piece>() }
  if edit query.first_where(piece => not piece.text.has('=')) is some(title) {
    title.part = @name_of_title(route, title.text)
  }

  fixed = query.filter(piece => piece.part is none).map(piece => piece.text)
  varying = query.filter_map(piece => "{try piece.part}={form_of(piece.text.cut('=').1 else "")}")
  pattern = with_query(route, fixed + sorted_once(varying))
  Layout { route: with_query(route, fixed), pattern, path, query }
}

fn Folders.label(self, folder: Str, name: Str) -> Text {
  label = outline.of(name).text
  is_script = script_endings.any(ending => name.ends_with(ending))
  is_known = @names.get(folder) is some(known) and known.has(label)
  if is_script or is_known or label == "#" { label } else { "*" }
}

// Some forums separate parameters with `;`.
fn query_pieces(query: Str) -> List<Piece> {
  var pieces = List<Piece>()
  for group in query.split('&') {
    for index, pair in group.split(';').list() {
      part: Text? = if is_verb(pair) { none } else { parameter_name(pair) }
      pieces.push(Piece { separator: if index == 0 { '&' } else { ';' }, text: pair, part })
    }
  }

  pieces
}

// A name is outlined, or else `?1699` and `?1700` would be two patterns.
fn parameter_name(pair: Str) -> Text { outline.of(pair.cut('=').0).text }

// A word between two numbers, as in topic=57.msg900, makes another kind of link than topic=57.20.
fn form_of(value: Str) -> Text {
  word = value.trim_chars(digits)
  name = word.trim_chars(joiners)
  is_marked = not value.starts_with(word)
    and not value.ends_with(word)
    and not word.starts_with(name)
    and name.bytes.all(c => c.is_letter())
    and not outline.of(name).has_date
  if is_marked { "*{word}*" } else { "*" }
}

fn is_verb(pair: Str) -> Bool {
  (name, some(value)) = pair.cut('=') else return false
  verbs.has(name) and value.bytes.all(c => c.is_letter() or c == '_')
}

fn with_query(path: Str, pairs: [Text]) -> Text {
  if pairs.is_empty() { path } else { "{path}?{pairs.join("&")}" }
}

fn sorted_once(names: [Text]) -> List<Text> { Set.of(names).keys().sorted() }

// `start=0` or `page=1` often means the same as leaving it out, even though other values matter.
// So such a pair is also a part of its own, whose name is the whole pair.
fn Piece.is_default(self) -> Bool {
  @part is some(name) and (@text == "{name}=0" or @text == "{name}=1")
}

pub fn is_default_part(part: Str) -> Bool { part.has('=') }

pub fn Layout.parts(self) -> List<Text> {
  defaults = @query.filter(piece => piece.is_default()).map(piece => piece.text)
  sorted_once((@path + @query).filter_map(piece => piece.part) + defaults)
}

// What the address has for a part, or "" if it lacks that part.
pub fn Layout.value(self, part: Str) -> Text {
  name = part.cut('=').0
  (@path + @query).filter(piece => piece.part == name).map(piece => piece.text).join("&")
}

// A default only counts against an address that leaves its parameter out.
pub fn Layout.parts_differing_from(self, other: Layout) -> List<Text> {
  sorted_once(@parts() + other.parts()).filter(part => {
    (mine, theirs) = (@value(part), other.value(part))
    mine != theirs and (not is_default_part(part) or mine.is_empty() or theirs.is_empty())
  })
}

// The address without the ignored parts. Nothing else is changed, not even the parameters' order,
// so two addresses only share a key because of what has been learned.
pub fn Layout.key(self, is_ignored: fn(Str) -> Bool) -> Text {
  var key = "", has_query = false
  for piece in @path {
    text = if piece.part is some(part) and is_ignored(part) { piece.blank } else { piece.text }
    if text is some(kept) { key.add("{Char(piece.separator)}{kept}") }
  }

  for piece in @query {
    if piece.part is some(part) and is_ignored(part) { continue }
    if piece.is_default() and is_ignored(piece.text) { continue }
    key.add("{if has_query { Char(piece.separator) } else { '?' }}{piece.text}")
    has_query = true
  }

  key
}
