// Finds the addresses that a tag or a style sheet names, as they're written.
import html

table attributes_of(tag: Str) -> [Str] {
  "a" or "area" or "link"         => ["href"]
  "img" or "source"               => ["src", "srcset"]
  "script" or "frame" or "iframe" => ["src"]
  "audio" or "track" or "embed"   => ["src"]
  "input"                         => ["src"]
  "video"                         => ["src", "poster"]
  "object"                        => ["data"]
  else                            => ["background"]
}

const quotes_and_spaces = ascii_set("'\" ")
const spaces = ascii_set(" \t\r\n")
const commas_and_spaces = ascii_set(", \t\r\n")

pub fn in_tag(tag: html.Tag) -> List<Text> {
  var found = in_style(tag.get("style") else "")
  for name in attributes_of(tag.name) {
    value = tag.get(name) else continue
    if name == "srcset" { found.append(in_srcset(value)) } else { found.push(value) }
  }

  if refresh_target(tag) is some(target) { found.push(target) }
  found
}

// The file that a tag shows, or offers to download. Other links say nothing of what's on the page.
pub fn exhibit(tag: html.Tag) -> Str? {
  match tag.name {
    "img" | "video" | "audio" | "source" | "embed" | "frame" | "iframe" => tag.get("src")
    "object" => tag.get("data")
    "a" => {
      href = try tag.get("href")
      if href.split_in(separators).any(piece => is_file_name(piece)) { href } else { none }
    }
    else => refresh_target(tag)
  }
}

const separators = ascii_set("?&;#")

const file_endings: [Str] = [
  "jpg", "jpeg", "png", "gif", "bmp", "svg", "webp", "tif", "tiff", "mp3", "ogg", "wav", "flac",
  "mid", "mp4", "webm", "avi", "mov", "mpg", "wmv", "flv", "swf", "pdf", "txt", "rtf", "doc",
  "docx", "xls", "xlsx", "ppt", "pptx", "epub", "zip", "rar", "7z", "tar", "gz", "tgz", "bz2", "xz",
  "exe", "iso",
]

pub fn is_file_name(text: Str) -> Bool {
  text.cut_last('.').1 is some(ending) and file_endings.has(ending.lower_ascii())
}

// <meta http-equiv="refresh" content="0; url=next.html">
fn refresh_target(tag: html.Tag) -> Str? {
  if tag.name != "meta" or not (try tag.get("http-equiv")).equals_no_case_ascii("refresh") {
    return none
  }

  (try (try tag.get("content")).cut('=').1).trim_chars(quotes_and_spaces)
}

// "a.png 1x, b.png 2x". A comma that's inside an address is part of it.
fn in_srcset(value: Str) -> List<Text> {
  var found = List<Text>(), rest = value.trim_chars(commas_and_spaces)
  while not rest.is_empty() {
    end = rest.find_in(spaces) else rest.size
    found.push(rest[..end].trim_suffix(","))
    after = if rest[..end].ends_with(",") { rest[end..] } else { rest[end..].cut(',').1 else "" }
    rest = after.trim_chars(commas_and_spaces)
  }

  found
}

pub fn in_style(css: Str) -> List<Text> {
  imports = after_each(css, "@import").filter_map(rest => quoted(rest))
  imports + after_each(css, "url(").map(rest => quoted(rest) else rest.cut(')').0.trim())
}

// The text between each occurrence of a word, in any case, and the next.
fn after_each(css: Str, word: Str) -> List<Str> {
  var pieces = List<Str>(), at = 0
  for piece in css.lower_ascii().split_text(word) {
    if at > 0 { pieces.push(css[at..at + piece.size]) }
    at += piece.size + word.size
  }

  pieces
}

fn quoted(text: Str) -> Text? {
  if text.trim_start().strip_prefix("'") is some(rest) { return rest.cut('\'').0 }
  (try text.trim_start().strip_prefix("\"")).cut('"').0
}
