// Old forums use many encodings, name them wrongly, and cut characters in half. A comparison only
// needs different bytes to stay different, so a page's encoding is only used for its links.
import extra/mime

// A byte that isn't UTF-8 is kept as the private-use character that's this much above it.
const raw_offset = 0xf700

fn raw_byte(c: Char) -> u8? {
  if Int(c) >= raw_offset + 0x80 { u8.of(Int(c) - raw_offset) } else { none }
}

// Reads what's UTF-8 as that, and keeps every other byte as a character of its own.
pub fn decode(body: [u8]) -> Text {
  var text = "", at = 0
  while at < body.size {
    if body.decode_char(at) is some((c, size)) and raw_byte(c) is none {
      text.push_char(c)
      at += size
    } else {
      text.push_char(
        Char.of(u32(raw_offset + Int(body[at]))) else panic("it's in the private-use area")
      )
      at += 1
    }
  }

  text
}

fn original_bytes(decoded: Str) -> List<u8> {
  var bytes = List<u8>()
  for c in decoded.chars {
    if raw_byte(c) is some(byte) { bytes.push(byte) } else { bytes.extend("{c}") }
  }

  bytes
}

const label_ends = ascii_set("\"'; ")

// The encoding that a Content-Type names.
pub fn named_in(content_type: Str) -> Text? {
  label = try content_type.lower_ascii().cut_text("charset=").1
  label.split_in(label_ends).first_where(word => not word.is_empty())
}

// A link from `decode`'s text, as a browser requests it: its path in UTF-8, and its query in the
// page's own bytes.
pub fn as_requested(link: Str, label: Text?) -> Text {
  if link.is_ascii() { return link }
  query_start = link.find_or_end('?')
  path = original_bytes(link[..query_start])
  content_type = "text/plain; charset={label else "windows-1252"}"
  readable: Text =
    path.utf8() else (mime.decode_web_page_strict(path, content_type) catch _ { escape(path) })
  readable + escape(original_bytes(link[query_start..]))
}

fn escape(bytes: [u8]) -> Text {
  var escaped = ""
  for byte in bytes {
    if byte < 0x80 { escaped.push(byte) } else { escaped.add([byte].percent_encode()) }
  }

  escaped
}
