// Undoes a response's Content-Encoding, which some servers use although it isn't asked for.
import gzip

pub type Problem = too_large | cut_off | unreadable(why: Text)

// Old servers also send "none" or the page's charset, which browsers pass over.
const no_codings: [Str] = ["", "identity", "none", "utf-8"]

const gz_endings: [Str] = [".gz", ".tgz"]

// `headers` has the value of each Content-Encoding, and `limit` applies to the result.
pub fn unpack(take body: List<u8>, headers: [Str], limit: Size) -> List<u8> {
  if body.is_empty() { return body }
  codings = headers.flat_map(header => header.split(',').map(name => name.trim().lower_ascii()))
  for _, coding in reverse codings {
    if no_codings.has(coding) { continue }
    if coding != "gzip" and coding != "x-gzip" {
      fail Problem.unreadable("the encoding {coding} can't be undone")
    }

    body = gzip.decompress(body, max_output: limit) catch e {
      fail match e {
        :too_big => Problem.too_large
        :truncated => Problem.cut_off
        else => Problem.unreadable("the body is damaged: {e}")
      }
    }
  }

  body
}

// Some servers name a .gz file's own packing as its encoding, and others pack it a second time.
pub fn unpack_gz_file(body: [u8], headers: [Str], limit: Size) -> List<u8> {
  file = unpack(body, headers, limit) catch :too_large { return body }
  if is_packed(file) { file } else { body }
}

pub fn is_gz_file(address: Str, media_type: Str) -> Bool {
  path = address.cut('?').0
  media_type.ends_with("gzip")
    or (gz_endings.any(ending => path.ends_with(ending)) and not media_type.contains("html"))
}

pub fn is_packed(body: [u8]) -> Bool { body.starts_with([0x1f, 0x8b]) }
