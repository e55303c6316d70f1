// Wraps each entry of a file that's only added to, so that damage can be told from an entry that a
// crash cut off. A frame has its payload's size, a checksum of that size, a checksum of the payload
// and then the payload. The checksums depend on the frame's offset, so none can be moved or left
// out.
import xxh

const header_size = 12

// After a power cut, each sector that wasn't written reads as zeros.
const sector_size = 512

pub data Frame { at: Size, payload: [u8] }

pub fn Frame.end(self) -> Size { @at + header_size + @payload.size }

pub fn Frame.bytes(self) -> List<u8> {
  size = u32(@payload.size).le_bytes()
  concat([size, checksum(size, @at).le_bytes(), checksum(@payload, @at).le_bytes(), @payload])
}

fn checksum(bytes: [u8], at: Size) -> u32 { xxh.xxh32(bytes, u32.wrap(at)) }

// Leaves out a last frame that was only partly written. Returns none if the file is damaged.
pub fn split(file: [u8]) -> List<Frame>? {
  var frames = List<Frame>(), at: Size = 0
  while file.size - at >= header_size {
    if file.le32(at + 4) != checksum(file[at..at + 4], at) {
      return if is_unwritten(file, at, at + 8) { frames } else { none }
    }

    end = at + header_size + Int(try file.le32(at))
    payload = file.slice(at + header_size, end) else break
    if file.le32(at + 8) != checksum(payload, at) {
      return if end == file.size and is_unwritten(file, at, end) { frames } else { none }
    }

    frames.push(Frame { at, payload })
    at = end
  }

  frames
}

// Whether the file has only zeros from the last sector that these bytes are in.
fn is_unwritten(file: [u8], start: Size, end: Size) -> Bool {
  file[max(start, (end - 1) / sector_size * sector_size)..].all(byte => byte == 0)
}
