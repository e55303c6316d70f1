// The rescue's record. It has all that the crawl has taken in, in order, so that a later run can
// take it in again and carry on from there.
import bytes { Bytes }
import gzip
import io
import ./finding { Finding }
import ./frames { Frame }
import ./ledger { Id }
import ./packing
import ./robots { Robots }
import ./schedule { Patience }
import ./visitor { Pauses }

// What a run goes by, once it has tried robots.txt.
pub data Terms {
  robots: Robots,
  ignore_disallow: Bool,
  patience: Patience,
  exclusions: List<Text> = [],
}

pub fn Terms.obeyed(self) -> Robots {
  if @ignore_disallow { @robots.without_disallow() } else { @robots }
}

pub type Entry =
  | start(address: Text)         // It comes first, and only once.
  | request(latest_end: Moment)  // One is about to be sent.
  | response(Pauses)
  | lost(List<Id>)  // These saved pages' files weren't whole when the run began.
  | terms(Terms)
  | finding(Id, Finding)  // Its page's file is written next.
  | stop                  // The last finding's file has been written.

pub Entry is Bytes { is_saved = true }

// A shorter entry wouldn't shrink.
const min_packed_size = 100

pub fn Entry.encode(self) -> List<u8> {
  plain = bytes.encode(self)
  if plain.size < min_packed_size { plain } else { gzip.compress(plain) }
}

pub fn decode(payload: [u8]) -> Entry? {
  if not packing.is_packed(payload) { return bytes.try_decode<Entry>(payload) }
  bytes.try_decode<Entry>(gzip.decompress(payload) catch _ { return none })
}

pub fn path_in(folder: Path) -> Path { "{folder}/rescue.record" }

pub unique type Journal { log: io.Appender }

// The record appears with its first entry whole, so one that's empty is damaged.
pub fn create(folder: Path, start: Str) -> Journal {
  first = Frame { at: 0, payload: Entry.start(start).encode() }.bytes()
  io.save(path_in(folder), first)
  open(folder, first.size)
}

// Drops whatever follows the first `size` bytes.
pub fn open(folder: Path, size: Size) -> Journal {
  var log = io.open_appender(path_in(folder))
  log.cut_to(size)
  Journal { log }
}

// It works after Ctrl-C too. Each entry is synced, so a crash can only tear the last.
pub fn Journal.add(edit self, entry: Entry) {
  frame = Frame { at: @log.size, payload: entry.encode() }.bytes()
  as_cleanup(() => {
    @log.add(frame)
    @log.sync()
  })
}
