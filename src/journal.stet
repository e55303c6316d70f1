// The rescue's record. It has all that the crawl has taken in, in order, so that a later run can
// take it in again and carry on from there.
import bytes { Bytes }
import gzip
import ./finding { Finding }
import ./ledger { Id }
import ./packing
import ./robots { Robots }
import ./schedule { Patience }

// What a run goes by, once it has tried robots.txt.
pub data Terms { robots: Robots, ignore_disallow: Bool, patience: Patience }

pub fn Terms.obeyed(self) -> Robots {
  if @ignore_disallow { @robots.without_disallow() } else { @robots }
}

pub type Entry =
  | start(address: Text)  // It comes first, and only once.
  | terms(Terms)
  | finding(Id, Finding)

pub Entry is Bytes { is_saved = true }

// A shorter entry wouldn't shrink.
const min_packed_size = 100

pub fn Entry.encode(self) -> List<u8> {
  plain = bytes.encode(self)
  if plain.size < min_packed_size { plain } else { gzip.compress(plain) }
}

pub fn decode(payload: [u8]) -> Entry? {
  if not packing.is_packed(payload) { return bytes.try_decode<Entry>(payload) }
  bytes.try_decode<Entry>(gzip.decompress(payload) catch _ { return none })
}
