// Decides when a page is worth a second fetch, to see what changes by itself.
import ./ledger { Id }
import ./library { Library }
import ./thinning

// A reason for one. It's made when a route has had `first` of them, then four times as many, and so
// on. Any page with just one post looks as if it might have a changing line, so one of those isn't
// enough.
pub table Suspicion | first: Int {
  counter           | 1
  changing_line     | 4
}

pub type Suspicions {
  counts: Map<(Text, Suspicion), Int> = Map(),  // How many each route has raised.
  witness: Id? = none,  // The latest page that was asked for because another had changed.
}

pub fn Suspicions.new() -> Suspicions { Suspicions {} }

// Returns true if this one is worth a second fetch.
pub fn Suspicions.raise(edit self, route: Str, suspicion: Suspicion) -> Bool {
  edit count = @counts.get_or_insert((copy route, suspicion), 0)
  count += 1
  count >= suspicion.first and thinning.is_due(count)
}

// The page to fetch again now that this one has changed. A witness calls no other, or a site that's
// always changing would be fetched over and over.
pub fn Suspicions.call_witness(edit self, changed: Id, library: Library) -> Id? {
  @witness = if @witness == changed { none } else { library.witness_for(changed) }
  @witness
}
