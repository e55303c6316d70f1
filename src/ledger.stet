// Every address that has been discovered, and what became of it.

// An address's place in the order of discovery.
pub type Id = Size

pub type State =
  | waiting
  | saved(file: Text)
  | copy_of(original: Id)
  | redirected(to: Id)
  | failed(why: Text)
  | skipped(why: Text)
  | excluded(text: Text)

pub data Entry { address: Text, found_on: Id?, state: State = :waiting }

pub type Ledger { pub readonly entries: List<Entry> = [], ids: Map<Text, Id> = Map() }
  // No address is listed twice, since each leads back to its own entry.
  claim every id in 0..@entries.size { @ids.get(@entries[id].address) == id }
  claim every address, id in @ids { id < @entries.size and @entries[id].address == address }

pub fn Ledger.new() -> Ledger { Ledger {} }

pub fn Ledger.find(self, address: Str) -> Id? { @ids.get(address) }

// Returns the address's id. An address that's already known is left as it is.
pub fn Ledger.add(edit self, address: Str, found_on: Id?) -> Id {
  claim result < @entries.size and @entries[result].address == address
  claim @entries.size >= old @entries.size and @entries[..old @entries.size] == old @entries

  if @find(address) is some(known) { return known }
  id = @entries.size
  @entries.push(Entry { address, found_on })
  @ids[address] = id
  id
}

pub fn Ledger.settle(edit self, id: Id, take state: State) {
  claim @entries.size == old @entries.size
  claim every at in 0..@entries.size { @entries[at].address == (old @entries)[at].address }

  @entries[id].state = state
}

// The pages that led to an address, nearest first, up to `count` of them.
pub fn Ledger.trail(self, id: Id, count: Size) -> List<Id> {
  var trail = List<Id>(), at = id
  while trail.size < count and @entries[at].found_on is some(page) {
    trail.push(page)
    at = page
  }

  trail
}

// The page on which an address was found, or the one that that's a copy of.
pub fn Ledger.finder(self, id: Id) -> Id? {
  page = try @entries[id].found_on
  if @entries[page].state is :copy_of(original) { original } else { page }
}

// The redirects by which an address was found, nearest first.
pub fn Ledger.redirects_to(self, id: Id) -> List<Id> {
  var hops = List<Id>(), at = id
  while @entries[at].found_on is some(hop) and @entries[hop].state is :redirected(_) {
    hops.push(hop)
    at = hop
  }

  hops
}

// The address that a link had, before any redirects led from there to this one.
pub fn Ledger.as_linked(self, id: Id) -> Id { @redirects_to(id).last() else id }

// How an address is recorded when the run ends.
pub type Fate =
  | saved(file: Text)
  | aliased(to: Id, why: Text)
  | failed(why: Text)
  | skipped(why: Text)

// Browsers give up after this many redirects.
pub const max_hops = 20

// Where an address's redirects end, as far as they've been followed.
pub fn Ledger.destination(self, id: Id) -> Id {
  var at = id
  for _ in 0..max_hops {
    :redirected(next) = @entries[at].state else break
    at = next
  }

  at
}

// Makes each alias lead straight to a saved page. One that doesn't reach a saved page is no alias,
// and shares the fate of the address that it does reach.
pub fn Ledger.follow_aliases(self, fates: [Fate]) -> List<Fate> {
  claim result.size == fates.size
  claim every fate in result {
    if fate is :aliased(to, _) { to < result.size and result[to] is :saved(_) }
  }

  fates.map(fate => if fate is :aliased(to, why) { @follow(fates, to, why) } else { fate })
}

fn Ledger.follow(self, fates: [Fate], first: Id, why: Str) -> Fate {
  claim if result is :aliased(to, _) { to < fates.size and fates[to] is :saved(_) }

  var at = first
  for _ in 0..max_hops {
    match fates[at] {
      :saved(_) => return :aliased(at, why)
      :aliased(next, _) => at = next
      :failed(cause) => return :failed("{why} {@entries[at].address}, which failed: {cause}")
      :skipped(cause) => return :skipped("{why} {@entries[at].address}, which was skipped: {cause}")
    }
  }

  :failed("too many redirects")
}
