// What the comparisons so far say about one part of a route's addresses.
import ./ledger { Id }

pub const min_agreements = 3

// Two fetched pages whose addresses differ in the part.
pub data Pair { earlier: Id, later: Id }

pub type Rule {
  pub readonly is_ignored: Bool = false,
  pub readonly agreements: Map<Id, Id> = Map(),  // From the later page of each pair to the earlier.
  pub readonly counterexample: Pair? = none,
  pub readonly withdrawals: Int = 0,
}
  // An ignored part has three agreeing comparisons, no two of them from the same fetch.
  claim if @is_ignored { @agreements.size >= 3 and @counterexample is none }

pub fn Rule.new() -> Rule {
  claim result.agreements.is_empty()

  Rule {}
}

pub fn Rule.agree(edit self, pair: Pair) {
  claim @is_ignored == old @is_ignored
  claim @agreements.size <= old @agreements.size + 1

  @agreements[pair.later] = pair.earlier
}

// One counterexample outweighs any number of agreements, and the count starts again.
pub fn Rule.refute(edit self, pair: Pair) {
  claim not @is_ignored and @agreements.is_empty()

  if @is_ignored { @withdrawals += 1 }
  @is_ignored = false
  @agreements.clear()
  @counterexample = pair
}

// The comparisons can't be relied on for now, so the count starts again.
pub fn Rule.suspend(edit self) {
  claim not @is_ignored and @agreements.is_empty()

  @is_ignored = false
  @agreements.clear()
}

pub fn Rule.has_lapsed(self) -> Bool { @withdrawals > 0 and not @is_ignored }

// For a counterexample that turned out to be the page changing by itself.
pub fn Rule.dismiss_counterexample(edit self) {
  claim @is_ignored == old @is_ignored

  @counterexample = none
}

// Drops the agreements that rest on any of these pages.
pub fn Rule.forget(edit self, ids: Set<Id>) {
  @agreements.retain((later, earlier) => not ids.has(later) and not ids.has(earlier))
  @is_ignored = @is_ignored and @agreements.size >= min_agreements
}

pub fn Rule.is_undecided(self) -> Bool { not @is_ignored and @counterexample is none }

pub fn Rule.has_enough_agreements(self) -> Bool { @agreements.size >= min_agreements }

// `conflict` is a pair of different pages that ignoring the part would have mixed up, if any.
pub fn Rule.decide(edit self, conflict: Pair?) {
  claim @is_ignored == (conflict is none and old @agreements.size >= 3)

  @is_ignored = conflict is none and @has_enough_agreements()
  @counterexample = conflict
}
