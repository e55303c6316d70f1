// Remembers the redirects that a crawl has met, and which have yet to be rated or judged. The
// ledger has where each leads.
import ./ledger { Id }

pub type Redirects {
  by_route: Map<Text, List<Id>> = Map(),
  targets: Set<Id> = Set(),
  // The redirects that have been followed to an address, until its own result is in.
  leads: Map<Id, List<Id>> = Map(),
  unjudged: List<Id> = [],  // Those that may be counterexamples.
}

pub fn Redirects.new() -> Redirects { Redirects {} }

// `targets` are the address that it names, and the page that that's taken to show.
pub fn Redirects.add(edit self, id: Id, route: Str, targets: [Id]) {
  @targets.extend(targets)
  @by_route.get_or_insert(route, []).push(id)
  @unjudged.push(id)
}

pub fn Redirects.is_target(self, id: Id) -> Bool { @targets.has(id) }

// Whether the chain that has led to an address has been through `target` just once.
pub fn Redirects.is_first_way_back(self, id: Id, target: Id) -> Bool {
  @leads.get(id) is some(hops) and hops.count(hop => hop == target) == 1
}

// Carries the chain that has led to an address on to its target.
pub fn Redirects.follow(edit self, id: Id, target: Id) {
  hops = @end_chain(id) + [id]
  @leads[target] = hops
}

// Returns the redirects that were followed to an address.
pub fn Redirects.end_chain(edit self, end: Id) -> ignorable List<Id> {
  @leads.swap_remove(end) else []
}

pub fn Redirects.take_unjudged(edit self) -> List<Id> { replace(edit @unjudged, []) }

pub fn Redirects.judge_later(edit self, id: Id) { @unjudged.push(id) }

// Any of a route's redirects may contradict a rule that it has just adopted.
pub fn Redirects.judge_again(edit self, route: Str) {
  @unjudged.extend(@by_route.get(route) else [])
}

// These addresses' answers no longer count.
pub fn Redirects.forget(edit self, ids: Set<Id>) {
  @unjudged.retain(id => not ids.has(id))
  for _, edit in_route in @by_route { in_route.retain(id => not ids.has(id)) }
}
