// Which addresses a run may request.
import ./address { Link }
import ./exclusion
import ./ledger { State }
import ./robots { Robots }

const disallowed = "disallowed by robots.txt"
const other_site = "on another site"

pub data Scope { origin: Text, robots: Robots, exclusions: List<Text> }

// For a link that no run may request.
pub fn Scope.reason_to_skip(self, link: Link) -> Text? {
  :web(found) = link else return "not a valid address"
  if address.origin(found) != @origin { return other_site }
  none
}

// Whether an address was skipped as another site's only for its scheme or a "www.".
pub fn Scope.is_near_miss(self, target: Str, state: State) -> Bool {
  state is :skipped(why) and why == other_site and address.is_near_miss(target, @origin)
}

// The state of one of this site's addresses, for as long as it has no answer.
pub fn Scope.unfetched_state(self, target: Str) -> State {
  claim result is :waiting | :skipped(_) | :excluded(_)
  claim if result is :waiting { not exclusion.is_named(target, @exclusions) }
  claim if result is :excluded(_) { exclusion.is_named(target, @exclusions) }

  if not @robots.allows(address.path_and_query(target)) { return :skipped(disallowed) }
  if exclusion.first_match(@exclusions, target) is some(text) { :excluded(text) } else { :waiting }
}

// Whether it's a state that `unfetched_state` gives.
pub fn is_unfetched(state: State) -> Bool {
  state is :waiting | :excluded(_) or state == :skipped(disallowed)
}
