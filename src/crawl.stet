// Decides what to request next, and learns from each answer. It uses no ports.
//
// A run asks `next` for an address, has `read` make a finding of its answer, and gives that to
// `record`. This file has the state, and takes in new addresses. Each other job has a part.
part crawl_answers, crawl_fates, crawl_last_looks, crawl_learning, crawl_picking, crawl_rating
part crawl_redirects, crawl_resuming

import ./address { Link }
import ./archive { Shelf }
import ./exclusion
import ./finding { Finding }
import ./harmless { HarmlessParts }
import ./latecomers { Latecomers }
import ./ledger { Fate, Id, Ledger, State }
import ./library { Library, Novelty, Reading }
import ./lineup { LineRef, Lineup, Tier }
import ./lookout { Lookout, Sight }
import ./out_of_turn { OutOfTurn }
import ./page
import ./pattern { Folders, Layout }
import ./redirects { Redirects }
import ./retries { Retries }
import ./robots { Robots }
import ./route { Route, StandIn }
import ./schedule { LineName, Patience, Yield }
import ./scope { Scope }
import ./suspicions { Suspicion, Suspicions }
import ./variants { Evidence, Subject, Variant, Variants }
import ./visitor { Answer, Document }

// How many of the pages that led to an address are looked at, to tell whether it's in a trap.
const trail_length = 3

// A trap can make up endless patterns, as in /a/b/a/b/…, and each would be tried afresh. So those
// that only turn up behind pages with no new words are treated as one.
pub const stray_line = "(addresses found only behind pages with nothing new)"

pub type Crawl {
  // The addresses, and what has become of each.
  pub readonly scope: Scope,
  pub readonly ledger: Ledger = Ledger(),
  redirects: Redirects = Redirects(),
  latecomers: Latecomers = Latecomers(),
  kept_aliases: Set<Id> = Set(),  // Addresses that were aliases when they were excluded.

  // Where they wait.
  pub readonly lineup: Lineup,
  pub readonly out_of_turn: OutOfTurn = OutOfTurn(),
  pub readonly retries: Retries = Retries(),

  // Whether an answer can be believed.
  pub readonly lookout: Lookout = Lookout(),
  in_doubt: Finding? = none,
  pub readonly renewal: Renewal? = none,

  // What has been learned of the pages.
  library: Library = Library(),
  fresh: Set<Id> = Set(),  // The pages that had new words.
  suspicions: Suspicions = Suspicions(),

  // What has been learned of the addresses' parts.
  folders: Folders = Folders(),
  pub readonly routes: Map<Text, Route> = Map(),
  harmless: HarmlessParts = HarmlessParts(),
  variants: Variants = Variants(),
}

pub fn Crawl.new(
  start: Str,
  take robots: Robots,
  patience: Patience,
  exclusions: [Text] = [],
) -> Crawl {
  claim result.lineup.has_patience(patience)

  var crawl = Crawl {
    scope: Scope { origin: address.origin(start), robots, exclusions },
    lineup: Lineup(patience),
  }

  _ = crawl.discover(:web(start), none)
  crawl
}

pub fn Crawl.address_of(self, id: Id) -> Str { @ledger.entries[id].address }

spec fn Crawl.is_named(self, id: Id) -> Bool {
  exclusion.is_named(@ledger.entries[id].address, @scope.exclusions)
}

fn Crawl.unfetched_state(self, id: Id) -> State { @scope.unfetched_state(@address_of(id)) }

fn Crawl.allows(self, id: Id) -> Bool { @unfetched_state(id) is :waiting }

fn Crawl.is_waiting(self, id: Id) -> Bool { @ledger.entries[id].state is :waiting }

fn Crawl.discover(edit self, link: Link, found_on: Id?) -> Id {
  // A new address that's excluded doesn't wait for a request.
  claim if result >= old @ledger.entries.size and @is_named(result) { not @is_waiting(result) }

  text = match link {
    :web(found) | :malformed(found) => found
  }

  if @ledger.find(text) is some(known) {
    run = @latecomers.later_run(known, found_on) else return known
    if @is_waiting(known) and not @is_likely_copy(known) { @let_in(known, run) }
    return known
  }

  id = @ledger.add(text, found_on)
  if @latecomers.later_run(id, found_on) is some(run) { @latecomers.add(id, run) }
  if @scope.reason_to_skip(link) is some(why) {
    @ledger.settle(id, :skipped(why))
  } else {
    @ledger.settle(id, @unfetched_state(id))
    if @is_waiting(id) { @line_up(id) }
  }

  id
}

fn Crawl.line_up(edit self, id: Id) {
  @folders.add(address.path_and_query(@ledger.entries[id].address))
  layout = @layout_of(id)
  if @routes.get_or_insert(layout.route, Route()).book_trial(layout) { @out_of_turn.book_trial(id) }
  trail = @ledger.trail(id, trail_length)
  late = @latecomers.suffix(id)
  is_stray = not @lineup.usual.lines.has(layout.pattern)
    and not @lineup.usual.lines.has(layout.pattern + late)
    and trail.size == trail_length
    and not trail.any(page => @fresh.has(page))
  line = (if is_stray { stray_line } else { layout.pattern }) + late

  if not late.is_empty() and not @lineup.usual.lines.has(line) {
    @routes[layout.route].note_latecomers()
  }

  @lineup.join(id, line)
}

fn Crawl.layout_of(self, id: Id) -> Layout {
  @folders.lay_out(address.path_and_query(@ledger.entries[id].address))
}

fn Crawl.have_same_pattern(self, a: Id, b: Id) -> Bool {
  @layout_of(a).pattern == @layout_of(b).pattern
}

fn Crawl.stand_in(self, id: Id) -> StandIn? {
  layout = @layout_of(id)
  @routes[layout.route].stand_in(layout)
}

fn Crawl.subject(self, id: Id) -> Subject {
  Subject { id, layout: @layout_of(id), line: @lineup.usual_line(id) }
}

// An address that the rules cover is an alias, and no variant.
fn Crawl.variant(self, id: Id) -> Variant? {
  subject = @subject(id)
  route = @routes[subject.layout.route]
  variant = try @variants.find(subject, route, @harmless)
  if route.stand_in(subject.layout) is none { variant } else { none }
}

// The line that an address counts against, and that accounts for it in the report.
pub fn Crawl.line_of(self, id: Id) -> LineRef { @lineup.line_of(id, @variant(id)) }

// An alias needs no request, so it's still one if it has since been disallowed or excluded.
fn Crawl.alias_of(self, id: Id) -> StandIn? {
  is_left_out = @ledger.entries[id].state is :excluded(_) and not @kept_aliases.has(id)
  if @lineup.has(id) and not is_left_out { @stand_in(id) } else { none }
}
