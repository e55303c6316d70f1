// Learns which parts of one route's addresses change the page, by comparing fetched pages.
import ./harmless { HarmlessParts }
import ./ledger { Id }
import ./library { Library }
import ./pattern { Layout }
import ./rule { Pair, Rule }

// The most addresses that are fetched out of turn to test one part.
const max_trials = 6

// An ignored part is checked with each new value until it has had this many. So a sort button has
// every value checked, and start=0 being harmless doesn't hide start=20.
const max_checked_values = 8

// The 16th address that would be set aside is checked, then the 32nd, the 64th and so on.
const first_spot_check = 16

pub type Route {
  pub readonly rules: Map<Text, Rule> = Map(),  // By the part's name.
  pub readonly samples: Map<Id, Layout> = Map(),  // The pages that have been fetched.
  pub readonly retired: Map<Id, Layout> = Map(),  // Those that are no longer evidence.
  by_key: Map<Text, Id> = Map(),  // The first sample with each key.
  by_gap: Map<(Text, Text), Id> = Map(),  // By a part, and the key without it: the latest sample.
  pub readonly set_aside: List<Id> = [],  // Addresses that are out of line because of the rules.
  trials: Map<Text, Set<Id>> = Map(),  // For each part, the samples that have been given a twin.
  checked_values: Map<Text, Set<Text>> = Map(),
  covered: Int = 0,  // How many addresses the rules have covered.
  next_spot_check: Int = first_spot_check,
  doubted: Set<Id> = Set(),  // The samples that have been put up for a second fetch.
  doubts: List<Id> = [],     // Those that haven't been collected yet.
  // The aliases that have been sampled since a rule was withdrawn, or a later run let others in.
  pub readonly last_looks: Int = 0,
}

pub fn Route.new() -> Route { Route {} }

pub type Lesson = nothing | rule_adopted | back_in_line(List<Id>)

// A fetched page that an address is taken to be the same as, and the parts in which they differ.
pub data StandIn { id: Id, parts: List<Text> }

// For any page that the route has taken in.
pub fn Route.layout_of(self, id: Id) -> read Layout {
  if @samples.has(id) { @samples[id] } else { @retired[id] }
}

pub fn Route.stand_in(self, layout: Layout) -> StandIn? {
  id = try @by_key.get(@key(layout))
  StandIn { id, parts: @parts_between(layout, @samples[id]) }
}

// The ignored parts that give two addresses the same key. If none of them differs, one is in
// another position.
fn Route.parts_between(self, a: Layout, b: Layout) -> List<Text> {
  differing = a.parts_differing_from(b).filter(part => @ignores(part))
  if not differing.is_empty() { return differing }
  Set.of(a.parts() + b.parts()).keys().filter(part => @ignores(part))
}

// What a part looks like, going by its values in the samples' addresses.
pub type Guise =
  | session_code  // One of them has been on two different pages.
  | post_number   // None has, so it may pick out the page.

// A page before and after a reply is one page here.
pub fn Route.guise_of(self, part: Str, library: Library) -> Guise {
  var first_with_value = Map<(Text, Text), Id>()
  for id, layout in @samples {
    value = layout.value(part)
    if value.is_empty() { continue }
    first = first_with_value.get_or_insert((layout.pattern, value), id)
    if first != id and not library.are_versions(first, id) { return :session_code }
  }

  :post_number
}

// While a session code has lost its rule, any two pages differ in that, and so none can show that a
// post's number picks them out.
fn Route.is_hidden_by_a_code(self, part: Str, library: Library) -> Bool {
  @rules.any((other, rule) => rule.has_lapsed() and @guise_of(other, library) is :session_code)
    and @guise_of(part, library) is :post_number
}

// An ignored part is tried on a page, in a pattern, by a link on a page. A post's link on a topic's
// second page is taken for the first page, and may be the only kind that doesn't show it.
data Trial { page: Id, pattern: Text, found_on: Id? }

// One alias for each trial of an ignored part that hasn't been made. `layout_of` gives none for an
// address that has been fetched since it was set aside.
pub fn Route.untried_aliases(
  self,
  part: Str,
  layout_of: fn(Id) -> Layout?,
  found_on: fn(Id) -> Id?,
) -> List<Id> {
  tried = Set.of(@samples.filter_map((id, layout) => @trial_of(part, layout, found_on(id))))
  var aliases = Map<Trial, Id>()
  for id in @set_aside {
    trial = @trial_of(part, layout_of(id) else continue, found_on(id)) else continue
    if not tried.has(trial) { _ = aliases.get_or_insert(trial, id) }
  }

  aliases.values()
}

// The trial of a part that fetching an address makes, if it makes one.
fn Route.trial_of(self, part: Str, layout: Layout, found_on: Id?) -> Trial? {
  page = (try @stand_in(layout)).id
  if layout.value(part) == @samples[page].value(part) { return none }
  Trial { page, pattern: layout.pattern, found_on }
}

// Returns how many the route has had, with this one.
pub fn Route.count_last_look(edit self) -> Int {
  @last_looks += 1
  @last_looks
}

// A later run has let in addresses of another line, which the last looks so far couldn't land on.
pub fn Route.note_latecomers(edit self) { @last_looks = 0 }

// Whether to fetch an address soon, because it would make a pair that tests an undecided part.
pub fn Route.book_trial(edit self, layout: Layout) -> Bool {
  for part in layout.parts() {
    if @rules.get(part) is some(rule) and not rule.is_undecided() { continue }
    twin = @twin(layout, part) else continue
    edit paired = @trials.get_or_insert(part, Set())
    if paired.size < max_trials and not paired.has(twin) {
      paired.add(twin)
      return true
    }
  }

  false
}

// Decides on an address whose turn has come. Returns true if it's to be fetched, either because no
// rule covers it or as a check on the rules.
pub fn Route.admit(edit self, id: Id, layout: Layout) -> Bool {
  // An address that isn't fetched is remembered, so that it can be put back.
  claim @set_aside == if result { old @set_aside } else { old @set_aside + [id] }

  stand_in = @stand_in(layout) else return true
  if @book_check(layout, stand_in.parts) { return true }
  @set_aside.push(id)
  false
}

fn Route.book_check(edit self, layout: Layout, parts: [Text]) -> Bool {
  if @note_values(layout, parts) { return true }
  @covered += 1
  if @covered < @next_spot_check { return false }
  @next_spot_check *= 2
  true
}

// Returns true if any of the values has yet to be checked.
fn Route.note_values(edit self, layout: Layout, parts: [Text]) -> Bool {
  var is_any_new = false
  for part in parts {
    edit checked = @checked_values.get_or_insert(part, Set())
    value = layout.value(part)
    if checked.size < max_checked_values and not checked.has(value) {
      checked.add(value)
      is_any_new = true
    }
  }

  is_any_new
}

pub fn Route.ignores(self, part: Str) -> Bool { @rules.get(part)?.is_ignored else false }

fn Route.key(self, layout: Layout) -> Text { layout.key(part => @ignores(part)) }

fn Route.key_without(self, layout: Layout, gap: Str) -> Text {
  layout.key(part => part == gap or @ignores(part))
}

// A sample that differs from the address only in this part, apart from those that are ignored.
fn Route.twin(self, layout: Layout, part: Str) -> Id? {
  key = @key_without(layout, part)
  @by_gap.get((copy part, key)) else @by_key.get(key)
}

fn Route.rule_for(edit self, part: Str) -> edit Rule { @rules.get_or_insert(part, Rule()) }

// Takes in a page that has just been added to the library. `original` is the page that it copies.
pub fn Route.learn(
  edit self,
  id: Id,
  layout: Layout,
  original: Id?,
  library: Library,
  edit harmless: HarmlessParts,
) -> Lesson {
  claim if result is :back_in_line(ids) {
    ids == old @set_aside
  } else {
    @set_aside == old @set_aside
  }

  // Any page that differs from its stand-in is a counterexample, whyever it was fetched.
  claim if (old self).stand_in(layout) is some(twin)
      and library.compare(twin.id, id) is :different {
    result is :back_in_line(_)
  }

  if @stand_in(layout) is some(stand_in) {
    return @check_rules(Pair { earlier: stand_in.id, later: id }, stand_in.parts, layout, library)
  }

  agreeing = @compare_with_samples(id, layout, original, library)
  _ = @note_values(layout, agreeing.keys())
  @add_sample(id, layout)
  var lesson: Lesson = :nothing
  for part in agreeing {
    harmless.add(part, layout.route, original)
    if not harmless.has_enough_texts(part) { continue }
    if @try_to_ignore(part, harmless, library) {
      lesson = :rule_adopted
    } else if @misplaced_counterexample(part, harmless, library) is some(pair) {
      return :back_in_line(@withdraw(pair, library))
    }
  }

  lesson
}

// The rules predicted that the pair would be the same. If it isn't, any of `parts` may be to blame.
fn Route.check_rules(
  edit self,
  pair: Pair,
  parts: [Text],
  layout: Layout,
  library: Library,
) -> Lesson {
  claim (result is :back_in_line(_)) == (library.compare(pair.earlier, pair.later) is :different)
  claim if result is :back_in_line(ids) {
    ids == old @set_aside
  } else {
    @set_aside == old @set_aside
  }

  @add_sample(pair.later, layout)
  match library.compare(pair.earlier, pair.later) {
    :same => for part in parts { @rule_for(part).agree(pair) }
    :both_empty => {}
    :different => return :back_in_line(@withdraw(pair, library))
  }

  :nothing
}

// Every address that was set aside is returned. Those that another rule still covers will be set
// aside again when their turn comes.
fn Route.withdraw(edit self, counterexample: Pair, library: Library) -> List<Id> {
  claim result == old @set_aside and @set_aside.is_empty()
  claim every part in (old self).suspects(counterexample) { not @ignores(part) }

  @blame(counterexample)
  @doubt(counterexample)

  // The new page may also differ from other samples, in parts that are still ignored.
  while @find_conflict(library, layout => @key(layout)) is some(pair) { @blame(pair) }

  @suspend_hidden_parts(library)
  @last_looks = 0
  @rebuild_indexes()
  replace(edit @set_aside, [])
}

fn Route.suspend_hidden_parts(edit self, library: Library) {
  claim every part: Text {
    if @ignores(part) { (old self).ignores(part) }
  }

  for part in @rules.keys() {
    if @ignores(part) and @is_hidden_by_a_code(part, library) { @rule_for(part).suspend() }
  }
}

fn Route.suspects(self, pair: Pair) -> List<Text> {
  @parts_between(@samples[pair.earlier], @samples[pair.later])
}

fn Route.blame(edit self, pair: Pair) {
  claim every part in (old self).suspects(pair) { not @ignores(part) }
  claim every part: Text {
    if @ignores(part) { (old self).ignores(part) }
  }

  parts = @suspects(pair)
  for at, part in parts {
    invariant every done in parts[..at] { not @ignores(done) }

    @rule_for(part).refute(pair)
    @uncheck_values(part, pair)
  }
}

// If the rule is learned again, the values that broke it are checked again. The others aren't,
// since a changing box can break a rule many times over.
fn Route.uncheck_values(edit self, part: Str, pair: Pair) {
  edit checked = @checked_values.get(part) else return
  for id in [pair.earlier, pair.later] { _ = checked.swap_remove(@samples[id].value(part)) }
}

// On a live site, a pair may differ just because someone posted between the two fetches. So when a
// pair stands against several agreements, its pages are fetched again, one at a time.
fn Route.doubt(edit self, pair: Pair) {
  id = if @doubted.has(pair.earlier) { pair.later } else { pair.earlier }
  if not @doubted.has(id) { @doubts.push(id) }
  @doubted.add(id)
}

// The samples that should be fetched again.
pub fn Route.collect_doubts(edit self) -> List<Id> { replace(edit @doubts, []) }

// A sample has changed since it was fetched, so it and its copies are no longer evidence, and can't
// stand in for anything. Returns the addresses to put back in line.
pub fn Route.retire(edit self, id: Id, library: Library) -> List<Id> {
  claim result == old @set_aside and @set_aside.is_empty()

  for other, layout in @samples {
    if other == id or library.compare(id, other) is :same { @retired[other] = layout }
  }

  @samples.retain((other, _) => not @retired.has(other))
  @rebuild_indexes()
  replace(edit @set_aside, [])
}

// Drops samples that were never the site's pages, with the comparisons that they took part in.
// Returns the addresses to put back in line.
pub fn Route.forget(edit self, ids: Set<Id>, library: Library) -> List<Id> {
  claim result == old @set_aside and @set_aside.is_empty()

  @samples.retain((id, _) => not ids.has(id))
  @retired.retain((id, _) => not ids.has(id))
  for part in @rules.keys() { @rule_for(part).forget(ids) }
  @reconsider(library)
  @rebuild_indexes()
  replace(edit @set_aside, [])
}

// Drops the counterexamples that a second fetch has explained.
pub fn Route.reconsider(edit self, library: Library) {
  claim @set_aside == old @set_aside

  for part in @rules.keys() {
    pair = @rules[part].counterexample else continue
    stands = @samples.has(pair.earlier)
      and @samples.has(pair.later)
      and library.compare(pair.earlier, pair.later) is :different
    if not stands { @rule_for(part).dismiss_counterexample() }
  }
}

// Returns the parts that made no difference.
fn Route.compare_with_samples(
  edit self,
  id: Id,
  layout: Layout,
  original: Id?,
  library: Library,
) -> Set<Text> {
  var agreeing = Set<Text>()
  for part in layout.parts() {
    if @ignores(part) { continue }
    pair = Pair { earlier: @twin(layout, part) else continue, later: id }
    match library.compare(pair.earlier, id) {
      :same => {
        @rule_for(part).agree(pair)
        agreeing.add(part)
      }
      :different => @rule_for(part).refute(pair)
      :both_empty => {}
    }
  }

  // Parts that always change together, such as a session code and a timestamp, have no twins.
  earlier = original else return agreeing
  other = @samples.get(earlier) else return agreeing
  differing = layout.parts_differing_from(other).filter(part => not @ignores(part))
  if @names_page_alike(layout, other, differing) {
    for part in differing { @rule_for(part).agree(Pair { earlier, later: id }) }
    agreeing.extend(differing)
  }

  agreeing
}

// Whether two addresses of one page pick it out in the same way, so that the parts in which they
// differ are beside the point. ?topic=5 being the same as ?post=77 says nothing of either part.
pub fn Route.names_page_alike(self, a: Layout, b: Layout, differing: [Text]) -> Bool {
  a.pattern == b.pattern
    or differing.count(part => not pattern.is_default_part(part)) == 1
    or a.parts().any(part => @matters(part) and a.value(part) == b.value(part))
}

fn Route.matters(self, part: Str) -> Bool {
  @rules.get(part) is some(rule) and rule.counterexample is not none
}

fn Route.try_to_ignore(edit self, part: Str, harmless: HarmlessParts, library: Library) -> Bool {
  if not @rules[part].has_enough_agreements() { return false }
  innocent = @less_suspect_than(part, harmless)
  conflict = @find_conflict(library, layout => {
    layout.key(other => other == part or @ignores(other) or innocent.has(other))
  })

  if conflict is none and @is_hidden_by_a_code(part, library) {
    @rule_for(part).suspend()
    return false
  }

  @rule_for(part).decide(conflict)
  if conflict is some(pair) { @doubt(pair) } else { @rebuild_indexes() }
  @ignores(part)
}

// The parts that can't excuse this one when two pages differ. Otherwise a session code would, since
// it differs between almost any two addresses. They've been harmless in more routes, and haven't
// been seen to matter here without it.
fn Route.less_suspect_than(self, part: Str, harmless: HarmlessParts) -> List<Text> {
  harmless.names().filter(other => {
    harmless.in_more_routes(other, than: part) and not @matters_without(other, part)
  })
}

fn Route.matters_without(self, part: Str, other: Str) -> Bool {
  pair = @rules.get(part)?.counterexample else return false
  not @layout_of(pair.earlier).parts_differing_from(@layout_of(pair.later)).has(other)
}

// The pair that keeps a part from being ignored, if it's really a counterexample to the rules of
// parts that are likelier to blame. It is if those would tell all the pages apart.
fn Route.misplaced_counterexample(
  self,
  part: Str,
  harmless: HarmlessParts,
  library: Library,
) -> Pair? {
  if not @rules[part].has_enough_agreements() { return none }
  pair = try @rules[part].counterexample
  likelier = @rules.keys().filter(other => {
    @ignores(other) and @is_likelier_to_blame(other, part, harmless, library)
  })

  differing = @samples[pair.earlier].parts_differing_from(@samples[pair.later])
  if not differing.any(other => likelier.has(other)) { return none }
  conflict = @find_conflict(library, layout => {
    layout.key(other => other == part or (@ignores(other) and not likelier.has(other)))
  })

  if conflict is none { pair } else { none }
}

// Whether a difference between two pages is likelier to be this part's doing than the other's. That
// goes by how widely each has been harmless. But if a session code has only been tried in this
// route, it ties with a post's number. The number then takes the blame, since a value that has been
// on two different pages can't be what picked them out, and one that never has may be.
fn Route.is_likelier_to_blame(
  self,
  part: Str,
  other: Str,
  harmless: HarmlessParts,
  library: Library,
) -> Bool {
  if harmless.in_more_routes(other, than: part) { return true }
  if harmless.in_more_routes(part, than: other) { return false }
  @guise_of(other, library) is :session_code and @guise_of(part, library) is :post_number
}

// Two samples that are different pages, but have the same key.
fn Route.find_conflict(self, library: Library, key_of: fn(Layout) -> Text) -> Pair? {
  var first_with_key = Map<Text, Id>()
  for later, layout in @samples {
    earlier = first_with_key.get_or_insert(key_of(layout), later)
    if library.compare(earlier, later) is :different { return Pair { earlier, later } }
  }

  none
}

fn Route.add_sample(edit self, id: Id, layout: Layout) {
  key = @key(layout)
  if not @by_key.has(key) { @by_key[key] = id }
  for part in layout.parts() {
    if not @ignores(part) { @by_gap[(part, @key_without(layout, part))] = id }
  }

  @samples[id] = layout
}

fn Route.rebuild_indexes(edit self) {
  claim identical(@rules, old @rules)

  @by_key.clear()
  @by_gap.clear()
  for id, layout in replace(edit @samples, Map()) { @add_sample(id, layout) }
}
