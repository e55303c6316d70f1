// Decides what to request next, and learns from each answer. It uses no ports.
part crawl_redirects, crawl_resuming

import ./address { Link }
import ./archive { Shelf }
import ./exclusion
import ./finding { Finding }
import ./ledger { Fate, Id, Ledger, State }
import ./library { Library, Novelty, Reading }
import ./lookout { Lookout, Sight }
import ./page
import ./pattern { Folders, Layout }
import ./retries { Retries }
import ./robots { Robots }
import ./route { HarmlessParts, Route, StandIn }
import ./schedule { Patience, Schedule, Yield }
import ./variants { Variant, Variants }
import ./visitor { Answer, Document }

// At most one request in this many is made out of turn to complete a sample pair.
const trial_interval = 10

// Before a run ends with requests to spare, it samples this many addresses for each ignored part
// and for each abandoned pattern or group of variants.
const last_looks = 5

// A part that may pick out a page, such as a post's number, can be harmless on all but a few. So
// its aliases or variants are tried on up to this many more.
const max_close_looks = 100

// How many of the pages that led to an address are looked at, to tell whether it's in a trap.
const trail_length = 3

// A trap can make up endless patterns, as in /a/b/a/b/…, and each would be tried afresh. So those
// that only turn up behind pages with no new words are treated as one.
pub const stray_pattern = "(addresses found only behind pages with nothing new)"

const disallowed = "disallowed by robots.txt"

// A reason to fetch a page again, and see what changes by itself. That's done when a route has had
// `first` of them, then four times as many, and so on. Any page with just one post looks as if it
// might have a changing line, so one of those isn't enough.
table Suspicion | first: Int {
  counter       | 1
  changing_line | 4
}

pub type Crawl {
  origin: Text,
  robots: Robots,
  pub readonly exclusions: List<Text>,
  pub readonly ledger: Ledger = Ledger(),
  library: Library = Library(),
  folders: Folders = Folders(),
  pub readonly routes: Map<Text, Route> = Map(),
  harmless: HarmlessParts = Map(),
  variants: Variants = Variants(),
  variant_turns: Map<Text, Int> = Map(),  // How many of each group have had their turn come.
  // Variants that a find has put back in line. They may be put off again, but aren't given up.
  reprieved: Set<Id> = Set(),
  trials: Deque<Id> = Deque(),
  picks: Int = 0,
  pub readonly lookout: Lookout = Lookout(),
  in_doubt: Finding? = none,
  // Addresses to fetch a second time, or else ahead of all the lines.
  pub readonly rechecks: Deque<Id> = Deque(),
  witness: Id? = none,  // The latest one that was asked for because another page had changed.
  suspicions: Map<(Text, Suspicion), Int> = Map(),  // How many each route has raised.
  looks_by_route: Map<Text, Int> = Map(),
  close_looks: Deque<Id> = Deque(),
  looks_by_line: Map<Text, Int> = Map(),
  pub readonly schedule: Schedule,
  // The variants, by group. They only get requests that are left over.
  pub readonly spare: Schedule,
  pub readonly patterns: Map<Id, Text> = Map(),  // For each address that may be requested.
  fresh: Set<Id> = Set(),                        // The pages that had new words.
  redirects: Map<Text, List<Id>> = Map(),        // By route.
  redirect_targets: Set<Id> = Set(),
  // The redirects that have been followed to an address, until its own result is in.
  leads: Map<Id, List<Id>> = Map(),
  pub readonly renewal: Renewal? = none,
  unjudged: List<Id> = [],  // Redirects that may be counterexamples.
  pub readonly retries: Retries = Retries(),
  // Addresses that an earlier run gave up. They get all their attempts, whatever their pattern
  // does.
  second_chances: Set<Id> = Set(),
  run: Int = 1,
  // Addresses that an earlier run left out, and those behind them, with the run that let them in.
  latecomers: Map<Id, Int> = Map(),
  kept_aliases: Set<Id> = Set(),  // Addresses that were aliases when they were excluded.
  // Addresses that are on another site only by their scheme or a "www.".
  pub readonly near_misses: List<Id> = [],
}

pub fn Crawl.new(
  start: Str,
  take robots: Robots,
  patience: Patience,
  exclusions: [Text] = [],
) -> Crawl {
  claim result.schedule.patience == patience and result.spare.patience == patience

  schedule = Schedule(patience)
  var crawl = Crawl { origin: address.origin(start), robots, exclusions, schedule, spare: schedule }
  _ = crawl.discover(:web(start), none)
  crawl
}

pub fn Crawl.address_of(self, id: Id) -> Str { @ledger.entries[id].address }

spec fn Crawl.is_named(self, id: Id) -> Bool {
  exclusion.is_named(@ledger.entries[id].address, @exclusions)
}

// The state of one of this site's addresses, for as long as it has no answer.
fn Crawl.unfetched_state(self, id: Id) -> State {
  claim result is :waiting | :skipped(_) | :excluded(_)
  claim if result is :waiting { not @is_named(id) }
  claim if result is :excluded(_) { @is_named(id) }

  target = @address_of(id)
  if not @robots.allows(address.path_and_query(target)) { return :skipped(disallowed) }
  if exclusion.first_match(@exclusions, target) is some(text) { :excluded(text) } else { :waiting }
}

fn Crawl.allows(self, id: Id) -> Bool { @unfetched_state(id) is :waiting }

// Returns none when nothing is left that's worth a request.
pub fn Crawl.next(edit self) -> Id? {
  if (@renewal?.address else @lookout.next() else @next_recheck()) is some(id) { return id }
  @picks += 1
  if @picks % trial_interval == 0 and @next_trial() is some(id) { return id }
  if @next_by_rank() is some(id) { return id }
  @regroup_variants()
  @next_by_rank()
}

// It may have been fetched before it was disallowed or excluded.
fn Crawl.next_recheck(edit self) -> Id? {
  while @rechecks.pop_front() is some(id) {
    if @allows(id) { return id }
  }

  none
}

fn Crawl.next_by_rank(edit self) -> Id? {
  @next_in_line()
    else @next_retry()
    else @next_second_chance()
    else @last_look_at_aliases()
    else @last_look_at_abandoned(@schedule)
    else @next_variant()
    else @last_look_at_abandoned(@spare)
    else @next_close_look()
    else @next_reprieved()
}

// A trial is in its pattern's line as well, so it isn't lost if it's dropped here.
fn Crawl.next_trial(edit self) -> Id? {
  while @trials.pop_front() is some(id) {
    if @is_waiting(id) and @stand_in(id) is none { return id }
  }

  none
}

// A latecomer may still be in the line that it had before, too.
fn Crawl.next_in_line(edit self) -> Id? {
  while @schedule.next() is some(id) {
    if @is_waiting(id) and not @schedule.is_abandoned(@patterns[id]) and @admit(id) { return id }
  }

  none
}

// With nothing else in line, there's nothing for the held addresses to wait for.
fn Crawl.next_retry(edit self) -> Id? {
  for id in @retries.release_all() { @schedule.add(@patterns[id], id) }
  @next_in_line()
}

// Decides on an address whose turn has come. Returns true if it's to be fetched now.
fn Crawl.admit(edit self, id: Id) -> Bool {
  if @variant(id) is some(variant) {
    // The 1st of a group is fetched as a check, then the 4th, the 16th and so on.
    @variant_turns.increment(variant.group)
    if is_power_of_four(@variant_turns[variant.group]) { return true }
    @spare.add(variant.group, id)
    return false
  }

  layout = @layout_of(id)
  @routes[layout.route].admit(id, layout)
}

fn Crawl.next_variant(edit self) -> Id? {
  while @spare.next() is some(id) {
    if not @is_waiting(id) { continue }
    if @variant(id) is some(variant) and not @spare.is_abandoned(variant.group) { return id }
    @schedule.add(@patterns[id], id)  // It no longer belongs in the line that it came from.
  }

  none
}

// What has been learned since a variant was put off may have given it another place.
fn Crawl.regroup_variants(edit self) {
  for group in @spare.lines.keys() {
    for id in @spare.empty_line(group) {
      if @variant(id) is some(variant) and variant.group == group {
        @spare.add(group, id)
        if variant.precedes_find { @reprieved.add(id) }
      } else {
        @schedule.add(@patterns[id], id)
      }
    }
  }
}

fn Crawl.next_reprieved(edit self) -> Id? {
  while not @reprieved.is_empty() {
    id = @reprieved.key_at(0)
    _ = @reprieved.swap_remove(id)
    if @is_waiting(id) and @stand_in(id) is none { return id }
  }

  none
}

fn Crawl.last_look_at_aliases(edit self) -> Id? {
  for name, route in @routes {
    allowed = last_looks * route.rules.count((_, rule) => rule.is_ignored)
    taken = @looks_by_route.get(name) else 0
    if taken >= allowed { continue }
    id = spread(route.set_aside.filter(id => @is_waiting(id)), taken, allowed) else continue
    @looks_by_route.increment(name)
    if taken + 1 == allowed { @book_close_looks_at_aliases(route) }
    return id
  }

  none
}

fn Crawl.last_look_at_abandoned(edit self, schedule: Schedule) -> Id? {
  for name, line in schedule.lines {
    taken = @looks_by_line.get(name) else 0
    if taken >= last_looks { continue }

    // Putting addresses back shuffles a line, so the samples go by the order of discovery.
    waiting =
      line.waiting.filter(id => @is_waiting(id) and @line_of(id) == name).into_list().sorted()
    best = waiting.map(id => @promise(id)).max() else continue
    @looks_by_line.increment(name)
    if taken + 1 == last_looks { @book_close_looks_at_variants(waiting) }
    return spread(waiting.filter(id => @promise(id) == best), taken, last_looks)
  }

  none
}

fn Crawl.book_close_looks_at_aliases(edit self, route: Route) {
  for part, rule in route.rules {
    if not rule.is_ignored or not @may_pick_out_a_page(part) { continue }
    @book_close_looks(
      route.untried_aliases(
        part,
        id => if @is_waiting(id) { @layout_of(id) } else { none },
        id => @ledger.finder(id),
      )
    )
  }
}

// `ids` are one line's. If they're variants, one is taken for each page that they vary.
fn Crawl.book_close_looks_at_variants(edit self, ids: [Id]) {
  example = @variant(ids[0]) else return
  if not example.parts.any(part => @may_pick_out_a_page(part)) { return }
  @book_close_looks(Map.of(ids, id => (@variant(id)?.original, id)).values())
}

fn Crawl.book_close_looks(edit self, ids: [Id]) {
  count = min(ids.size, max_close_looks)
  for number in 0..count {
    if spread(ids, number, count) is some(id) { @close_looks.push_back(id) }
  }
}

fn Crawl.may_pick_out_a_page(self, part: Str) -> Bool {
  not @routes.any((_, route) => route.shares_a_value_of(part, @library))
}

fn Crawl.next_close_look(edit self) -> Id? {
  while @close_looks.pop_front() is some(id) {
    if @is_waiting(id) { return id }
  }

  none
}

// The best hope is an address that's no alias, and that a page with new words linked to.
fn Crawl.promise(self, id: Id) -> (Bool, Bool) {
  (@stand_in(id) is none, @ledger.trail(id, 1).any(page => @fresh.has(page)))
}

// The sample with this number, of `count` that are evenly spaced. The last is the last address.
fn spread(ids: [Id], number: Int, count: Int) -> Id? {
  if ids.is_empty() { none } else { ids[((number + 1) * ids.size - 1) / count] }
}

fn Crawl.is_waiting(self, id: Id) -> Bool { @ledger.entries[id].state is :waiting }

// Whether the address that's being requested may be saved, or is only compared with what it showed.
fn Crawl.is_first_fetch(self, id: Id) -> Bool {
  @is_waiting(id) and not @lookout.is_asking_control()
}

// Takes in what was read from an address's answer. `keep` saves a document of that size and returns
// its file's name, and `discard` removes an address's file. If either fails, the address isn't
// recorded as saved, and the crawl has to end.
pub fn Crawl.record<E>(
  edit self,
  requested: Id,
  finding: Finding,
  keep: fn(Shelf, Document, Size) -> Text fails E,
  discard: fn(Id) fails E,
) {
  // While the site is down, no answer is saved, learned from or counted against an address.
  claim if old @lookout.is_site_down {
    Crawl.record_own never called and Crawl.record_trouble never called
  }

  id = @renewal?.page else requested
  @renewal = @renewal_after(requested, finding.answer)
  if @renewal is not none { return }

  verdict = @lookout.judge(id, finding.sight, @is_waiting(id))
  for notice in @take_back(verdict.taken_back) { discard(notice) }
  match verdict.trust {
    :own => @record_own(id, finding, keep)
    :in_doubt => @in_doubt = finding
    // The first answer is gone if it came in an earlier run.
    :confirmed => @record_own(id, @in_doubt.take() else finding, keep)
    :notice => if @is_waiting(id) { @record_trouble(id, "only the site's notice came") }
    :control => {}
  }
}

fn Crawl.sight_of(self, id: Id, answer: Answer, reading: Reading) -> Sight {
  sight = reading.sight()
  match answer {
    :document(document) => Sight {
      ..sight,
      is_behind_redirect: @renewal is not none
        or (@is_first_fetch(id) and @redirect_targets.has(id)),
      is_html: page.is_html(document.media_type, document.body),
      has_lost_its_text: if @renewal is some(renewal) {
        @library.has(renewal.page) and @library.has_lost_most_text(renewal.page, reading)
      } else {
        @library.has(id) and @library.has_lost_its_text(id, reading)
      },
    }
    :redirect(location) => Sight { ..sight, look: lookout.redirect_to(location) }
    :gone(_) | :refused(_) => Sight { ..sight, look: :error }
    :unreadable(_) | :trouble(_) => Sight { ..sight, look: :error, is_asked_once: true }
  }
}

// Undoes what these addresses' answers led to, and has them requested next. Returns those that have
// a file.
fn Crawl.take_back(edit self, noticed: [Id]) -> List<Id> {
  if noticed.is_empty() { return [] }
  var ids = Set.of(noticed)
  for id, entry in @ledger.entries {
    if entry.state is :copy_of(original) and ids.has(original) { ids.add(id) }
  }

  filed = ids.keys().filter(id => @ledger.entries[id].state is :saved(_) | :copy_of(_))
  @unlearn(ids)
  for id in ids {
    @ledger.settle(id, @unfetched_state(id))
    @retries.forgive(id)
    @forgive_pattern_of(id)
    @rechecks.push_back(id)
  }

  filed
}

fn Crawl.unlearn(edit self, ids: Set<Id>) {
  @unjudged.retain(id => not ids.has(id))
  for _, edit redirects in @redirects { redirects.retain(id => not ids.has(id)) }
  routes = Set.of(ids.keys().filter(id => @library.has(id)).map(id => @layout_of(id).route))
  if routes.is_empty() { return }

  @fresh = @fresh.difference(ids)
  @library.forget(ids)
  @variants.forget(ids)
  for _, edit record in @harmless { record.texts = record.texts.difference(ids) }
  for route in routes { @put_back(@routes[route].forget(ids, @library)) }
}

fn Crawl.record_own<E>(
  edit self,
  id: Id,
  finding: Finding,
  keep: fn(Shelf, Document, Size) -> Text fails E,
) {
  answer = finding.answer
  if answer is not :trouble(_) {
    for due in @retries.count_answer() { @schedule.add(@patterns[due], due) }
  }

  if not @is_waiting(id) { return @record_recheck(id, answer, finding.reading) }
  match answer {
    :document(document) => {
      @record_document(id, finding, shelf => keep(shelf, document, finding.size))
    }
    :redirect(location) => @record_redirect(id, location)
    :gone(why) => {
      @record_failure(id, why)

      // It's learned from as an empty page, so that a dead link isn't tried with each session code.
      @learn(id, @library.add(id, finding.reading))
    }
    :refused(why) | :unreadable(why) => @record_failure(id, why)
    :trouble(why) => @record_trouble(id, why)
  }

  for redirect in replace(edit @unjudged, []) { @judge_redirect(redirect) }
}

fn Crawl.record_document<E>(edit self, id: Id, finding: Finding, keep: fn(Shelf) -> Text fails E) {
  novelty = @library.add(id, finding.reading)
  if novelty is :copy_of(original) {
    _ = keep(:copies)
    @ledger.settle(id, :copy_of(original))
  } else {
    @ledger.settle(id, :saved(keep(:pages)))
  }

  if novelty is :copy_of(_) and @stand_in(id) is not none {
    @schedule.record_check(@patterns[id])
    @rate_redirects(id, :copy_of_other)
  } else {
    @record_yield(id, @yield_of(id, novelty))
  }

  // A common reply is nothing new, but it may be a post, and so it's worth spare requests.
  if @variant(id) is some(variant) and @library.may_add_a_reply(id, variant.original) {
    @spare.revive(variant.group)
  }

  if novelty is :words(_) {
    @fresh.add(id)
    _ = @looks_by_line.swap_remove(@line_of(id))

    // A page that has nothing new itself is still worth fetching if it leads to something.
    for finder in @ledger.trail(@ledger.as_linked(id), 1) { @schedule.revive(@patterns[finder]) }
  }

  @learn(id, novelty)
  for link in finding.links { _ = @discover(link, id) }
}

// What a variant brings says nothing of the pages in its pattern that haven't been tried.
fn Crawl.record_yield(edit self, id: Id, yield: Yield) {
  if @variant(id) is some(variant) {
    @spare.record(variant.group, yield)
    if variant.precedes_find { @spare.keep_pace(variant.group) }
  } else if yield.is_dry() and @is_link_to_own_page(id) {
    @schedule.record_excused(@patterns[id], yield)
  } else {
    @schedule.record(@patterns[id], yield)
  }

  @rate_redirects(id, yield)
}

// Whether an address was found on a page with new words, has that page's form, and has led to it
// again, as a post's link does. The topic's later pages may have that form too.
fn Crawl.is_link_to_own_page(self, id: Id) -> Bool {
  link = @ledger.as_linked(id)
  finder = @ledger.entries[link].found_on else return false
  page = @stand_in(finder)?.id else finder
  if not @fresh.has(page) or @layout_of(link).pattern != @layout_of(page).pattern { return false }
  end = @ledger.destination(id)
  shown = if @library.has(end) { end } else { @alias_of(end)?.id else return false }
  shown == page
    or (@library.is_repeat_of(shown, page) and @library.extra(shown, page) is not :new_text)
}

fn Crawl.record_excused(edit self, id: Id, yield: Yield) {
  proved require yield.is_dry()

  variant = @variant(id) else return @schedule.record_excused(@patterns[id], yield)
  @spare.record_excused(variant.group, yield)
}

fn Crawl.learn(edit self, id: Id, novelty: Novelty) {
  layout = @layout_of(id)
  @learn_rules(id, layout, if novelty is :copy_of(earlier) { earlier } else { none })
  @learn_variants(id, layout)
  @recheck_doubts(layout.route)

  // A clock or a view counter makes a copy look like a page with new numbers.
  if novelty is :numbers | :dates | :repeats {
    @suspect(layout.route, :counter, @library.near_original(id))
  }

  // A changing line makes a copy or an empty page look like a page with other words.
  if novelty is not :copy_of(_) {
    @suspect(layout.route, :changing_line, @library.page_with_other_line(id))
  }
}

fn Crawl.learn_rules(edit self, id: Id, layout: Layout, original: Id?) {
  claim after Route.learn returned :back_in_line(ids) {
    every alias in ids { @is_in_line(alias) }
  }

  match @routes[layout.route].learn(id, layout, original, @library, edit @harmless) {
    :nothing => {}
    // The copies that taught the rule won't be fetched any more, so they no longer count.
    :rule_adopted => {
      @forgive_pattern_of(id)
      @unjudged.extend(@redirects.get(layout.route) else [])
    }
    :back_in_line(ids) => {
      @put_back(ids)
      _ = @looks_by_route.swap_remove(layout.route)
    }
  }
}

fn Crawl.learn_variants(edit self, id: Id, layout: Layout) {
  claim after Variants.learn returned :back_in_line(groups) {
    every group in groups { @has_reprieved(group, old @spare) }
  }

  claim @schedule.keeps_all_of(old @schedule)

  known = @ledger.entries.size
  match @variants.learn(
    id,
    layout,
    @patterns[id],
    @routes[layout.route],
    @harmless,
    @library,
    known,
  ) {
    :nothing => {}
    // The variants that taught this no longer count against their patterns.
    :put_off(patterns) => for pattern in patterns { @schedule.revive(pattern) }
    :back_in_line(groups) => @reprieve(groups)
  }
}

fn Crawl.learn_variant_redirect(edit self, id: Id, page: Id) {
  claim after Variants.learn_redirect returned :back_in_line(groups) {
    every group in groups { @has_reprieved(group, old @spare) }
  }

  (layout, known) = (@layout_of(id), @ledger.entries.size)
  route = @routes[layout.route]
  lesson =
    @variants.learn_redirect(id, page, layout, @patterns[id], route, @harmless, @library, known)
  if lesson is :back_in_line(groups) { @reprieve(groups) }
}

// A redirect is a counterexample if it ends at another page than the rules take it for. Others
// aren't made samples, or a notice that the site is down would stand in for the real page.
fn Crawl.judge_redirect(edit self, id: Id) {
  if @library.has(id) { return }
  twin = @stand_in(id) else return
  var page = @ledger.destination(id)
  if @ledger.entries[page].state is :waiting | :excluded(_) {
    page = @alias_of(page)?.id else return @unjudged.push(id)
  }

  if not @library.has(page) or @library.compare(twin.id, page) is not :different { return }

  layout = @layout_of(id)
  @library.add_redirect(id, layout.route, page)
  @learn_rules(id, layout, none)
  @recheck_doubts(layout.route)
}

fn Crawl.recheck_doubts(edit self, route: Str) {
  for doubted in @routes[route].collect_doubts() { @rechecks.push_back(doubted) }
}

// `page` is the one that would settle the matter, or none if there's nothing to suspect.
fn Crawl.suspect(edit self, route: Str, suspicion: Suspicion, page: Id?) {
  id = page else return
  edit count = @suspicions.get_or_insert((copy route, suspicion), 0)
  count += 1
  if count >= suspicion.first and is_power_of_four(count) { @rechecks.push_back(id) }
}

fn is_power_of_four(n: Int) -> Bool {
  n == 1 or (n >= 4 and n % 4 == 0 and is_power_of_four(n / 4))
}

// The second fetch is only compared with the first, which stays in the archive.
fn Crawl.record_recheck(edit self, id: Id, answer: Answer, again: Reading) {
  claim after Route.retire returned ids {
    every alias in ids { @is_in_line(alias) }
  }

  @schedule.record_check(@patterns[id])
  if answer is not :document(_) or not @library.has(id) { return }
  route = @layout_of(id).route
  if not @library.recheck(id, again) {
    @put_back(@routes[route].retire(id, @library))

    // A witness calls no other, or a site that's always changing would be fetched over and over.
    @witness = if @witness == id { none } else { @library.witness_for(id) }
    if @witness is some(other) { @rechecks.push_front(other) }
  }

  // A line that one route has revealed may explain counterexamples in any other.
  for _, edit each_route in @routes { each_route.reconsider(@library) }
}

spec fn Crawl.is_in_line(self, id: Id) -> Bool {
  @patterns.get(id) is some(pattern) and @schedule.has_in_line(pattern, id)
}

fn Crawl.put_back(edit self, ids: [Id]) {
  claim every id in ids { @is_in_line(id) }
  claim @schedule.keeps_all_of(old @schedule)

  for id in ids {
    @schedule.add(@patterns[id], id)
    @forgive_pattern_of(id)
  }
}

// A variant neither counts against its pattern nor for it. Otherwise a rule that's adopted and
// withdrawn each time a box changes would keep a run in the calendar.
fn Crawl.forgive_pattern_of(edit self, id: Id) {
  (layout, pattern) = (@layout_of(id), @patterns[id])
  if @variants.find(id, layout, pattern, @routes[layout.route], @harmless) is none {
    @schedule.revive(pattern)
  }
}

spec fn Crawl.has_reprieved(self, group: Str, spare: Schedule) -> Bool {
  every id: Id {
    if spare.has_in_line(group, id) { @is_in_line(id) and @reprieved.has(id) }
  }
}

fn Crawl.reprieve(edit self, groups: [Text]) {
  claim every group in groups { @has_reprieved(group, old @spare) }
  claim @schedule.keeps_all_of(old @schedule)

  for at, group in groups {
    invariant every done in groups[..at] { @has_reprieved(done, old @spare) }
    invariant every name: Text, id: Id {
      if (old @spare).has_in_line(name, id) {
        @spare.has_in_line(name, id) or (@is_in_line(id) and @reprieved.has(id))
      }
    }

    ids = @spare.empty_line(group)
    @put_back(ids)
    @reprieved.extend(ids)
    @spare.revive(group)
    _ = @looks_by_line.swap_remove(group)
  }
}

fn Crawl.yield_of(self, id: Id, novelty: Novelty) -> Yield {
  // A page with new words never counts against its pattern.
  claim if novelty is :words(_) { not result.is_dry() }

  match novelty {
    :words(bytes) if bytes >= 1000 => :much_new
    :words(bytes) if bytes >= 200 => :some_new
    :words(_) => :little_new
    :numbers if @feeds_itself(id) => :stamped_out
    :numbers => :new_numbers
    :dates => :stamped_out
    :repeats => :repeats
    :copy_of(_) => :copy_of_other
    :empty => :empty
  }
}

// Pages that differ only in their numbers may be data, such as scores. But if each leads to the
// next, they may also go on for ever.
fn Crawl.feeds_itself(self, id: Id) -> Bool {
  @ledger.trail(@ledger.as_linked(id), trail_length).any(page => @patterns[page] == @patterns[id])
}

pub fn Crawl.read(self, id: Id, take answer: Answer) -> Finding {
  (reading, links) = @read_contents(id, answer)
  sight = @sight_of(id, answer, reading)
  size = if answer is :document(document) { document.body.size } else { 0 }

  // One large page may be the control thousands of times, which mustn't fill the record.
  abridged = @lookout.abridge(sight) else return Finding { answer, size, sight, reading, links }
  Finding { answer, size, sight: abridged, reading: library.read_text(sight.route, []), links: [] }
}

// Any answer but a document reads as an empty page.
fn Crawl.read_contents(self, id: Id, answer: Answer) -> (Reading, List<Link>) {
  route = @layout_of(id).route
  :document(document) = answer else return (library.read_text(route, []), [])
  contents = page.read(@address_of(id), document.media_type, document.body, document.charset)
    else return (library.read_file(route, document.body), [])
  (library.read_text(route, contents.blocks, contents.labels), contents.links)
}

fn Crawl.record_trouble(edit self, id: Id, why: Str) {
  if not @retries.hold(id) {
    last = "{why}, on the last of {retries.max_attempts} attempts"
    if not @second_chances.has(id) { return @record_failure(id, last) }

    // It has counted against its pattern before, and those that are tried again come in a row.
    @ledger.settle(id, :failed(last))
  }

  variant = @variant(id) else return @schedule.record_trouble(@patterns[id])
  @spare.record_trouble(variant.group)
}

fn Crawl.record_failure(edit self, id: Id, why: Str) {
  @ledger.settle(id, :failed(why))
  @record_yield(id, :failure)
}

fn Crawl.discover(edit self, link: Link, found_on: Id?) -> Id {
  // A new address that's excluded doesn't wait for a request.
  claim if result >= old @ledger.entries.size and @is_named(result) { not @is_waiting(result) }

  text = match link {
    :web(found) | :malformed(found) => found
  }

  late_run = if found_on is some(page) { @latecomers.get(page) } else { none }
  if @ledger.find(text) is some(known) {
    if late_run is some(run) and run > (@latecomers.get(known) else 0) {
      if @is_waiting(known) and not @is_likely_copy(known) { @let_in(known, run) }
    }

    return known
  }

  id = @ledger.add(text, found_on)
  if late_run is some(run) { @latecomers[id] = run }
  if @reason_to_skip(link) is some(why) {
    @ledger.settle(id, :skipped(why))
    if link is :web(_) and address.is_near_miss(text, @origin) { @near_misses.push(id) }
  } else {
    @ledger.settle(id, @unfetched_state(id))
    if @is_waiting(id) { @line_up(id) }
  }

  id
}

fn Crawl.line_up(edit self, id: Id) {
  @folders.add(address.path_and_query(@ledger.entries[id].address))
  layout = @layout_of(id)
  if @routes.get_or_insert(layout.route, Route()).book_trial(layout) { @trials.push_back(id) }
  trail = @ledger.trail(id, trail_length)
  late: Text = if @latecomers.get(id) is some(run) { " (let in by run {run})" } else { "" }
  is_stray = not @schedule.lines.has(layout.pattern)
    and not @schedule.lines.has(layout.pattern + late)
    and trail.size == trail_length
    and not trail.any(page => @fresh.has(page))
  pattern = (if is_stray { stray_pattern } else { layout.pattern }) + late

  // The route's last looks may have been taken before these addresses came.
  if not late.is_empty() and not @schedule.lines.has(pattern) {
    _ = @looks_by_route.swap_remove(layout.route)
  }

  @patterns[id] = pattern
  @schedule.add(pattern, id)
}

fn Crawl.layout_of(self, id: Id) -> Layout {
  @folders.lay_out(address.path_and_query(@ledger.entries[id].address))
}

fn Crawl.reason_to_skip(self, link: Link) -> Text? {
  :web(found) = link else return "not a valid address"
  if address.origin(found) != @origin { return "on another site" }
  none
}

fn Crawl.stand_in(self, id: Id) -> StandIn? {
  layout = @layout_of(id)
  @routes[layout.route].stand_in(layout)
}

// An address that the rules cover is an alias, and no variant.
fn Crawl.variant(self, id: Id) -> Variant? {
  layout = @layout_of(id)
  route = @routes[layout.route]
  variant = try @variants.find(id, layout, @patterns[id], route, @harmless)
  if route.stand_in(layout) is none { variant } else { none }
}

// The name of the line that accounts for an address, in the schedule or among the spare requests.
pub fn Crawl.line_of(self, id: Id) -> Text { @variant(id)?.group else @patterns[id] }

// Whether the site is down, or a spell has left an address that got its notice unfetched.
pub fn Crawl.is_cut_off(self) -> Bool {
  @lookout.is_site_down or @lookout.noticed.any(id => @is_waiting(id))
}

// The fate of each address in the ledger, if the run ends now. `ending` says why it does.
pub fn Crawl.fates(self, ending: Str) -> List<Fate> {
  claim result.size == @ledger.entries.size
  claim every fate in result {
    if fate is :aliased(to, _) { to < result.size and result[to] is :saved(_) }
  }

  @ledger.follow_aliases(List.filled_by(@ledger.entries.size, id => @fate(id, ending)))
}

// An alias needs no request, so it's still one if it has since been disallowed or excluded.
fn Crawl.alias_of(self, id: Id) -> StandIn? {
  is_left_out = @ledger.entries[id].state is :excluded(_) and not @kept_aliases.has(id)
  if @patterns.has(id) and not is_left_out { @stand_in(id) } else { none }
}

fn Crawl.fate(self, id: Id, ending: Str) -> Fate {
  match @ledger.entries[id].state {
    // This is worked out from the rules as they stand, so no alias outlives its rule.
    :waiting | :skipped(_) | :excluded(_) if @alias_of(id) is some(twin) => {
      :aliased(twin.id, "differs only in {twin.parts.join(" and ")} from")
    }
    :waiting if @variant(id) is some(variant) => {
      difference =
        "differs only in {variant.parts.join(" and ")} from {@address_of(variant.original)}"
      :skipped("{difference}, and such variants kept bringing nothing new")
    }
    :waiting if @schedule.is_abandoned(@patterns[id]) => {
      :skipped("in the abandoned pattern {@patterns[id]}")
    }
    :waiting => :skipped(ending)
    :saved(file) => :saved(file)
    :copy_of(original) => :aliased(original, "has the same text as")
    :redirected(target) => :aliased(target, "redirects to")
    :failed(why) => :failed(why)
    :skipped(why) => :skipped(why)
    :excluded(text) => :skipped(exclusion.detail(text))
  }
}
