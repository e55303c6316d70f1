// Readies a crawl for another run, whose options and robots.txt may differ from the last one's.
part of crawl

pub fn Crawl.carry_on(edit self, take robots: Robots, patience: Patience, exclusions: [Text]) {
  @in_doubt = none  // The record doesn't have its bytes.
  @run += 1
  @obey(robots, exclusions)
  for id in @retries.out_of_attempts() {
    if @ledger.entries[id].state is not :failed(_) or not @allows(id) { continue }
    @ledger.settle(id, :waiting)
    @retries.forgive(id)
    @second_chances.add(id)
    @latecomers[id] = @run
    @lineup.rejoin(id)
  }

  @lineup.set_patience(patience)
}

// For a run that may have stopped before it could call `carry_on`.
pub fn Crawl.exclude(edit self, exclusions: [Text]) {
  @run += 1
  @obey(@robots, exclusions)
}

spec fn Crawl.follows_exclusions(self, id: Id) -> Bool {
  state = @ledger.entries[id].state
  if @is_named(id) { state is not :waiting } else { state is not :excluded(_) }
}

fn Crawl.obey(edit self, take robots: Robots, exclusions: [Text]) {
  claim @exclusions == exclusions and @ledger.entries.size == old @ledger.entries.size

  // Nothing that the new texts name still waits, and nothing else is still excluded.
  claim if exclusions != old @exclusions {
    every id in 0..@ledger.entries.size { @follows_exclusions(id) }
  }

  // No page that has been fetched is given up.
  claim every id, entry in old @ledger.entries {
    if entry.state is :saved(_) | :copy_of(_) | :redirected(_) { @ledger.entries[id] == entry }
  }

  if robots == @robots and exclusions == @exclusions { return }
  @robots = robots
  @exclusions = exclusions
  @renewal = none
  for id in 0..@ledger.entries.size {
    invariant every done in 0..id { @follows_exclusions(done) }

    was = copy @ledger.entries[id].state
    is_unfetched = was is :waiting | :excluded(_) or was == :skipped(disallowed)
    if not is_unfetched { continue }
    state = @unfetched_state(id)
    if state == was { continue }

    is_kept = state is :excluded(_) and @alias_of(id) is not none
    if is_kept { @kept_aliases.add(id) } else { _ = @kept_aliases.swap_remove(id) }
    @ledger.settle(id, state)
    if state is :waiting { @let_in(id, @run) }
  }

  var lookout = replace(edit @lookout, Lookout())
  lookout.limit_to(id => @allows(id))
  @lookout = lookout
}

// Each run's latecomers have lines of their own. In the others they'd be behind addresses that came
// after them, or find that the line has been given up.
fn Crawl.let_in(edit self, id: Id, run: Int) {
  @latecomers[id] = run
  @line_up(id)
}

// One whose line is still served has had its turn by now, so these are in abandoned ones.
fn Crawl.next_second_chance(edit self) -> Id? {
  while not @second_chances.is_empty() {
    id = @second_chances.key_at(0)
    if @is_waiting(id) and @stand_in(id) is none { return id }
    _ = @second_chances.swap_remove(id)
  }

  none
}

pub spec fn Crawl.has_none_saved(self, ids: [Id]) -> Bool {
  every id in ids { @ledger.entries.get(id)?.state is not some(:saved(_)) }
}

// Has these saved pages requested first, and judged afresh. So is whatever was taken to show the
// same, or a page would come back as a copy of its own copy. Returns all those addresses.
pub fn Crawl.lose(edit self, pages: [Id]) -> Set<Id> {
  claim @has_none_saved(pages)

  var ids = Set.of(pages), more = @showing_same_as(ids)
  while not more.is_empty() {
    invariant every id in pages { ids.has(id) }

    ids.extend(more)
    more = @showing_same_as(ids)
  }

  @unlearn(ids)
  if @renewal is some(renewal) and ids.has(renewal.page) { @renewal = none }
  in_order = ids.keys()
  for at, id in reverse in_order {
    invariant @has_none_saved(in_order[at..])

    @ledger.settle(id, @unfetched_state(id))
    @retries.forgive(id)
    @second_chances.add(id)
    @out_of_turn.request_next(id)
  }

  ids
}

fn Crawl.showing_same_as(self, ids: Set<Id>) -> List<Id> {
  var others = List<Id>()
  for id, entry in @ledger.entries {
    is_same = not ids.has(id) and match entry.state {
      :copy_of(original) => ids.has(original)
      :redirected(_) if @library.has(id) => ids.any(page => @library.compare(id, page) is :same)
      else => false
    }

    if is_same { others.push(id) }
  }

  others
}
