// Readies a crawl for another run, whose options and robots.txt may differ from the last one's.
part of crawl

pub fn Crawl.carry_on(edit self, take robots: Robots, patience: Patience, exclusions: [Text]) {
  @in_doubt = none  // The record doesn't have its bytes.
  @latecomers.count_run()
  @obey(robots, exclusions, @latecomers.run)
  for id in @retries.out_of_attempts() {
    if @ledger.entries[id].state is not :failed(_) or not @allows(id) { continue }
    @ledger.settle(id, :waiting)
    @retries.give_second_chance(id)
    @latecomers.add(id, @latecomers.run)
    @lineup.rejoin(id)
  }

  @lineup.set_patience(patience)
}

// Has the reports go by the exclusions of a run that may have stopped before it could call
// `carry_on`. If it did call that, this changes nothing. If not, it would have had the next number.
pub fn Crawl.exclude(edit self, exclusions: [Text]) {
  @obey(@scope.robots, exclusions, @latecomers.run + 1)
}

spec fn Crawl.follows_exclusions(self, id: Id) -> Bool {
  state = @ledger.entries[id].state
  if @is_named(id) { state is not :waiting } else { state is not :excluded(_) }
}

// `run` is the number of the one that lets in whatever is no longer left out.
fn Crawl.obey(edit self, take robots: Robots, exclusions: [Text], run: Int) {
  claim @scope.exclusions == exclusions and @ledger.entries.size == old @ledger.entries.size

  // Nothing that the new texts name still waits, and nothing else is still excluded.
  claim if exclusions != old @scope.exclusions {
    every id in 0..@ledger.entries.size { @follows_exclusions(id) }
  }

  // No page that has been fetched is given up.
  claim every id, entry in old @ledger.entries {
    if entry.state is :saved(_) | :copy_of(_) | :redirected(_) { @ledger.entries[id] == entry }
  }

  if robots == @scope.robots and exclusions == @scope.exclusions { return }
  @scope.robots = robots
  @scope.exclusions = exclusions
  @renewal = none
  for id in 0..@ledger.entries.size {
    invariant every done in 0..id { @follows_exclusions(done) }

    was = copy @ledger.entries[id].state
    if not scope.is_unfetched(was) { continue }
    state = @unfetched_state(id)
    if state == was { continue }

    is_kept = state is :excluded(_) and @alias_of(id) is not none
    if is_kept { @kept_aliases.add(id) } else { _ = @kept_aliases.swap_remove(id) }
    @ledger.settle(id, state)
    if state is :waiting { @let_in(id, run) }
  }

  var lookout = replace(edit @lookout, Lookout())
  lookout.limit_to(id => @allows(id))
  @lookout = lookout
}

fn Crawl.let_in(edit self, id: Id, run: Int) {
  @latecomers.add(id, run)
  @line_up(id)
}

pub spec fn Crawl.has_none_saved(self, ids: [Id]) -> Bool {
  every id in ids { @ledger.entries.get(id)?.state is not some(:saved(_)) }
}

// Has these saved pages requested first, and judged afresh. So is whatever was taken to show the
// same, or a page would come back as a copy of its own copy. Returns all those addresses.
pub fn Crawl.lose(edit self, pages: [Id]) -> Set<Id> {
  claim @has_none_saved(pages)

  var ids = Set.of(pages), more = @showing_same_as(ids)
  while not more.is_empty() {
    invariant every id in pages { ids.has(id) }

    ids.extend(more)
    more = @showing_same_as(ids)
  }

  @unlearn(ids)
  if @renewal is some(renewal) and ids.has(renewal.page) { @renewal = none }
  in_order = ids.keys()
  for at, id in reverse in_order {
    invariant @has_none_saved(in_order[at..])

    @ledger.settle(id, @unfetched_state(id))
    @retries.give_second_chance(id)
    @out_of_turn.request_next(id)
  }

  ids
}

fn Crawl.showing_same_as(self, ids: Set<Id>) -> List<Id> {
  var others = List<Id>()
  for id, entry in @ledger.entries {
    is_same = not ids.has(id) and match entry.state {
      :copy_of(original) => ids.has(original)
      :redirected(_) if @library.has(id) => ids.any(page => @library.compare(id, page) is :same)
      else => false
    }

    if is_same { others.push(id) }
  }

  others
}
