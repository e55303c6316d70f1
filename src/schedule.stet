// Shares the requests among lines of addresses, by what each has been yielding.
import ./ledger { Id }

pub type Patience = Int where it >= 1

// What a line is called in the report. It's often a `Layout.pattern`, but one pattern may have
// several lines, and one line may serve several patterns.
pub type LineName = Text

// What one request brought. `rest` is how many turns its line then waits. A dry result has none
// of its own, and doubles the previous one, so one copy hardly slows a line that's doing well.
pub table Yield | rest: Rest? | label: Str {
  much_new      | 1           | "much new text"
  some_new      | 2           | "some new text"
  little_new    | 8           | "a little new material"
  new_numbers   | 16          | "new numbers"
  stamped_out   | none        | "only new dates or counters"
  repeats       | none        | "only text from other pages"
  copy_of_other | none        | "a copy of another page"
  empty         | none        | "nothing but menus"
  redirect      | none        | "a redirect"
  failure       | none        | "an error"
}

pub fn Yield.is_dry(self) -> Bool { @rest is none }

pub const first_rest = 8
const max_rest = 256
pub type Rest = Int where 1 <= it <= max_rest

// Addresses that are waiting, oldest first. Some may have been fetched out of turn since they
// joined.
pub type Line {
  pub readonly waiting: Deque<Id> = Deque(),
  pub readonly yields: Map<Yield, Int> = Map(),
  pub readonly dry_run: Size = 0,  // How many of the latest results in a row were dry.
  pub readonly checks: Int = 0,    // Requests that were only made as a check.
  pub readonly troubles: Int = 0,  // Requests that went wrong, and left their address waiting.
  // The samples that it has had since its latest find, or since more patience took it up again.
  pub readonly last_looks: Int = 0,
  rest: Rest = first_rest,
  due: Int,                                          // The turn at which it's served next.
  results: ProofOnly<List<Yield>> = proof_only([]),  // All that have been recorded, in order.
}
  claim ends_dry(@results, @dry_run)

// Has the line wait for `rest` turns, or if that's none, for twice as many as it last did.
fn Line.rest_from(edit self, turn: Int, rest: Rest?) {
  @rest = rest else min(@rest * 2, max_rest)
  @due = turn + @rest
}

spec fn ends_dry(results: [Yield], count: Int) -> Bool {
  0 <= count <= results.size
    and every at in results.size - count..results.size { results[at].is_dry() }
}

pub type Schedule {
  pub readonly patience: Patience,
  pub readonly lines: Map<LineName, Line> = Map(),
  turn: Int = 0,
}
  claim every method { @patience == old @patience }

pub fn Schedule.new(patience: Patience) -> Schedule {
  claim result.patience == patience and result.lines.is_empty()

  Schedule { patience }
}

pub fn Schedule.with_patience(take self, patience: Patience) -> Schedule {
  claim result.patience == patience and result.keeps_all_of(self)

  var schedule = Schedule { ..self, patience }
  for _, edit line in schedule.lines {
    if @patience <= line.dry_run < patience { line.last_looks = 0 }
  }

  schedule
}

spec fn Schedule.results_of(self, name: Str) -> [Yield] {
  if @lines.get(name) is some(line) { line.results } else { [] }
}

pub spec fn Schedule.has_in_line(self, name: Str, id: Id) -> Bool {
  @lines.get(name) is some(line) and line.waiting.has(id)
}

// Whether every address that was in a line of `before` is still there.
pub spec fn Schedule.keeps_all_of(self, before: Schedule) -> Bool {
  every name: LineName, id: Id {
    if before.has_in_line(name, id) { @has_in_line(name, id) }
  }
}

pub fn Schedule.is_abandoned(self, name: Str) -> Bool {
  // It takes `patience` results in a row with nothing new.
  claim if result { ends_dry(@results_of(name), @patience) }

  @lines.get(name) is some(line) and line.dry_run >= @patience
}

fn Schedule.open(edit self, name: Str) { _ = @lines.get_or_insert(name, Line { due: @turn }) }

pub fn Schedule.add(edit self, name: Str, id: Id) {
  claim @has_in_line(name, id) and @keeps_all_of(old self)

  @open(name)
  @lines[name].waiting.push_back(id)
}

pub fn Schedule.empty_line(edit self, name: Str) -> List<Id> {
  claim every id: Id { result.has(id) == (old self).has_in_line(name, id) }
  claim every other: LineName {
    other == name or identical(@lines.get(other), (old @lines).get(other))
  }

  @open(name)
  replace(edit @lines[name].waiting, Deque()).into_list()
}

// Returns none if the only addresses left are in abandoned lines.
pub fn Schedule.next(edit self) -> Id? {
  claim (result is none)
    == every _, line in old @lines { line.waiting.is_empty() or line.dry_run >= @patience }

  claim every name: LineName, id: Id {
    if (old self).has_in_line(name, id) { @has_in_line(name, id) or result == id }
  }

  var soonest: LineName? = none, soonest_due = 0
  for name, line in @lines {
    is_sooner = soonest is none or line.due < soonest_due
    if is_sooner and not line.waiting.is_empty() and not @is_abandoned(name) {
      soonest = name
      soonest_due = line.due
    }
  }

  chosen = try soonest
  @turn = max(@turn, soonest_due)
  @lines[chosen].waiting.pop_front()
}

pub fn Schedule.record(edit self, name: Str, yield: Yield) {
  claim @results_of(name) == (old self).results_of(name) + [yield]
  claim every other: LineName {
    other == name or identical(@lines.get(other), (old @lines).get(other))
  }

  claim if not yield.is_dry() { not @is_abandoned(name) }
  claim @keeps_all_of(old self)

  @open(name)
  edit line = @lines[name]
  line.yields.increment(yield)
  line.rest_from(@turn, yield.rest)
  line.dry_run = if yield.is_dry() { line.dry_run + 1 } else { 0 }
  line.results = proof_only(line.results + [yield])
}

// Takes in a dry result that's no reason to abandon the line. It only takes a turn as one does.
pub fn Schedule.record_excused(edit self, name: Str, yield: Yield) {
  proved require yield.is_dry()

  claim @is_abandoned(name) == (old self).is_abandoned(name) and @keeps_all_of(old self)

  @open(name)
  edit line = @lines[name]
  line.yields.increment(yield)
  line.rest_from(@turn, none)
}

// Counts a redirect that was excused while it was followed, and has led to nothing new.
pub fn Schedule.record_dead_end(edit self, name: Str) {
  claim @results_of(name) == (old self).results_of(name) + [:redirect]
  claim @keeps_all_of(old self)

  @open(name)
  edit line = @lines[name]
  line.dry_run += 1
  line.results = proof_only(line.results + [:redirect])
}

// A check was expected to find nothing new, so it's no reason to abandon the line.
pub fn Schedule.record_check(edit self, name: Str) {
  claim @lines[name].dry_run == (old @lines)[name].dry_run and @keeps_all_of(old self)

  edit line = @lines[name]
  line.checks += 1

  // Checks come in runs, which mustn't stall a line that's doing well.
  line.rest_from(@turn, if line.rest < first_rest { line.rest } else { none })
}

// The site may only be down, so that's no reason to abandon the line. But it takes a turn as a
// dry result does, or a broken script would get every request.
pub fn Schedule.record_trouble(edit self, name: Str) {
  claim @is_abandoned(name) == (old self).is_abandoned(name) and @keeps_all_of(old self)

  @open(name)
  edit line = @lines[name]
  line.troubles += 1
  line.rest_from(@turn, none)
}

// Returns how many the line has had, with this one.
pub fn Schedule.count_last_look(edit self, name: Str) -> Int {
  @lines[name].last_looks += 1
  @lines[name].last_looks
}

// A line that has led to something is worth sampling again, should it be abandoned once more.
pub fn Schedule.note_find(edit self, name: Str) {
  claim @keeps_all_of(old self)

  if edit @lines.get(name) is some(line) { line.last_looks = 0 }
}

// Forgives a line's dry results, which takes it up again if it was abandoned. It then waits for
// no more than `rest` turns.
pub fn Schedule.revive(edit self, name: Str, rest: Rest = first_rest) {
  claim not @is_abandoned(name) and @keeps_all_of(old self)

  edit line = @lines[name]
  line.dry_run = 0
  line.rest = min(line.rest, rest)
  line.due = min(line.due, @turn + line.rest)
}

// Forgives a line's dry results, and has it rest no longer than it takes, on average, to bring
// something. So of two that seldom do, the better one gets more turns.
pub fn Schedule.keep_pace(edit self, name: Str) {
  claim not @is_abandoned(name) and @keeps_all_of(old self)

  edit line = @lines[name]
  finds = line.yields.filter_map((yield, count) => if yield.is_dry() { none } else { count }).sum()
  line.dry_run = 0
  line.rest = (line.yields.values().sum() / max(finds, 1)).clamp(1, line.rest)
  line.due = min(line.due, @turn + line.rest)
}
