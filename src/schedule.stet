// Shares the requests among the patterns by what each has been yielding.
import ./ledger { Id }

pub type Patience = Int where it >= 1

// What one request brought. `rest` is how many turns its pattern then waits. A dry result has none
// of its own, and doubles the previous one, so one copy hardly slows a pattern that's doing well.
pub table Yield | rest: Rest? | label: Str {
  much_new      | 1           | "much new text"
  some_new      | 2           | "some new text"
  little_new    | 8           | "a little new material"
  new_numbers   | 16          | "new numbers"
  stamped_out   | none        | "only new dates or counters"
  repeats       | none        | "only text from other pages"
  copy_of_other | none        | "a copy of another page"
  empty         | none        | "nothing but menus"
  redirect      | none        | "a redirect"
  failure       | none        | "an error"
}

pub fn Yield.is_dry(self) -> Bool { @rest is none }

const first_rest = 8
const max_rest = 256
pub type Rest = Int where 1 <= it <= max_rest

// The addresses of one pattern that are waiting, oldest first. Some may have been fetched out of
// turn since they joined.
pub type Line {
  pub readonly waiting: Deque<Id> = Deque(),
  pub readonly yields: Map<Yield, Int> = Map(),
  pub readonly dry_run: Size = 0,  // How many of the latest results in a row were dry.
  pub readonly checks: Int = 0,    // Requests that were only made as a check.
  pub readonly troubles: Int = 0,  // Requests that went wrong, and left their address waiting.
  rest: Rest = first_rest,
  due: Int,                                          // The turn at which it's served next.
  results: ProofOnly<List<Yield>> = proof_only([]),  // All that have been recorded, in order.
}
  claim ends_dry(@results, @dry_run)

spec fn ends_dry(results: [Yield], count: Int) -> Bool {
  0 <= count <= results.size
    and every at in results.size - count..results.size { results[at].is_dry() }
}

pub type Schedule {
  pub readonly patience: Patience,
  pub readonly lines: Map<Text, Line> = Map(),
  turn: Int = 0,
}
  claim every method { @patience == old @patience }

pub fn Schedule.new(patience: Patience) -> Schedule {
  claim result.patience == patience and result.lines.is_empty()

  Schedule { patience }
}

pub fn Schedule.with_patience(take self, patience: Patience) -> Schedule {
  claim result.patience == patience and result.keeps_all_of(self)

  Schedule { ..self, patience }
}

spec fn Schedule.results_of(self, pattern: Str) -> [Yield] {
  if @lines.get(pattern) is some(line) { line.results } else { [] }
}

pub spec fn Schedule.has_in_line(self, pattern: Str, id: Id) -> Bool {
  @lines.get(pattern) is some(line) and line.waiting.has(id)
}

// Whether every address that was in a line of `before` is still there.
pub spec fn Schedule.keeps_all_of(self, before: Schedule) -> Bool {
  every pattern: Text, id: Id {
    if before.has_in_line(pattern, id) { @has_in_line(pattern, id) }
  }
}

pub fn Schedule.is_abandoned(self, pattern: Str) -> Bool {
  // It takes `patience` results in a row with nothing new.
  claim if result { ends_dry(@results_of(pattern), @patience) }

  @lines.get(pattern) is some(line) and line.dry_run >= @patience
}

fn Schedule.open(edit self, pattern: Str) { _ = @lines.get_or_insert(pattern, Line { due: @turn }) }

pub fn Schedule.add(edit self, pattern: Str, id: Id) {
  claim @has_in_line(pattern, id) and @keeps_all_of(old self)

  @open(pattern)
  @lines[pattern].waiting.push_back(id)
}

pub fn Schedule.empty_line(edit self, pattern: Str) -> List<Id> {
  claim every id: Id { result.has(id) == (old self).has_in_line(pattern, id) }
  claim every other: Text {
    other == pattern or identical(@lines.get(other), (old @lines).get(other))
  }

  @open(pattern)
  replace(edit @lines[pattern].waiting, Deque()).into_list()
}

// Returns none if the only addresses left are in abandoned patterns.
pub fn Schedule.next(edit self) -> Id? {
  claim (result is none)
    == every _, line in old @lines { line.waiting.is_empty() or line.dry_run >= @patience }

  claim every pattern: Text, id: Id {
    if (old self).has_in_line(pattern, id) { @has_in_line(pattern, id) or result == id }
  }

  var soonest: Text? = none, soonest_due = 0
  for pattern, line in @lines {
    is_sooner = soonest is none or line.due < soonest_due
    if is_sooner and not line.waiting.is_empty() and not @is_abandoned(pattern) {
      soonest = pattern
      soonest_due = line.due
    }
  }

  chosen = try soonest
  @turn = max(@turn, soonest_due)
  @lines[chosen].waiting.pop_front()
}

pub fn Schedule.record(edit self, pattern: Str, yield: Yield) {
  claim @results_of(pattern) == (old self).results_of(pattern) + [yield]
  claim every other: Text {
    other == pattern or identical(@lines.get(other), (old @lines).get(other))
  }

  claim if not yield.is_dry() { not @is_abandoned(pattern) }
  claim @keeps_all_of(old self)

  @open(pattern)
  edit line = @lines[pattern]
  line.yields.increment(yield)
  line.rest = yield.rest else line.doubled_rest()
  line.due = @turn + line.rest
  line.dry_run = if yield.is_dry() { line.dry_run + 1 } else { 0 }
  line.results = proof_only(line.results + [yield])
}

// Takes in a dry result that's no reason to abandon the pattern. It only takes a turn as one does.
pub fn Schedule.record_excused(edit self, pattern: Str, yield: Yield) {
  proved require yield.is_dry()

  claim @is_abandoned(pattern) == (old self).is_abandoned(pattern) and @keeps_all_of(old self)

  @open(pattern)
  edit line = @lines[pattern]
  line.yields.increment(yield)
  line.rest = line.doubled_rest()
  line.due = @turn + line.rest
}

// Counts a redirect that was excused while it was followed, and has led to nothing new.
pub fn Schedule.record_dead_end(edit self, pattern: Str) {
  claim @results_of(pattern) == (old self).results_of(pattern) + [:redirect]
  claim @keeps_all_of(old self)

  @open(pattern)
  edit line = @lines[pattern]
  line.dry_run += 1
  line.results = proof_only(line.results + [:redirect])
}

// A check was expected to find nothing new, so it's no reason to abandon the pattern.
pub fn Schedule.record_check(edit self, pattern: Str) {
  claim @lines[pattern].dry_run == (old @lines)[pattern].dry_run and @keeps_all_of(old self)

  edit line = @lines[pattern]
  line.checks += 1

  // Checks come in runs, which mustn't stall a pattern that's doing well.
  if line.rest >= first_rest { line.rest = line.doubled_rest() }
  line.due = @turn + line.rest
}

// The site may only be down, so that's no reason to abandon the pattern. But it takes a turn as a
// dry result does, or a broken script would get every request.
pub fn Schedule.record_trouble(edit self, pattern: Str) {
  claim @is_abandoned(pattern) == (old self).is_abandoned(pattern) and @keeps_all_of(old self)

  @open(pattern)
  edit line = @lines[pattern]
  line.troubles += 1
  line.rest = line.doubled_rest()
  line.due = @turn + line.rest
}

fn Line.doubled_rest(self) -> Rest { min(@rest * 2, max_rest) }

// Forgives a pattern's dry results, which takes it up again if it was abandoned. It then waits for
// no more than `rest` turns.
pub fn Schedule.revive(edit self, pattern: Str, rest: Rest = first_rest) {
  claim not @is_abandoned(pattern) and @keeps_all_of(old self)

  edit line = @lines[pattern]
  line.dry_run = 0
  line.rest = min(line.rest, rest)
  line.due = min(line.due, @turn + line.rest)
}

// Forgives a pattern's dry results, and has it rest no longer than it takes, on average, to bring
// something. So of two that seldom do, the better one gets more turns.
pub fn Schedule.keep_pace(edit self, pattern: Str) {
  claim not @is_abandoned(pattern) and @keeps_all_of(old self)

  edit line = @lines[pattern]
  finds = line.yields.filter_map((yield, count) => if yield.is_dry() { none } else { count }).sum()
  line.dry_run = 0
  line.rest = (line.yields.values().sum() / max(finds, 1)).clamp(1, line.rest)
  line.due = min(line.due, @turn + line.rest)
}
