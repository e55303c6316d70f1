// Shares the requests among the patterns by what each has been yielding.
import ./ledger { Id }

pub type Patience = Size where it >= 1, "has to be at least 1"

// What one request brought. `rest` is how many turns its pattern then waits. After a dry result the
// rest doubles, for as long as the dry results go on.
pub table Yield | is_dry: Bool | rest: Size | label: Str {
  much_new      | false        | 1          | "much new text"
  some_new      | false        | 2          | "some new text"
  little_new    | false        | 4          | "a little new material"
  new_numbers   | false        | 8          | "new numbers"
  stamped_out   | true         | 8          | "only new dates or counters"
  repeats       | true         | 8          | "only text from other pages"
  copy_of_other | true         | 8          | "a copy of another page"
  empty         | true         | 8          | "nothing but menus"
  redirect      | true         | 8          | "a redirect"
  failure       | true         | 8          | "an error"
}

const max_doublings = 5

// The addresses of one pattern that are waiting, oldest first. Some may have been fetched out of
// turn since they joined.
pub type Line {
  pub readonly waiting: Deque<Id> = Deque(),
  pub readonly yields: Map<Yield, Int> = Map(),
  pub readonly dry_run: Size = 0,  // How many of the latest results in a row were dry.
  pub readonly checks: Int = 0,    // Requests that were only made as a check.
  due: Int,                        // The turn at which it's served next.
}

pub type Schedule {
  pub readonly patience: Patience,
  pub readonly lines: Map<Text, Line> = Map(),
  turn: Int = 0,
}

pub fn Schedule.new(patience: Patience) -> Schedule { Schedule { patience } }

pub fn Schedule.is_abandoned(self, pattern: Str) -> Bool { @lines[pattern].dry_run >= @patience }

pub fn Schedule.add(edit self, pattern: Str, id: Id) {
  @lines.get_or_insert(pattern, Line { due: @turn }).waiting.push_back(id)
}

// Returns none if the only addresses left are in abandoned patterns.
pub fn Schedule.next(edit self) -> Id? {
  var soonest: Text? = none, soonest_due = Int.max_value()
  for pattern, line in @lines {
    if line.due < soonest_due and not line.waiting.is_empty() and not @is_abandoned(pattern) {
      soonest = pattern
      soonest_due = line.due
    }
  }

  chosen = try soonest
  @turn = max(@turn, soonest_due)
  @lines[chosen].waiting.pop_front()
}

pub fn Schedule.record(edit self, pattern: Str, yield: Yield) {
  edit line = @lines[pattern]
  line.yields.increment(yield)
  line.due = @turn + (yield.rest << if yield.is_dry { min(line.dry_run, max_doublings) } else { 0 })
  line.dry_run = if yield.is_dry { line.dry_run + 1 } else { 0 }
}

// A check was expected to find a copy, so it says nothing about the pattern's other addresses.
pub fn Schedule.record_check(edit self, pattern: Str) {
  edit line = @lines[pattern]
  line.checks += 1
  line.due = max(line.due, @turn + Yield.little_new.rest)
}

// Forgives a pattern's dry results, which takes it up again if it was abandoned.
pub fn Schedule.revive(edit self, pattern: Str) {
  edit line = @lines[pattern]
  line.dry_run = 0
  line.due = min(line.due, @turn + Yield.little_new.rest)
}
