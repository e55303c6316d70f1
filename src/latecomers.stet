// The addresses that an earlier run left out, and those behind them. Each run's latecomers have
// lines of their own. In the others they'd be behind addresses that came after them, or find that
// the line has been given up.
import ./ledger { Id }

pub type Latecomers {
  pub readonly run: Int = 1,  // The number of the latest that has got as far as robots.txt.
  let_in_by: Map<Id, Int> = Map(),
}

pub fn Latecomers.new() -> Latecomers { Latecomers {} }

pub fn Latecomers.count_run(edit self) { @run += 1 }

pub fn Latecomers.add(edit self, id: Id, run: Int) { @let_in_by[id] = run }

// An address comes in with the page that links to it, if a later run let that in. Returns that run.
pub fn Latecomers.later_run(self, id: Id, found_on: Id?) -> Int? {
  run = try @let_in_by.get(try found_on)
  if run > (@let_in_by.get(id) else 0) { run } else { none }
}

// What's added to the name of the address's line. It's empty unless that's a latecomer.
pub fn Latecomers.suffix(self, id: Id) -> Text {
  if @let_in_by.get(id) is some(run) { " (let in by run {run})" } else { "" }
}
