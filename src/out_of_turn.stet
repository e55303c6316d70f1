// The addresses that are requested without waiting for their lines' turns.
import ./ledger { Id }

// At most one request in this many is made to complete a sample pair.
const trial_interval = 10

pub type OutOfTurn {
  // These go ahead of all the lines. They're first fetches, of a redirect's target or of a page
  // that was lost or taken back, and second fetches, which are only compared with the first.
  pub readonly urgent: Deque<Id> = Deque(),
  trials: Deque<Id> = Deque(),
  picks: Int = 0,                    // How many requests could have gone to a trial.
  close_looks: Deque<Id> = Deque(),  // These only get requests that are left over.
}

pub fn OutOfTurn.new() -> OutOfTurn { OutOfTurn {} }

pub fn OutOfTurn.request_next(edit self, id: Id) { @urgent.push_front(id) }

pub fn OutOfTurn.request_soon(edit self, id: Id) { @urgent.push_back(id) }

pub fn OutOfTurn.next_urgent(edit self) -> Id? { @urgent.pop_front() }

pub fn OutOfTurn.book_trial(edit self, id: Id) { @trials.push_back(id) }

// Counts a request that isn't urgent, and returns true if it may go to a trial.
pub fn OutOfTurn.count_pick(edit self) -> Bool {
  @picks += 1
  @picks % trial_interval == 0
}

pub fn OutOfTurn.next_trial(edit self) -> Id? { @trials.pop_front() }

pub fn OutOfTurn.book_close_looks(edit self, ids: [Id]) {
  for id in ids { @close_looks.push_back(id) }
}

pub fn OutOfTurn.next_close_look(edit self) -> Id? { @close_looks.pop_front() }
