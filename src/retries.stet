// Holds the addresses whose requests went wrong, so that one outage can't use up their attempts.
import ./ledger { Id }

pub const max_attempts = 3

// An address is held until the site has answered this many other requests.
const gap = 50

pub data Held { id: Id, until: Int }

pub type Retries {
  troubles: Map<Id, Int> = Map(),  // How many attempts at an address have gone wrong.
  answers: Int = 0,
  pub readonly held: Deque<Held> = Deque(),  // Oldest first.
  // Addresses that an earlier run gave up. They get all their attempts, whatever their line does.
  second_chances: Set<Id> = Set(),
}

pub fn Retries.new() -> Retries { Retries {} }

// Takes in an attempt that went wrong. Returns false if it was the address's last.
pub fn Retries.hold(edit self, id: Id) -> Bool {
  @troubles.increment(id)
  if @troubles[id] >= max_attempts { return false }
  @held.push_back(Held { id, until: @answers + gap })
  true
}

pub fn Retries.out_of_attempts(self) -> List<Id> {
  @troubles.keys().filter(id => @troubles[id] >= max_attempts)
}

// Gives an address its attempts back.
pub fn Retries.forgive(edit self, id: Id) { _ = @troubles.swap_remove(id) }

pub fn Retries.give_second_chance(edit self, id: Id) {
  @forgive(id)
  @second_chances.add(id)
}

pub fn Retries.is_on_second_chance(self, id: Id) -> Bool { @second_chances.has(id) }

pub fn Retries.first_second_chance(self) -> Id? {
  if @second_chances.is_empty() { none } else { @second_chances.key_at(0) }
}

pub fn Retries.end_second_chance(edit self, id: Id) { _ = @second_chances.swap_remove(id) }

// Takes in a request that didn't go wrong, and returns the addresses that have been held long
// enough.
pub fn Retries.count_answer(edit self) -> List<Id> {
  @answers += 1
  var due = List<Id>()
  while @held.first() is some(oldest) and oldest.until <= @answers {
    due.push(oldest.id)
    _ = @held.pop_front()
  }

  due
}

pub fn Retries.release_all(edit self) -> List<Id> {
  replace(edit @held, Deque()).map(held => held.id)
}
