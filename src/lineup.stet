// Keeps the waiting addresses in their lines, and counts each result against the right one.
//
// Every address that may be requested has a *usual* line, which is most often its pattern's. For as
// long as it's a variant, it counts against its group's *spare* line instead, since what a variant
// brings says nothing of the pages that haven't been tried.
import ./ledger { Id }
import ./schedule { LineName, Patience, Rest, Schedule, Yield }
import ./thinning
import ./variants { Variant }

// The spare lines only get requests that are left over.
pub type Tier = usual | spare

// A line that `keeps_pace` has had a find since the address joined it, so no result of that address
// can have it abandoned.
pub data LineRef { tier: Tier, name: LineName, keeps_pace: Bool = false }

pub type Lineup {
  pub readonly usual: Schedule,
  pub readonly spare: Schedule,
  usual_lines: Map<Id, LineName> = Map(),
  variant_turns: Map<LineName, Int> = Map(),  // How many of each group have had their turn come.
  // Variants that a find has put back in line. They may be put off again, but aren't given up.
  reprieved: Set<Id> = Set(),
}

pub spec fn Lineup.has_patience(self, patience: Patience) -> Bool {
  @usual.patience == patience and @spare.patience == patience
}

pub fn Lineup.new(patience: Patience) -> Lineup {
  claim result.has_patience(patience)

  Lineup { usual: Schedule(patience), spare: Schedule(patience) }
}

pub fn Lineup.set_patience(edit self, patience: Patience) {
  claim @has_patience(patience)

  @usual = @usual.with_patience(patience)
  @spare = @spare.with_patience(patience)
}

pub fn Lineup.schedule(self, tier: Tier) -> edit Schedule {
  if tier is :usual { @usual } else { @spare }
}

// Whether an address has ever joined a line.
pub fn Lineup.has(self, id: Id) -> Bool { @usual_lines.has(id) }

pub fn Lineup.usual_line(self, id: Id) -> Str { @usual_lines[id] }

// The line that an address counts against, given what it's a variant of, if anything.
pub fn Lineup.line_of(self, id: Id, variant: Variant?) -> LineRef {
  match variant {
    some(found) => LineRef { tier: :spare, name: found.group, keeps_pace: found.precedes_find }
    none => LineRef { tier: :usual, name: @usual_lines[id] }
  }
}

// Makes this the address's usual line, and puts it at the back.
pub fn Lineup.join(edit self, id: Id, line: Str) {
  @usual_lines[id] = line
  @rejoin(id)
}

pub spec fn Lineup.is_in_line(self, id: Id) -> Bool {
  @usual_lines.get(id) is some(line) and @usual.has_in_line(line, id)
}

// Puts an address at the back of its usual line.
pub fn Lineup.rejoin(edit self, id: Id) {
  claim @is_in_line(id) and @usual.keeps_all_of(old @usual)

  @usual.add(@usual_lines[id], id)
}

// The next address whose turn comes in its usual line. A latecomer may still be in the line that it
// had before, too.
pub fn Lineup.next_usual(edit self) -> Id? {
  while @usual.next() is some(id) {
    if not @usual.is_abandoned(@usual_lines[id]) { return id }
  }

  none
}

// Decides on a variant whose turn has come in its usual line. Returns true if it's to be fetched
// now, as a check, and otherwise moves it to its group's line.
pub fn Lineup.admit_variant(edit self, id: Id, group: Str) -> Bool {
  @variant_turns.increment(group)
  if thinning.is_due(@variant_turns[group]) { return true }
  @spare.add(group, id)
  false
}

pub fn Lineup.next_spare(edit self) -> Id? { @spare.next() }

pub fn Lineup.empty_group(edit self, group: Str) -> List<Id> { @spare.empty_line(group) }

// Puts a variant that was taken out of its group's line back there.
pub fn Lineup.return_to_group(edit self, id: Id, variant: Variant) {
  @spare.add(variant.group, id)
  if variant.precedes_find { @reprieved.add(id) }
}

// Whether every address that was in the group's line of `spare` is back in its usual line, and
// won't be given up.
pub spec fn Lineup.has_reprieved(self, group: Str, spare: Schedule) -> Bool {
  every id: Id {
    if spare.has_in_line(group, id) { @is_in_line(id) and @reprieved.has(id) }
  }
}

// Puts these groups' variants back in their usual lines after a find, and returns them.
pub fn Lineup.reprieve(edit self, groups: [LineName]) -> List<Id> {
  claim every group in groups { @has_reprieved(group, old @spare) }
  claim @usual.keeps_all_of(old @usual)

  var all = List<Id>()
  for at, group in groups {
    invariant every done in groups[..at] { @has_reprieved(done, old @spare) }
    invariant every name: LineName, id: Id {
      if (old @spare).has_in_line(name, id) {
        @spare.has_in_line(name, id) or (@is_in_line(id) and @reprieved.has(id))
      }
    }

    ids = @spare.empty_line(group)
    @rejoin_all(ids)
    @reprieved.extend(ids)
    @spare.revive(group)
    @spare.note_find(group)
    all.extend(ids)
  }

  all
}

pub fn Lineup.rejoin_all(edit self, ids: [Id]) {
  claim every id in ids { @is_in_line(id) }
  claim @usual.keeps_all_of(old @usual)

  for id in ids { @rejoin(id) }
}

pub fn Lineup.next_reprieved(edit self) -> Id? {
  if @reprieved.is_empty() { return none }
  id = @reprieved.key_at(0)
  _ = @reprieved.swap_remove(id)
  id
}

// How a request counts against its address's line.
pub type Outcome =
  | rated(Yield)
  | excused(Yield)  // It's dry, but no reason to abandon the line.
  | dead_end        // It's a redirect that was excused, and has led to nothing new.
  | trouble         // It went wrong, but may go better another time.

pub fn Lineup.record(edit self, line: LineRef, outcome: Outcome) {
  proved require if outcome is :excused(yield) { yield.is_dry() }

  edit schedule = @schedule(line.tier)
  match outcome {
    :rated(yield) => schedule.record(line.name, yield)
    :excused(yield) => schedule.record_excused(line.name, yield)
    :dead_end => schedule.record_dead_end(line.name)
    :trouble => schedule.record_trouble(line.name)
  }

  if line.keeps_pace and outcome is :rated(_) | :dead_end { schedule.keep_pace(line.name) }
}

// A check of an alias, or a second fetch, always takes its turn from the usual line.
pub fn Lineup.record_check(edit self, id: Id) { @usual.record_check(@usual_lines[id]) }

pub fn Lineup.count_last_look(edit self, line: LineRef) -> Int {
  @schedule(line.tier).count_last_look(line.name)
}

pub fn Lineup.note_find(edit self, line: LineRef) { @schedule(line.tier).note_find(line.name) }

// Forgives a line's dry results.
pub fn Lineup.revive(edit self, tier: Tier, name: Str) {
  claim @usual.keeps_all_of(old @usual)

  @schedule(tier).revive(name)
}

pub fn Lineup.revive_usual_line(edit self, id: Id, rest: Rest = schedule.first_rest) {
  claim @usual.keeps_all_of(old @usual)

  @usual.revive(@usual_lines[id], rest)
}
