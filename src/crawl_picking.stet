// Picks the address to request next.
part of crawl

// Returns none when nothing is left that's worth a request.
pub fn Crawl.next(edit self) -> Id? {
  if (@renewal?.address else @lookout.next() else @next_urgent()) is some(id) { return id }
  if @out_of_turn.count_pick() and @next_trial() is some(id) { return id }
  if @next_by_rank() is some(id) { return id }
  @regroup_variants()
  @next_by_rank()
}

// It may have been fetched before it was disallowed or excluded.
fn Crawl.next_urgent(edit self) -> Id? {
  while @out_of_turn.next_urgent() is some(id) {
    if @allows(id) { return id }
  }

  none
}

fn Crawl.next_by_rank(edit self) -> Id? {
  @next_in_line()
    else @next_retry()
    else @next_second_chance()
    else @last_look_at_aliases()
    else @last_look_at_abandoned(:usual)
    else @next_variant()
    else @last_look_at_abandoned(:spare)
    else @next_close_look()
    else @next_reprieved()
}

// A trial is in its pattern's line as well, so it isn't lost if it's dropped here.
fn Crawl.next_trial(edit self) -> Id? {
  while @out_of_turn.next_trial() is some(id) {
    if @is_waiting(id) and @stand_in(id) is none { return id }
  }

  none
}

fn Crawl.next_in_line(edit self) -> Id? {
  while @lineup.next_usual() is some(id) {
    if @is_waiting(id) and @admit(id) { return id }
  }

  none
}

// With nothing else in line, there's nothing for the held addresses to wait for.
fn Crawl.next_retry(edit self) -> Id? {
  @lineup.rejoin_all(@retries.release_all())
  @next_in_line()
}

// One whose line is still served has had its turn by now, so these are in abandoned ones.
fn Crawl.next_second_chance(edit self) -> Id? {
  while @retries.first_second_chance() is some(id) {
    if @is_waiting(id) and @stand_in(id) is none { return id }
    @retries.end_second_chance(id)
  }

  none
}

// Decides on an address whose turn has come. Returns true if it's to be fetched now.
fn Crawl.admit(edit self, id: Id) -> Bool {
  if @variant(id) is some(variant) { return @lineup.admit_variant(id, variant.group) }
  layout = @layout_of(id)
  @routes[layout.route].admit(id, layout)
}

fn Crawl.next_variant(edit self) -> Id? {
  while @lineup.next_spare() is some(id) {
    if not @is_waiting(id) { continue }
    if @variant(id) is some(variant) and not @lineup.spare.is_abandoned(variant.group) { return id }
    @lineup.rejoin(id)  // It no longer belongs in the line that it came from.
  }

  none
}

// What has been learned since a variant was put off may have given it another place.
fn Crawl.regroup_variants(edit self) {
  for group in @lineup.spare.lines.keys() {
    for id in @lineup.empty_group(group) {
      if @variant(id) is some(variant) and variant.group == group {
        @lineup.return_to_group(id, variant)
      } else {
        @lineup.rejoin(id)
      }
    }
  }
}

fn Crawl.next_reprieved(edit self) -> Id? {
  while @lineup.next_reprieved() is some(id) {
    if @is_waiting(id) and @stand_in(id) is none { return id }
  }

  none
}
