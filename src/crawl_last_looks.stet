// Samples what has been passed over, before a run ends with requests to spare.
part of crawl

// Before a run ends with requests to spare, it samples this many addresses for each ignored part
// and for each abandoned pattern or group of variants.
const last_looks = 5

// A part that may pick out a page, such as a post's number, can be harmless on all but a few. So
// its aliases or variants are tried on up to this many more.
const max_close_looks = 100

fn Crawl.last_look_at_aliases(edit self) -> Id? {
  for name, route in @routes {
    allowed = last_looks * route.rules.count((_, rule) => rule.is_ignored)
    taken = @looks_by_route.get(name) else 0
    if taken >= allowed { continue }
    id = spread(route.set_aside.filter(id => @is_waiting(id)), taken, allowed) else continue
    @looks_by_route.increment(name)
    if taken + 1 == allowed { @book_close_looks_at_aliases(route) }
    return id
  }

  none
}

fn Crawl.last_look_at_abandoned(edit self, tier: Tier) -> Id? {
  for name, line in copy @lineup.schedule(tier).lines {
    taken = @looks_by_line.get(name) else 0
    if taken >= last_looks { continue }

    // Putting addresses back shuffles a line, so the samples go by the order of discovery.
    waiting =
      line.waiting.filter(id => @is_waiting(id) and @line_of(id).name == name).into_list().sorted()
    best = waiting.map(id => @promise(id)).max() else continue
    @looks_by_line.increment(name)
    if taken + 1 == last_looks { @book_close_looks_at_variants(waiting) }
    return spread(waiting.filter(id => @promise(id) == best), taken, last_looks)
  }

  none
}

fn Crawl.book_close_looks_at_aliases(edit self, route: Route) {
  for part, rule in route.rules {
    if not rule.is_ignored or not @may_pick_out_a_page(part) { continue }
    @book_close_looks(
      route.untried_aliases(
        part,
        id => if @is_waiting(id) { @layout_of(id) } else { none },
        id => @ledger.finder(id),
      )
    )
  }
}

// `ids` are one line's. If they're variants, one is taken for each page that they vary.
fn Crawl.book_close_looks_at_variants(edit self, ids: [Id]) {
  example = @variant(ids[0]) else return
  if not example.parts.any(part => @may_pick_out_a_page(part)) { return }
  @book_close_looks(Map.of(ids, id => (@variant(id)?.original, id)).values())
}

fn Crawl.book_close_looks(edit self, ids: [Id]) {
  count = min(ids.size, max_close_looks)
  for number in 0..count {
    if spread(ids, number, count) is some(id) { @close_looks.push_back(id) }
  }
}

fn Crawl.may_pick_out_a_page(self, part: Str) -> Bool {
  not @routes.any((_, route) => route.shares_a_value_of(part, @library))
}

fn Crawl.next_close_look(edit self) -> Id? {
  while @close_looks.pop_front() is some(id) {
    if @is_waiting(id) { return id }
  }

  none
}

// The best hope is an address that's no alias, and that a page with new words linked to.
fn Crawl.promise(self, id: Id) -> (Bool, Bool) {
  (@stand_in(id) is none, @ledger.trail(id, 1).any(page => @fresh.has(page)))
}

// The sample with this number, of `count` that are evenly spaced. The last is the last address.
fn spread(ids: [Id], number: Int, count: Int) -> Id? {
  if ids.is_empty() { none } else { ids[((number + 1) * ids.size - 1) / count] }
}
