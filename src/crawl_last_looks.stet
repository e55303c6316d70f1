// Samples what has been passed over, before a run ends with requests to spare. Each line and
// each route counts its own samples, and knows when that count starts again.
part of crawl

// Before a run ends with requests to spare, it samples this many addresses for each ignored part
// and for each abandoned pattern or group of variants.
const last_looks = 5

// A part that may pick out a page, such as a post's number, can be harmless on all but a few. So
// its aliases or variants are tried on up to this many more.
const max_close_looks = 100

fn Crawl.last_look_at_aliases(edit self) -> Id? {
  (name, waiting) = try @route_to_sample()
  allowed = last_looks_in(@routes[name])
  taken = @routes[name].count_last_look()
  if taken == allowed {
    @out_of_turn.book_close_looks(@close_looks_at_aliases(@routes[name]))
  }

  spread(waiting, taken - 1, allowed)
}

fn last_looks_in(route: Route) -> Int {
  last_looks * route.rules.count((_, rule) => rule.is_ignored)
}

// The first route that has last looks left, and aliases to spend them on.
fn Crawl.route_to_sample(self) -> (Text, List<Id>)? {
  for name, route in @routes {
    if route.last_looks >= last_looks_in(route) { continue }
    waiting = route.set_aside.filter(id => @is_waiting(id))
    if not waiting.is_empty() { return (name, waiting) }
  }

  none
}

fn Crawl.last_look_at_abandoned(edit self, tier: Tier) -> Id? {
  (name, waiting) = try @line_to_sample(tier)
  taken = @lineup.count_last_look(LineRef { tier, name })
  if taken == last_looks {
    @out_of_turn.book_close_looks(@close_looks_at_variants(waiting))
  }

  best = waiting.map(id => @promise(id)).max()
  spread(waiting.filter(id => @promise(id) == best), taken - 1, last_looks)
}

// The first line that has last looks left, and addresses of its own to spend them on.
fn Crawl.line_to_sample(self, tier: Tier) -> (LineName, List<Id>)? {
  for name, line in @lineup.schedule(tier).lines {
    if line.last_looks >= last_looks { continue }
    waiting = line.waiting.filter(id => @is_waiting(id) and @line_of(id).name == name)

    // Putting addresses back shuffles a line, so the samples go by the order of discovery.
    if not waiting.is_empty() { return (name, waiting.into_list().sorted()) }
  }

  none
}

fn Crawl.close_looks_at_aliases(self, route: Route) -> List<Id> {
  parts = route.rules.keys().filter(part => route.ignores(part) and @may_pick_out_a_page(part))
  parts.flat_map(part => {
    untried = route.untried_aliases(
      part,
      id => if @is_waiting(id) { @layout_of(id) } else { none },
      id => @ledger.finder(id),
    )

    close_looks_among(untried)
  })
}

// `ids` are one line's. If they're variants, one is taken for each page that they vary.
fn Crawl.close_looks_at_variants(self, ids: [Id]) -> List<Id> {
  example = @variant(ids[0]) else return []
  if not example.parts.any(part => @may_pick_out_a_page(part)) { return [] }
  close_looks_among(Map.of(ids, id => (@variant(id)?.original, id)).values())
}

fn close_looks_among(ids: [Id]) -> List<Id> {
  count = min(ids.size, max_close_looks)
  List.filled_by(count, number => spread(ids, number, count))
}

fn Crawl.may_pick_out_a_page(self, part: Str) -> Bool {
  @routes.all((_, route) => route.guise_of(part, @library) is :post_number)
}

fn Crawl.next_close_look(edit self) -> Id? {
  while @out_of_turn.next_close_look() is some(id) {
    if @is_waiting(id) { return id }
  }

  none
}

// The best hope is an address that's no alias, and that a page with new words linked to.
fn Crawl.promise(self, id: Id) -> (Bool, Bool) {
  (@stand_in(id) is none, @ledger.trail(id, 1).any(page => @fresh.has(page)))
}

// The sample with this number, of `count` that are evenly spaced. The last is the last address.
fn spread(ids: [Id], number: Int, count: Int) -> Id { ids[((number + 1) * ids.size - 1) / count] }
