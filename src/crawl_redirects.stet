// Follows redirects, and rates each and learns from it by the page that it leads to.
part of crawl

fn Crawl.record_redirect(edit self, id: Id, location: Str) {
  link = address.resolve(@address_of(id), location)
    else return @record_failure(id, "redirects to {location}")
  target = @discover(link, id)
  @ledger.settle(id, :redirected(target))
  page = @alias_of(target)?.id else target
  is_old_address = @is_old_address(id, page)

  // A way back may be no loop, but only a session code that has expired since it was given out.
  if @redirects.is_first_way_back(id, target) { @reopen(target) }
  if @is_worth_following(id, target) {
    @lineup.record(@line_of(id), :excused(:redirect))
    @redirects.follow(id, target)
    @out_of_turn.request_next(target)
  } else if is_old_address {
    @lineup.record(@line_of(id), :excused(:redirect))
    @redirects.end_chain(id)
  } else {
    @record_yield(id, :redirect)
  }

  @redirects.add(id, @layout_of(id).route, [target, page])
}

// The first redirect to a page with new words, from an address of its own pattern, is where that
// page used to be. It says nothing of the pages that haven't moved. This goes by patterns and not
// by lines, since it's about the addresses' form, and another run may have let one of them in.
fn Crawl.is_old_address(self, id: Id, page: Id) -> Bool {
  @fresh.has(page) and not @redirects.is_target(page) and @have_same_pattern(page, id)
}

fn Crawl.reopen(edit self, id: Id) {
  if @ledger.entries[id].state is not :redirected(_) or not @allows(id) { return }
  @unlearn(Set.of([id]))
  @ledger.settle(id, :waiting)
  @lineup.rejoin(id)
}

// An alias waits for its turn, unless the redirect came from a likely copy that was being checked.
fn Crawl.is_worth_following(self, id: Id, target: Id) -> Bool {
  @is_waiting(target)
    and @ledger.redirects_to(id).size < ledger.max_hops
    and (@is_likely_copy(id) or @stand_in(target) is none)
}

fn Crawl.is_likely_copy(self, id: Id) -> Bool {
  @stand_in(id) is not none or @variant(id) is not none
}

// A redirect is as good as what came at its end. However many there were on the way, they count
// against a line only once.
fn Crawl.rate_redirects(edit self, end: Id, yield: Yield) {
  followed = @redirects.end_chain(end)
  if yield.rest is some(rest) {
    for hop in Set.of(@ledger.redirects_to(end) + followed) {
      @lineup.revive_usual_line(hop, rest)
      @lineup.note_find(@line_of(hop))
      @learn_variant_redirect(hop, end)
    }

    return
  }

  for name, hop in Map.of(followed, hop => (@line_of(hop).name, hop)) {
    if name == @line_of(end).name or @stand_in(hop) is not none { continue }
    @lineup.record(@line_of(hop), :dead_end)
  }
}

fn Crawl.learn_variant_redirect(edit self, id: Id, page: Id) {
  claim after Variants.learn_redirect returned :back_in_line(groups) {
    every group in groups { @lineup.has_reprieved(group, old @lineup.spare) }
  }

  hop = @subject(id)
  (route, known) = (hop.layout.route, @ledger.entries.size)
  evidence = Evidence { route: @routes[route], harmless: @harmless, library: @library, known }
  if @variants.learn_redirect(hop, page, evidence) is :back_in_line(groups) { @reprieve(groups) }
}

// A redirect is a counterexample if it ends at another page than the rules take it for. Others
// aren't made samples, or a notice that the site is down would stand in for the real page.
fn Crawl.judge_redirect(edit self, id: Id) {
  if @library.has(id) { return }
  twin = @stand_in(id) else return
  var page = @ledger.destination(id)
  if @ledger.entries[page].state is :waiting | :excluded(_) {
    page = @alias_of(page)?.id else return @redirects.judge_later(id)
  }

  if not @library.has(page) or @library.compare(twin.id, page) is not :different { return }

  layout = @layout_of(id)
  @library.add_redirect(id, layout.route, page)
  @learn_rules(id, layout, none)
  @recheck_doubts(layout.route)
}

// An expired session code may be dropped by one redirect and replaced by the next, and the new one
// may have expired too if the run stopped in between.
const max_renewal_hops = 4

// A page that's fetched a second time may redirect to get a new session code. What `address` shows
// is then taken as that page's answer.
pub data Renewal { page: Id, address: Id, hops: Int }

// A redirect that leaves the route is no renewal, and is the page's answer itself.
fn Crawl.renewal_after(edit self, requested: Id, answer: Answer) -> Renewal? {
  :redirect(location) = answer else return none
  if @renewal is none and @is_first_fetch(requested) { return none }
  (page, hops) = (@renewal?.page else requested, @renewal?.hops else 0)
  some(:web(next)) = address.resolve(@address_of(requested), location) else return none
  if hops == max_renewal_hops or address.origin(next) != @scope.origin { return none }
  if @folders.lay_out(address.path_and_query(next)).route != @layout_of(page).route { return none }

  target = @discover(:web(next), requested)
  if @allows(target) { Renewal { page, address: target, hops: hops + 1 } } else { none }
}
