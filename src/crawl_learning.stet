// Learns from each page which addresses are aliases or variants, and puts them back in line if that
// proves wrong.
part of crawl

fn Crawl.learn(edit self, id: Id, novelty: Novelty) {
  page = @subject(id)
  layout = page.layout
  @learn_rules(id, layout, if novelty is :copy_of(earlier) { earlier } else { none })
  @learn_variants(page)
  @recheck_doubts(layout.route)

  // A clock or a view counter makes a copy look like a page with new numbers.
  if novelty is :numbers | :dates | :repeats {
    @suspect(layout.route, :counter, @library.near_original(id))
  }

  // A changing line makes a copy or an empty page look like a page with other words.
  if novelty is not :copy_of(_) {
    @suspect(layout.route, :changing_line, @library.page_with_other_line(id))
  }
}

fn Crawl.learn_rules(edit self, id: Id, layout: Layout, original: Id?) {
  claim after Route.learn returned :back_in_line(ids) {
    every alias in ids { @lineup.is_in_line(alias) }
  }

  match @routes[layout.route].learn(id, layout, original, @library, edit @harmless) {
    :nothing => {}
    // The copies that taught the rule won't be fetched any more, so they no longer count.
    :rule_adopted => {
      @forgive_line_of(id)
      @redirects.judge_again(layout.route)
    }
    :back_in_line(ids) => @put_back(ids)
  }
}

fn Crawl.learn_variants(edit self, page: Subject) {
  claim after Variants.learn returned :back_in_line(groups) {
    every group in groups { @lineup.has_reprieved(group, old @lineup.spare) }
  }

  claim @lineup.usual.keeps_all_of(old @lineup.usual)

  (route, known) = (page.layout.route, @ledger.entries.size)
  evidence = Evidence { route: @routes[route], harmless: @harmless, library: @library, known }
  match @variants.learn(page, evidence) {
    :nothing => {}
    // The variants that taught this no longer count against their lines.
    :put_off(lines) => for line in lines { @lineup.revive(:usual, line) }
    :back_in_line(groups) => @reprieve(groups)
  }
}

fn Crawl.recheck_doubts(edit self, route: Str) {
  for doubted in @routes[route].collect_doubts() { @out_of_turn.request_soon(doubted) }
}

// `page` is the one that would settle the matter, or none if there's nothing to suspect.
fn Crawl.suspect(edit self, route: Str, suspicion: Suspicion, page: Id?) {
  id = page else return
  if @suspicions.raise(route, suspicion) { @out_of_turn.request_soon(id) }
}

// The second fetch is only compared with the first, which stays in the archive.
fn Crawl.record_recheck(edit self, id: Id, answer: Answer, again: Reading) {
  claim after Route.retire returned ids {
    every alias in ids { @lineup.is_in_line(alias) }
  }

  @lineup.record_check(id)
  if answer is not :document(_) or not @library.has(id) { return }
  route = @layout_of(id).route
  if not @library.recheck(id, again) {
    @put_back(@routes[route].retire(id, @library))
    if @suspicions.call_witness(id, @library) is some(other) { @out_of_turn.request_next(other) }
  }

  // A line that one route has revealed may explain counterexamples in any other.
  for _, edit each_route in @routes { each_route.reconsider(@library) }
}

fn Crawl.unlearn(edit self, ids: Set<Id>) {
  @redirects.forget(ids)
  routes = Set.of(ids.keys().filter(id => @library.has(id)).map(id => @layout_of(id).route))
  if routes.is_empty() { return }

  @fresh = @fresh.difference(ids)
  @library.forget(ids)
  @variants.forget(ids)
  @harmless.forget(ids)
  for route in routes { @put_back(@routes[route].forget(ids, @library)) }
}

fn Crawl.put_back(edit self, ids: [Id]) {
  claim every id in ids { @lineup.is_in_line(id) }
  claim @lineup.usual.keeps_all_of(old @lineup.usual)

  @lineup.rejoin_all(ids)
  for id in ids { @forgive_line_of(id) }
}

// A variant neither counts against its usual line nor for it. Otherwise a rule that's adopted and
// withdrawn each time a box changes would keep a run in the calendar.
fn Crawl.forgive_line_of(edit self, id: Id) {
  subject = @subject(id)
  if @variants.find(subject, @routes[subject.layout.route], @harmless) is none {
    @lineup.revive_usual_line(id)
  }
}

fn Crawl.reprieve(edit self, groups: [LineName]) {
  claim every group in groups { @lineup.has_reprieved(group, old @lineup.spare) }
  claim @lineup.usual.keeps_all_of(old @lineup.usual)

  for id in @lineup.reprieve(groups) { @forgive_line_of(id) }
}
