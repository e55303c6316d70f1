// Reads each answer, and settles its address once the answer can be believed.
part of crawl

pub fn Crawl.read(self, id: Id, take answer: Answer) -> Finding {
  (reading, links) = @read_contents(id, answer)
  sight = @sight_of(id, answer, reading)
  size = if answer is :document(document) { document.body.size } else { 0 }

  // One large page may be the control thousands of times, which mustn't fill the record.
  abridged = @lookout.abridge(sight) else return Finding { answer, size, sight, reading, links }
  Finding { answer, size, sight: abridged, reading: library.read_text(sight.route, []), links: [] }
}

// Any answer but a document reads as an empty page.
fn Crawl.read_contents(self, id: Id, answer: Answer) -> (Reading, List<Link>) {
  route = @layout_of(id).route
  :document(document) = answer else return (library.read_text(route, []), [])
  contents = page.read(@address_of(id), document.media_type, document.body, document.charset)
    else return (library.read_file(route, document.body), [])
  (library.read_text(route, contents.blocks, contents.labels), contents.links)
}

fn Crawl.sight_of(self, id: Id, answer: Answer, reading: Reading) -> Sight {
  sight = reading.sight()
  match answer {
    :document(document) => Sight {
      ..sight,
      is_behind_redirect: @renewal is not none
        or (@is_first_fetch(id) and @redirects.is_target(id)),
      is_html: page.is_html(document.media_type, document.body),
      has_lost_its_text: if @renewal is some(renewal) {
        @library.has(renewal.page) and @library.has_lost_most_text(renewal.page, reading)
      } else {
        @library.has(id) and @library.has_lost_its_text(id, reading)
      },
    }
    :redirect(location) => Sight { ..sight, look: lookout.redirect_to(location) }
    :gone(_) | :refused(_) => Sight { ..sight, look: :error }
    :unreadable(_) | :trouble(_) => Sight { ..sight, look: :error, is_asked_once: true }
  }
}

// Whether the address that's being requested may be saved, or is only compared with what it showed.
fn Crawl.is_first_fetch(self, id: Id) -> Bool {
  @is_waiting(id) and not @lookout.is_asking_control()
}

// Takes in what was read from an address's answer. `keep` saves a document of that size and returns
// its file's name, and `discard` removes an address's file. If either fails, the address isn't
// recorded as saved, and the crawl has to end.
pub fn Crawl.record<E>(
  edit self,
  requested: Id,
  finding: Finding,
  keep: fn(Shelf, Document, Size) -> Text fails E,
  discard: fn(Id) fails E,
) {
  // While the site is down, no answer is saved, learned from or counted against an address.
  claim if old @lookout.is_site_down {
    Crawl.record_own never called and Crawl.record_trouble never called
  }

  id = @renewal?.page else requested
  @renewal = @renewal_after(requested, finding.answer)
  if @renewal is not none { return }

  verdict = @lookout.judge(id, finding.sight, @is_waiting(id))
  for notice in @take_back(verdict.taken_back) { discard(notice) }
  match verdict.trust {
    :own => @record_own(id, finding, keep)
    :in_doubt => @in_doubt = finding
    // The first answer is gone if it came in an earlier run.
    :confirmed => @record_own(id, @in_doubt.take() else finding, keep)
    :notice => if @is_waiting(id) { @record_trouble(id, "only the site's notice came") }
    :control => {}
  }
}

// Undoes what these addresses' answers led to, and has them requested next. Returns those that have
// a file.
fn Crawl.take_back(edit self, noticed: [Id]) -> List<Id> {
  if noticed.is_empty() { return [] }
  var ids = Set.of(noticed)
  for id, entry in @ledger.entries {
    if entry.state is :copy_of(original) and ids.has(original) { ids.add(id) }
  }

  filed = ids.keys().filter(id => @ledger.entries[id].state is :saved(_) | :copy_of(_))
  @unlearn(ids)
  for id in ids {
    @ledger.settle(id, @unfetched_state(id))
    @retries.forgive(id)
    @forgive_line_of(id)
    @out_of_turn.request_soon(id)
  }

  filed
}

fn Crawl.record_own<E>(
  edit self,
  id: Id,
  finding: Finding,
  keep: fn(Shelf, Document, Size) -> Text fails E,
) {
  answer = finding.answer
  if answer is not :trouble(_) { @lineup.rejoin_all(@retries.count_answer()) }
  if not @is_waiting(id) { return @record_recheck(id, answer, finding.reading) }
  match answer {
    :document(document) => {
      @record_document(id, finding, shelf => keep(shelf, document, finding.size))
    }
    :redirect(location) => @record_redirect(id, location)
    :gone(why) => {
      @record_failure(id, why)

      // It's learned from as an empty page, so that a dead link isn't tried with each session code.
      @learn(id, @library.add(id, finding.reading))
    }
    :refused(why) | :unreadable(why) => @record_failure(id, why)
    :trouble(why) => @record_trouble(id, why)
  }

  for redirect in @redirects.take_unjudged() { @judge_redirect(redirect) }
}

fn Crawl.record_document<E>(edit self, id: Id, finding: Finding, keep: fn(Shelf) -> Text fails E) {
  novelty = @library.add(id, finding.reading)
  if novelty is :copy_of(original) {
    _ = keep(:copies)
    @ledger.settle(id, :copy_of(original))
  } else {
    @ledger.settle(id, :saved(keep(:pages)))
  }

  if novelty is :copy_of(_) and @stand_in(id) is not none {
    @lineup.record_check(id)
    @rate_redirects(id, :copy_of_other)
  } else {
    @record_yield(id, @yield_of(id, novelty))
  }

  // A common reply is nothing new, but it may be a post, and so it's worth spare requests.
  if @variant(id) is some(variant) and @library.may_add_a_reply(id, variant.original) {
    @lineup.revive(:spare, variant.group)
  }

  if novelty is :words(_) {
    @fresh.add(id)
    @lineup.note_find(@line_of(id))

    // A page that has nothing new itself is still worth fetching if it leads to something.
    for finder in @ledger.trail(@ledger.as_linked(id), 1) { @lineup.revive_usual_line(finder) }
  }

  @learn(id, novelty)
  for link in finding.links { _ = @discover(link, id) }
}

fn Crawl.record_trouble(edit self, id: Id, why: Str) {
  if not @retries.hold(id) {
    last = "{why}, on the last of {retries.max_attempts} attempts"
    if not @retries.is_on_second_chance(id) { return @record_failure(id, last) }

    // It has counted against its pattern before, and those that are tried again come in a row.
    @ledger.settle(id, :failed(last))
  }

  @lineup.record(@line_of(id), :trouble)
}

fn Crawl.record_failure(edit self, id: Id, why: Str) {
  @ledger.settle(id, :failed(why))
  @record_yield(id, :failure)
}
