// Helpers for the tests in this folder, which run a whole crawl against a site that's a function.
import random
import url
import /src/archive
import /src/crawl { Crawl }
import /src/history { History }
import /src/journal { Entry, Terms }
import /src/ledger { Fate }
import /src/robots
import /src/visitor { Answer, Document }

const origin = "http://forum.example"

// `serial` counts the requests, so a site can use it as a clock, or to make up session codes.
pub data Request { path: Text, query: Text, serial: Int }

pub fn request_for(target: Str, serial: Int = 0) -> Request {
  (path, query) = target.cut('?')
  Request { path, query: query else "", serial }
}

pub fn Request.text(self, name: Str) -> Text { url.find_param(@query, name) else "" }

pub fn Request.number(self, name: Str) -> Int { @text(name).to_int() else 0 }

// A paragraph that no other seed gives.
pub fn prose(seed: Int) -> Text {
  var rng = random.new(u64.wrap(seed))
  letters = List.filled_by(250, i => if i % 6 == 5 { ' ' } else { u8('a' + rng.below(26)) })
  letters.utf8_lossy()
}

pub fn html(text: Str, links: [Text] = []) -> Answer {
  anchors = links.map(link => "<a href='{link}'></a>").join("")
  body = "<nav><li>Home<li>Log in</nav><p>{text}</p>{anchors}"
  :document(Document { media_type: "text/html", body: body.into_bytes() })
}

pub fn numbered(count: Int, link: fn(Int) -> Text) -> List<Text> { List.filled_by(count, link) }

// A link with a session code that's new with each response.
pub fn coded_link(serial: Int, target: Str, label: Str) -> Text {
  "<a href='{target}&sid=s{serial}'>{label}</a>"
}

// Three titles, of which one is replaced with each request.
pub fn rolling_box(request: Request) -> Text {
  numbered(3, i => "<p><a href=/>{prose(5000 + (request.serial + i) % 40).first_bytes(20)}</a>")
    .join("")
}

// How often something on a page changes by itself.
pub table Period | requests: Int {
  each_request   | 1
  often          | 7
  seldom         | 20
}

pub data Run {
  crawl: Crawl,
  requested: List<Text>,
  files: Map<Int, List<u8>>,  // By the address's id.
  fates: List<Fate>,
  is_finished: Bool,
}

// What lasts from one run to the next, and the terms of the next.
pub data Rescue {
  terms: Terms = Terms { robots: robots.absent(), ignore_disallow: false, patience: 10 },
  record: List<List<u8>>? = some([]),
  requested: List<Text> = [],
  files: Map<Int, List<u8>> = Map(),
}

pub fn Rescue.new() -> Rescue { Rescue {} }

pub fn crawl_site(budget: Int, site: fn(Request) -> Answer) -> Run {
  var rescue = Rescue { record: none }  // Keeping one would only slow the test.
  rescue.run(budget, site)
}

// `budget` is for all the runs together.
pub fn Rescue.run(edit self, budget: Int, site: fn(Request) -> Answer) -> Run {
  var crawl = @replay()
  while @requested.size < budget and crawl.next() is some(id) {
    target = copy crawl.address_of(id).trim_prefix(origin)
    finding = crawl.read(id, site(request_for(target, @requested.size)))
    @requested.push(target)
    if edit @record is some(record) {
      record.push(Entry.finding(id, finding.without_body()).encode())
    }

    var kept: List<u8>? = none
    crawl.record(
      id,
      finding,
      (shelf, document, size) => {
        kept = document.body
        archive.filed(shelf, id, "{origin}{target}", document.media_type, size).file()
      },
      notice => { _ = @files.swap_remove(notice) },
    )
    if kept is some(body) { @files[id] = body }
  }

  is_finished = @requested.size < budget
  expect_none_stranded(crawl, is_finished)
  Run { fates: crawl.fates("budget"), is_finished, crawl, requested: @requested, files: @files }
}

// Deletes these saved pages' files.
pub fn Rescue.lose(edit self, ids: [Int]) {
  for id in ids { _ = @files.swap_remove(id) }
  if edit @record is some(record) { record.push(Entry.lost(ids.map(id => Size(id))).encode()) }
}

fn Rescue.replay(edit self) -> Crawl {
  var history = History { start: "{origin}/" }
  if edit @record is some(record) {
    for payload in record {
      entry = journal.decode(payload) else panic("an entry can't be read back")
      history.add(entry) catch _ { panic("the crawl took another course") }
    }

    record.push(Entry.terms(@terms).encode())
  }

  history.begin_run(@terms)
}

// An address that's waiting has to be somewhere that it can be put back from. If the run has ended
// by itself, only the rules or an abandoned line may be holding it.
fn expect_none_stranded(crawl: Crawl, is_finished: Bool) {
  var held = Set<Int>()
  for _, route in crawl.routes {
    for id in route.set_aside { held.add(id) }
  }

  if not is_finished {
    for id in crawl.out_of_turn.urgent { held.add(id) }
    if crawl.lookout.doubted() is some(id) { held.add(id) }
    for retry in crawl.retries.held { held.add(retry.id) }
  }

  for schedule in [crawl.lineup.usual, crawl.lineup.spare] {
    for name, line in schedule.lines {
      if is_finished and not schedule.is_abandoned(name) { continue }
      for id in line.waiting { held.add(id) }
    }
  }

  for id, entry in crawl.ledger.entries {
    if entry.state is :waiting { expect held.has(id) }
  }
}

pub fn Run.fate(self, target: Str) -> Fate? { @fates[try @crawl.ledger.find("{origin}{target}")] }

pub fn Run.request_of(self, id: Int) -> Request {
  request_for(@crawl.address_of(id).trim_prefix(origin))
}

// Here and below, `page_of` is a site's own account of which page an address shows. It mustn't use
// the program's code, or one slip could fool them both.
pub fn Run.saved_pages<P: Key + Copy + Owned>(self, page_of: fn(Request) -> P) -> Set<P> {
  var pages = Set<P>()
  for id, fate in @fates {
    if fate is :saved(_) { pages.add(page_of(@request_of(id))) }
  }

  pages
}

// Each alias leads to a saved address of the page that it would have shown, unless its query has
// the text `except`.
pub fn Run.expect_true_aliases<P: Equal>(self, page_of: fn(Request) -> P, except: Text? = none) {
  for id, fate in @fates {
    :aliased(to, _) = fate else continue
    alias = @request_of(id)
    if except is some(text) and alias.query.contains(text) { continue }
    expect @fates[to] is :saved(_) and page_of(alias) == page_of(@request_of(to))
  }
}

pub fn Run.requests_to(self, prefix: Str) -> Int {
  @requested.count(target => target.starts_with(prefix))
}

pub fn Run.saved_under(self, prefix: Str) -> Int {
  var count = 0
  for id, fate in @fates {
    if fate is :saved(_) and @crawl.address_of(id).starts_with("{origin}{prefix}") { count += 1 }
  }

  count
}

pub fn Run.has_saved(self, text: Str) -> Bool {
  @files.any((id, file) => @fates[id] is :saved(_) and file.contains(text))
}
