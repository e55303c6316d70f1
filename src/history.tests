import codec
import xxh
import ./ledger { Fate }
import ./robots
import ./sites { Request, Rescue, crawl_site, html, numbered, prose }
import ./visitor { Answer }

// It has session codes, other views that stop being copies, a calendar, a dead link, a flaky one
// and a redirect. Ten requests from `spell` on get a notice.
fn forum(request: Request, spell: Int) -> Answer { forum_with(request, spell, request.serial) }

// Each address has a session code of its own, so it gives the same bytes when a stop has left it in
// doubt, and the later answer is the one that's saved.
fn steady_forum(request: Request, spell: Int) -> Answer {
  forum_with(request, spell, xxh.xxh32(request.query))
}

fn forum_with(request: Request, spell: Int, session: Int) -> Answer {
  if spell <= request.serial < spell + 10 { return html("Too busy") }
  (id, sid) = (request.number("id"), "sid=s{session}")
  match request.path {
    "/" => {
      others: List<Text> = ["/cal?id=0", "/dead", "/flaky", "/old"]
      html(prose(-1), others + numbered(30, i => "/t?id={i}&v=a&{sid}"))
    }
    "/t" => html(topic_text(request), ["/t?id={id}&v=a&{sid}", "/t?id={id}&v=b&{sid}"])
    "/cal" => html("March {2000 + id}<p>No events", ["/cal?id={id + 1}"])
    "/flaky" if request.serial < 40 => :trouble("HTTP 500")
    "/old" => :redirect("/t?id=3")
    else => :gone("HTTP 404")
  }
}

fn topic_text(request: Request) -> Text {
  id = request.number("id")
  prose(if request.text("v") == "b" and id >= 20 { 100 + id } else { id })
}

type Count = Int where 1 <= it <= 60

test "however often it stops, a rescue makes the same requests with the same results" (
  spell: Count,
  lengths: [Count; 3],
) {
  set_time_limit(120s)
  var rescue = Rescue()
  for length in lengths {
    _ = rescue.run(rescue.requested.size + length, request => steady_forum(request, spell))
  }

  unbroken = crawl_site(1000, request => steady_forum(request, spell))
  resumed = rescue.run(1000, request => steady_forum(request, spell))
  expect resumed.requested == unbroken.requested and resumed.fates == unbroken.fates
  expect resumed.files == unbroken.files
}

test "a page that was in doubt at a stop is saved with its bytes" {
  var rescue = Rescue()
  for budget in 1..20 {
    _ = rescue.run(budget, request => match request.path {
      "/" => html(prose(-1), numbered(5, i => "/game/{i}"))
      else => html("Score of {request.path}")
    })
  }

  expect rescue.requested.size > 6 and rescue.files.size == 6
  expect rescue.files.all((_, file) => not file.is_empty())
}

test "a finding for another address than the crawl would request is refused" {
  var history = History { start: "http://forum.example/" }
  terms = Terms { robots: robots.absent(), ignore_disallow: false, patience: 30 }
  finding = Crawl(history.start, terms.robots, 30).read(0, html("Home"))
  expect history.add(:finding(0, finding)) fails Refusal.other_version
  history.add(:terms(terms))
  expect history.add(:finding(1, finding)) fails Refusal.other_requests
}

table Barred  | path: Str {
  home        | "/$"
  topics      | "/t"
  other_views | "/*v=b"
  everything  | "/"
}

fn disallowing(barred: Barred) -> robots.Robots {
  robots.parse("User-agent: *\nDisallow: {barred.path}")
}

test "what's newly disallowed isn't requested for any reason, and stays saved if it was" (
  spell: Count,
  length: Count,
  barred: Barred,
) {
  set_time_limit(120s)
  var rescue = Rescue()
  before = rescue.run(length, request => forum(request, spell))
  rescue.terms.robots = disallowing(barred)
  after = rescue.run(1000, request => forum(request, spell))
  expect after.is_finished
  expect after.requested[length..].all(target => rescue.terms.robots.allows(target))
  for id, fate in before.fates {
    if fate is :saved(_) and not before.files[id].contains("Too busy") {
      expect after.fates[id] == fate
    }
  }
}

test "an alias that's newly disallowed is still an alias" {
  var rescue = Rescue()
  before = rescue.run(60, request => forum(request, 1000))
  expect before.fates.any(fate => fate is :aliased(_, why) and why.starts_with("differs"))
  rescue.terms.robots = disallowing(:everything)
  after = rescue.run(1000, request => forum(request, 1000))
  for id, fate in before.fates {
    if fate is :aliased(_, _) { expect after.fates[id] == fate }
  }
}

test "what was disallowed is saved once it's permitted, whenever it was discovered" (
  length: Count,
  more: Count,
  barred: Barred,
  is_barred_at_first: Bool,
  is_ignored: Bool,
) {
  set_time_limit(120s)
  var rescue = Rescue()
  if not is_barred_at_first { _ = rescue.run(length, request => forum(request, 1000)) }
  rescue.terms.robots = disallowing(barred)
  _ = rescue.run(length + more, request => forum(request, 1000))
  if is_ignored {
    rescue.terms.ignore_disallow = true
  } else {
    rescue.terms.robots = robots.absent()
  }

  run = rescue.run(1000, request => forum(request, 1000))
  expect run.is_finished and not run.fates.has(:skipped("disallowed by robots.txt"))
  for topic in 0..30 {
    expect run.files.any((_, file) => file.contains(prose(topic)))
  }
}

// The topics that `answer` gives none for are in good order.
fn topics(request: Request, count: Int, answer: fn(Int) -> Answer?) -> Answer {
  if request.path == "/" { return html(prose(-1), numbered(count, i => "/t?id={i}")) }
  answer(request.number("id")) else html(prose(request.number("id")))
}

fn error_if(is_broken: Bool) -> Answer? {
  if is_broken { :trouble("HTTP 500") } else { none }
}

test "each address that failed gets three new attempts, even in an abandoned pattern" {
  var rescue = Rescue()
  first = rescue.run(1000, request => topics(request, 12, id => error_if(id > 0)))
  expect first.crawl.lineup.usual.is_abandoned("/t?id=*")
  second = rescue.run(1000, request => topics(request, 12, id => error_if(id > 0)))
  for id in 1..12 {
    expect second.requested.count(target => target == "/t?id={id}") == 6
    expect second.fate("/t?id={id}") == :failed("HTTP 500, on the last of 3 attempts")
  }

  expect rescue.run(1000, request => topics(request, 12, _ => none)).saved_under("/t") == 12
}

test "failing again doesn't count against a pattern" {
  var rescue = Rescue()
  first = rescue.run(1000, request => topics(request, 30, id => error_if(id % 5 == 1)))
  second = rescue.run(1000, request => topics(request, 30, id => error_if(id % 5 == 1)))
  expect second.crawl.lineup.usual.lines["/t?id=*"].yields
    == first.crawl.lineup.usual.lines["/t?id=*"].yields
}

test "an address that's gone or refused gets no second chance" {
  var rescue = Rescue()
  answer: Answer = each(:gone("HTTP 404"), :refused("HTTP 403"), :unreadable("too large"))
  first = rescue.run(1000, request => topics(request, 5, id => if id == 2 { answer } else { none }))
  expect rescue.run(1000, request => topics(request, 5, _ => none)).requested == first.requested
}

test "an abandoned pattern is taken up again only with more patience than its dry run" {
  var rescue = Rescue()
  first = rescue.run(1000, request => forum(request, 1000))
  dry_run = first.crawl.lineup.usual.lines["/cal?id=*"].dry_run
  rescue.terms.patience = each(1, 10, dry_run)
  expect rescue.run(1000, request => forum(request, 1000)).requests_to("/cal")
    == first.requests_to("/cal")

  // Five last looks follow the four more months.
  rescue.terms.patience = dry_run + 4
  calendar = rescue.run(1000, request => forum(request, 1000)).crawl.lineup.usual.lines["/cal?id=*"]
  expect calendar.dry_run == dry_run + 9
}

test "whichever saved pages are lost, they come back, and each alias still leads to its page" (
  length: Count,
  first: Count,
  step: Count,
  more: Count,
) {
  set_time_limit(120s)
  var rescue = Rescue()
  before = rescue.run(2 * length, request => forum(request, 1000))
  saved = before.files.keys().filter(id => before.fates[id] is :saved(_))
  lost = saved.filter(id => (id + first) % (1 + step % 5) == 0)
  rescue.lose(lost)
  stopped = rescue.run(rescue.requested.size + more - 1, request => forum(request, 1000))
  for id, fate in stopped.fates {
    if fate is :saved(_) { expect stopped.files.has(id) }
  }

  run = rescue.run(1000, request => forum(request, 1000))
  expect run.is_finished and lost.all(id => run.files.has(id))
  for id, fate in run.fates {
    request = run.request_of(id)
    is_variant = fate is :skipped(why) and why.contains("such variants")
    if request.text("v").is_empty() or is_variant { continue }

    // As in an unbroken run, `v` stays ignored if no sample lands on a view with its own posts.
    is_guess = fate is :aliased(_, why) and why.ends_with(" v from")
    if is_guess and request.number("id") >= 20 { continue }
    page = if fate is :aliased(to, _) { to } else { id }
    expect run.files[page].contains(topic_text(request))
  }
}

fn with_copies(request: Request) -> Answer { topics(request, 8, id => html(prose(id % 6))) }

test "a lost page comes back as itself, and not as a copy of its copies" {
  var rescue = Rescue()
  before = rescue.run(1000, with_copies)
  expect before.fate("/t?id=7") == :aliased(2, "has the same text as")
  rescue.lose([2])
  after = rescue.run(1000, with_copies)
  expect after.fates == before.fates
  expect after.requested[before.requested.size..][..2] == ["/t?id=1", "/t?id=7"]
}

test "if a lost page has gone from the site, its copy takes its place" {
  var rescue = Rescue()
  _ = rescue.run(1000, with_copies)
  rescue.lose([2])
  after = rescue.run(1000, request => if request.number("id") == 1 {
    :gone("HTTP 404")
  } else {
    with_copies(request)
  })

  expect after.fate("/t?id=1") == :failed("HTTP 404") and after.fate("/t?id=7") is some(:saved(_))
}

test "terms that were recorded before there was --exclude are read with no exclusions" {
  payload = codec.from_hex("c156d283e3880c8b64f5181e842f27cd52a39809bf606000e001") else panic("hex")
  terms = Terms { robots: robots.absent(), ignore_disallow: true, patience: 30, exclusions: [] }
  expect journal.decode(payload) is some(:terms(decoded)) and decoded == terms
}

// Between them, they name pages that are used as controls, checks, retries and redirects' targets.
table Unwanted | text: Str {
  topics       | "/t"
  some_topics  | "id=1"
  first_views  | "v=a"
  other_views  | "v=b"
  some_codes   | "sid=s1"
  calendar     | "/cal"
  flaky        | "/flaky"
}

data Stage { length: Count, unwanted: [Unwanted; 2], count: Int where 0 <= it <= 2 }

fn Stage.texts(self) -> List<Text> { @unwanted[..@count].map(it => copy it.text) }

test "whatever each run excludes, it isn't requested, and is listed as excluded or as it was" (
  spell: Count,
  stages: [Stage; 3],
) {
  set_time_limit(120s)
  var rescue = Rescue(), before = List<Fate>()
  for stage in stages {
    (texts, spent) = (stage.texts(), rescue.requested.size)
    rescue.terms.exclusions = texts

    // With no request yet, only the texts can have changed anything.
    begun = rescue.run(spent, request => forum(request, spell))
    for id, fate in before {
      if fate is :saved(_) | :aliased(_, _) { expect begun.fates[id] == fate }
    }

    run = rescue.run(spent + stage.length, request => forum(request, spell))
    expect run.requested[spent..].all(target => not texts.any(text => target.contains(text)))
    for id, fate in run.fates {
      target = run.crawl.address_of(id).trim_prefix("http://forum.example")
      if texts.first_where(text => target.contains(text)) is some(text) {
        was_waiting = before.get(id) is none or before[id] == :skipped("budget")
        if was_waiting { expect fate == :skipped("excluded by --exclude {text}") }
      } else {
        expect not (fate is :skipped(why) and why.starts_with("excluded"))
      }
    }

    before = run.fates
  }
}

test "an alias that's newly excluded is still an alias, and a saved page stays saved" {
  var rescue = Rescue()
  before = rescue.run(60, request => forum(request, 1000))
  expect before.fates.any(fate => fate is :aliased(_, why) and why.starts_with("differs"))
  for text in ["/t", "id="] {
    rescue.terms.exclusions = [text]
    after = rescue.run(1000, request => forum(request, 1000))
    for id, fate in before.fates {
      if fate is :saved(_) | :aliased(_, _) { expect after.fates[id] == fate }
    }
  }
}

test "what was excluded is saved once the text is dropped, whenever it was discovered" (
  stages: [Stage; 2],
) {
  set_time_limit(120s)
  var rescue = Rescue()
  for stage in stages {
    rescue.terms.exclusions = stage.texts()
    _ = rescue.run(rescue.requested.size + 2 * stage.length, request => forum(request, 1000))
  }

  rescue.terms.exclusions = []
  run = rescue.run(1000, request => forum(request, 1000))
  expect run.is_finished and run.fate("/cal?id=0") is some(:saved(_))
  for topic in 0..30 {
    expect run.files.any((_, file) => file.contains(prose(topic)))
  }
}

test "an excluded address that failed, or whose file is lost, waits until the text is dropped" {
  var rescue = Rescue()
  first = rescue.run(1000, request => topics(request, 5, id => error_if(id == 3)))
  rescue.lose([2])
  rescue.terms.exclusions = ["/t"]
  second = rescue.run(1000, request => topics(request, 5, _ => none))
  expect second.requested == first.requested and second.fate("/t?id=3") is some(:failed(_))
  expect second.fate("/t?id=1") == :skipped("excluded by --exclude /t")
  rescue.terms.exclusions = []
  expect rescue.run(1000, request => topics(request, 5, _ => none)).saved_under("/t") == 5
}
