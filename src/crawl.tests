import ./sites { Request, Run, crawl_site, html, numbered, prose, rolling_box }

// Forty topics, and a calendar with no end. `events` lists the months that have one.
fn forum_with_calendar(request: Request, events: [Int] = []) -> Answer {
  month = request.number("m")
  match request.path {
    "/" => html(prose(-1), ["/cal?m=0"] + numbered(40, i => "/t?id={i}"))
    "/t" => html(prose(request.number("id")))
    "/cal" => {
      event: Text = if events.has(month) { prose(1000 + month) } else { "No events" }
      html(
        "Month {month}<p>{event}",
        ["/cal?m={month + 1}"] + numbered(28, d => "/day/{month}/{d}"),
      )
    }
    else => html("Nothing on {request.path} in March")
  }
}

test "an endless calendar is abandoned, and every topic is saved" {
  run = crawl_site(1000, request => forum_with_calendar(request))
  expect run.is_finished and run.saved_under("/t") == 40

  // Ten dry pages and five last looks follow the first of each. The first month is fetched twice,
  // to see whether its heading is a clock. So is one month and one day, to see that it's no notice.
  expect run.requests_to("/cal") == 18 and run.requests_to("/day") == 17
  expect run.fate("/cal?m=16") == :skipped("in the abandoned pattern /cal?m=*")
}

test "a tight budget goes to the topics" {
  expect crawl_site(55, request => forum_with_calendar(request)).saved_under("/t") == 40
}

test "a calendar is followed for as long as it has events" {
  run = crawl_site(1000, request => forum_with_calendar(request, events: [8, 16, 24]))
  expect run.is_finished and run.fate("/cal?m=24") is some(:saved(_))
}

test "dull pages that lead to new ones are followed" {
  run = crawl_site(1000, request => {
    at = request.number("n")
    if request.path == "/t" { return html(prose(at)) }
    html("Page {at}", if at < 50 { ["/t?n={at}", "/list?n={at + 1}"] } else { [] })
  })

  expect run.saved_under("/t") == 50
}

test "a list of pages that differ only in their numbers is saved whole" {
  run = crawl_site(1000, request => {
    if request.path == "/" { return html("Scores", numbered(50, i => "/game/{i}")) }
    html("Score of {request.path}")
  })

  expect run.saved_under("/game") == 50
}

test "a trap that makes up new patterns is abandoned too" {
  run = crawl_site(1000, _ => html("Not found", ["a/", "b/"]))
  expect run.is_finished and run.crawl.lineup.usual.is_abandoned(stray_line)
}

// Five boards of ten topics. Each page has a new session code in all of its links.
fn forum_with_sessions(request: Request) -> Answer {
  id = request.number("id")
  sid = "sid=s{request.serial}"
  menu: List<Text> = ["/?{sid}", "/dead?{sid}"] + numbered(5, i => "/board?id={i}&{sid}")
  match request.path {
    "/" => html(prose(-1), menu)
    "/board" => {
      var titles = numbered(10, i => prose(1000 + id * 10 + i))
      if request.text("sort") == "old" { titles.reverse() }
      sorts: List<Text> = ["/board?id={id}&sort=old&{sid}", "/board?id={id}&sort=new&{sid}"]
      html(titles.join("<p>"), menu + sorts + numbered(10, i => "/t?id={id * 10 + i}&{sid}"))
    }
    "/t" => html(prose(id), menu + ["/t?id={id}&{sid}", "/t?id={id / 2}&{sid}"])
    else => :gone("HTTP 404")
  }
}

test "session codes and sort buttons are learned, and each page is saved once" {
  run = crawl_site(1000, forum_with_sessions)
  expect run.is_finished and run.saved_under("/") == 56 and run.requested.size < 150
  expect run.crawl.routes[each("/", "/board", "/t")].rules["sid"].is_ignored
  expect run.crawl.routes["/board"].rules["sort"].is_ignored
  expect not run.crawl.routes["/t"].rules["id"].is_ignored
}

test "whenever the budget runs out, each alias leads to the page that it would have shown" {
  run = crawl_site(each(5, 20, 40, 80, 1000), forum_with_sessions)
  run.expect_true_aliases(page_named_by)
}

fn page_named_by(request: Request) -> (Text, Text) { (request.path, request.text("id")) }

test "a session code in the path is learned" {
  run = crawl_site(1000, request => {
    topic = request.path.cut_last('/').1?.to_int() else -1
    html(prose(topic), numbered(20, i => "/s/{request.serial}a/t/{i}"))
  })

  expect run.is_finished and run.saved_under("/s") == 20
  expect run.crawl.routes["/s/#/t/#"].rules["path segment 2"].is_ignored
}

// Each topic's second page is only linked from the last page of the site. For the first
// `short_topics`, it's the same as the first page.
fn forum_with_second_pages(request: Request, short_topics: Int) -> Answer {
  id = request.number("id")
  page = request.number("p")
  match request.path {
    "/" => html(prose(-1), numbered(60, i => "/t?id={i}"))
    "/t" if page == 0 =>
      html(prose(id), if id == 59 { numbered(60, i => "/t?id={i}&p=2") } else { [] })
    else => html(prose(if id < short_topics { id } else { 100 + id }))
  }
}

test "a spot check finds a counterexample, and the skipped addresses are fetched after all" {
  run = crawl_site(1000, request => forum_with_second_pages(request, 10))
  rule = run.crawl.routes["/t"].rules["p"]
  expect rule.withdrawals == 1 and not rule.is_ignored
  expect run.is_finished and run.saved_under("/t") == 60 + 50
}

test "a last look finds a counterexample that the spot checks missed" {
  run = crawl_site(1000, request => forum_with_second_pages(request, 50))
  expect run.is_finished and run.saved_under("/t") == 60 + 10
}

test "a last look gets past a long run of deleted topics" {
  run = crawl_site(1000, request => {
    id = request.number("id")
    if request.path == "/" { return html(prose(-1), numbered(100, i => "/t?id={i}")) }
    if id < 40 { :gone("HTTP 404") } else { html(prose(id)) }
  })

  expect run.saved_under("/t") == 60
}

// The forum with session codes, with one more paragraph on each page.
fn forum_showing(request: Request, paragraph: Str) -> Answer {
  :document(document) = forum_with_sessions(request) else return :gone("HTTP 404")
  :document(Document { ..document, body: concat([document.body, "<p>{paragraph}"]) })
}

test "a clock on every page doesn't hide the copies" {
  requests_per_tick = each(1, 7, 30)
  run = crawl_site(1000, request => {
    forum_showing(request, "It is now 10:{request.serial / requests_per_tick}")
  })

  expect run.is_finished and run.requested.size < 170
  expect count_saved_topics(run) == 50
  expect run.crawl.routes[each("/board", "/t")].rules["sid"].is_ignored
}

test "a post during the run isn't blamed on the session code" {
  posted_at = each(15, 30, 45, 60)
  run = crawl_site(1000, request => {
    is_posted = request.path == "/t" and request.number("id") < 3 and request.serial > posted_at
    forum_showing(request, if is_posted { "Goodbye, all" } else { "" })
  })

  expect run.is_finished and run.requested.size < 170
  expect count_saved_topics(run) == 50
  expect run.crawl.routes["/t"].rules["sid"].is_ignored
}

fn count_saved_topics(run: Run) -> Int {
  run.saved_pages(page_named_by).count(page => page.0 == "/t")
}

// A small site with no sense to it, whose addresses and texts collide as often as they can.
type Small = Int where 0 <= it <= 3
data Target { a: Small, b: Small, has_b: Bool }
type Reply = text(Small, links: List<Target>) | redirect(Target) | gone | trouble

fn Target.path(self) -> Text {
  if @has_b { "/p?a={@a}&b={@b}" } else { "/p?a={@a}" }
}

test "on any site, each link is recorded, and no address is left waiting" (replies: List<Reply>) {
  linked = List.filled_by(16, i => "/p?a={i / 4}&b={i % 4}")
  run = crawl_site(1000, request => {
    if request.serial == 0 { return html("Start", linked) }

    // If the start page never came back, the site would be taken to be down for good.
    if request.path == "/" and request.serial > replies.size { return html("Start") }
    match replies.get(request.serial - 1) else Reply.text(request.number("a"), []) {
      :text(seed, targets) => html(prose(seed), targets.map(target => target.path()))
      :redirect(target) => :redirect(target.path())
      :gone => :gone("HTTP 404")
      :trouble => :trouble("HTTP 500")
    }
  })

  expect run.is_finished
  expect linked.all(link => run.fate(link) is not none)
  for _, file in run.files {
    for anchor in file.utf8_lossy().split_text("<a href='").list()[1..] {
      expect run.fate(anchor.cut('\'').0) is not none
    }
  }

  expect not run.fates.has(:skipped("budget"))
}

test "pages that differ only in a common reply aren't copies" {
  run = crawl_site(1000, request => {
    id = request.number("id")
    if request.path == "/" {
      return html(prose(-1), numbered(40, i => "/t?id={i / 2}&v={i % 2}"))
    }

    reply: Str = if (id + request.number("v")) % 2 == 0 { "Thanks" } else { "Agreed" }
    html("{prose(id)}<p>{reply}")
  })

  expect run.saved_under("/t") == 40
}

test "a post that looks like the clock still counts" {
  topics = numbered(40, i => "/t?id={i / 2}&v={i % 2}")
  run = crawl_site(1000, request => {
    id = request.number("id")
    footer = "10:{request.serial}<p>Powered by bees"
    if request.path == "/" { return html("Welcome<p>{footer}", topics) }
    html("{prose(id)}<p>{id}:{request.number("v")}<p>{footer}")
  })

  expect run.saved_under("/t") == 40
}

// Each of 200 topics is linked with v=a, and then each with v=b, which adds `reply` if there is
// one.
fn forum_with_views(request: Request, reply: Text?) -> Answer {
  if request.path == "/" {
    return html(rolling_box(request), numbered(400, i => "/t?id={i % 200}&v={["a", "b"][i / 200]}"))
  }

  extra: Text = if request.text("v") == "b" { reply else "" } else { "" }
  html("{prose(request.number("id"))}<p>{extra}{rolling_box(request)}")
}

test "variants that were passed over are skipped with the reason, and are no aliases" {
  run = crawl_site(1000, request => forum_with_views(request, none))
  expect run.is_finished and run.requested.size < 250
  expect not run.crawl.routes["/t"].rules["v"].is_ignored
  expect run.fate("/t?id=150&v=b") == :skipped(
    "differs only in v from http://forum.example/t?id=150&v=a, "
      + "and such variants kept bringing nothing new"
  )
}

test "once a check finds a post in a variant, none of those that were passed over is given up" {
  // Far more variants than the patience allows lie between these, and a last look meets the last.
  replied = [50, 120, 199]
  run = crawl_site(1000, request => {
    id = request.number("id")
    forum_with_views(request, if replied.has(id) { prose(1000 + id) } else { none })
  })

  expect run.is_finished and replied.all(id => run.fate("/t?id={id}&v=b") is some(:saved(_)))
}

test "variants that have only a common reply get the spare requests" {
  run = crawl_site(1000, request => forum_with_views(request, "Thanks"))
  expect run.is_finished and run.saved_under("/t") == 400
}

test "a calendar whose empty months all look the same is abandoned, and they're no variants" {
  run = crawl_site(1000, request => {
    month = request.number("m")
    html("No events{rolling_box(request)}", ["/cal?m={month - 1}", "/cal?m={month + 1}"])
  })

  expect run.is_finished and run.crawl.lineup.usual.is_abandoned("/cal?m=*")
  expect run.crawl.lineup.spare.lines.is_empty()
}

test "aliases that a counterexample puts back aren't then given up as variants" {
  // A last look meets the last of these. No sample of an abandoned group would meet the others.
  replied = [71, 133, 199]
  run = crawl_site(1000, request => {
    if request.path == "/" {
      return html(prose(-1), numbered(400, i => "/t?id={i % 200}&v={["a", "b"][i / 200]}"))
    }

    id = request.number("id")
    html(prose(if request.text("v") == "b" and replied.has(id) { 1000 + id } else { id }))
  })

  expect run.crawl.routes["/t"].rules["v"].withdrawals == 1
  expect run.is_finished and replied.all(id => run.fate("/t?id={id}&v=b") is some(:saved(_)))
}

test "variants among which a post has been found go ahead of those that have brought nothing" {
  // The first check meets topic 3, before the others have been passed over.
  replied = [3, 33]
  scripts: [Str] = ["t", "a", "b", "c"]
  run = crawl_site(1000, request => {
    if request.path == "/" {
      links = numbered(
        320,
        i => "/{scripts[i / 80]}?id={i / 80 * 40 + i % 40}&v={["a", "b"][i / 40 % 2]}",
      )
      return html(rolling_box(request), links)
    }

    id = request.number("id")
    forum_with_views(request, if replied.has(id) { prose(1000 + id) } else { none })
  })

  found_at = run.requested.find("/t?id=33&v=b") else panic("it was given up")
  others = run.requested[..found_at].count(
    target => target.ends_with("v=b") and not target.starts_with("/t")
  )

  // Giving those three groups up takes more than 50 requests.
  expect others <= 30
}
