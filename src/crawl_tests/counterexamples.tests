// Crawls forums on which a part looks harmless at first, until a page or a redirect shows
// otherwise.
import /src/visitor { Answer }
import ./sites { Request, crawl_site, html, numbered, prose }

// Each topic's second page is only linked from the last page of the site. For the first
// `short_topics`, it's the same as the first page.
fn forum_with_second_pages(request: Request, short_topics: Int) -> Answer {
  id = request.number("id")
  page = request.number("p")
  match request.path {
    "/" => html(prose(-1), numbered(60, i => "/t?id={i}"))
    "/t" if page == 0 =>
      html(prose(id), if id == 59 { numbered(60, i => "/t?id={i}&p=2") } else { [] })
    else => html(prose(if id < short_topics { id } else { 100 + id }))
  }
}

test "a spot check finds a counterexample, and the skipped addresses are fetched after all" {
  run = crawl_site(1000, request => forum_with_second_pages(request, 10))
  rule = run.crawl.routes["/t"].rules["p"]
  expect rule.withdrawals == 1 and not rule.is_ignored
  expect run.is_finished and run.saved_under("/t") == 60 + 50
}

test "a last look finds a counterexample that the spot checks missed" {
  run = crawl_site(1000, request => forum_with_second_pages(request, 50))
  expect run.is_finished and run.saved_under("/t") == 60 + 10
}

test "aliases that a counterexample puts back aren't then given up as variants" {
  // A last look meets the last of these. No sample of an abandoned group would meet the others.
  replied = [71, 133, 199]
  run = crawl_site(1000, request => {
    if request.path == "/" {
      return html(prose(-1), numbered(400, i => "/t?id={i % 200}&v={["a", "b"][i / 200]}"))
    }

    id = request.number("id")
    html(prose(if request.text("v") == "b" and replied.has(id) { 1000 + id } else { id }))
  })

  expect run.crawl.routes["/t"].rules["v"].withdrawals == 1
  expect run.is_finished and replied.all(id => run.fate("/t?id={id}&v=b") is some(:saved(_)))
}

const many_topics = 200

// Each topic has a "Last post" link. A short topic's shows its only page, and a long one's
// redirects to its second page.
data LastPosts { short_lead: ShortLead, long_gap: LongGap, hops: SomeHops, has_page_links: Bool }

type ShortLead = Int where 0 <= it <= 100

type LongGap = Int where 1 <= it <= 9

type SomeHops = Int where 1 <= it <= 3

fn LastPosts.is_long(self, topic: Int) -> Bool { topic >= @short_lead and topic % @long_gap == 0 }

fn LastPosts.answer(self, request: Request) -> Answer {
  id = request.number("id")
  stops = numbered(@hops - 1, hop => "/{"r".repeat(hop + 1)}?id={id}") + ["/t?id={id}&start=10"]
  match request.path {
    "/" => html(
      prose(-1),
      numbered(many_topics, i => "/t?id={i}")
        + numbered(many_topics, i => "/t?id={i}&p={5000 + i}"),
    )
    "/t" if request.number("start") > 0 => html(prose(1000 + id))
    "/t" if not @is_long(id) => html(prose(id))
    "/t" if request.number("p") > 0 => :redirect(stops[0])
    "/t" => html(prose(id), if @has_page_links { [stops[@hops - 1]] } else { [] })
    else => :redirect(stops[request.path.size - 1])
  }
}

// Every second page is saved, and none is taken for its topic's first.
fn LastPosts.check(self) {
  run = crawl_site(2000, request => @answer(request))
  expect run.is_finished
  for id in 0..many_topics {
    if not @is_long(id) { continue }
    expect run.fate("/t?id={id}&start=10") is some(:saved(_))
    if run.fate("/t?id={id}&p={5000 + id}") is some(:aliased(to, _)) {
      expect run.crawl.address_of(to).ends_with("start=10")
    }
  }
}

test "a check that redirects to another page is a counterexample" {
  LastPosts { short_lead: 30, long_gap: 1, hops: 1, has_page_links: false }.check()
}

test "wherever a check is redirected, no page is lost or taken for another" (forum: LastPosts) {
  set_time_limit(120s)
  forum.check()
}

const topics = 60

test "a check that redirects to the same page is no counterexample" (hops: SomeHops) {
  run = crawl_site(1000, request => {
    id = request.number("id")
    stops = numbered(hops - 1, hop => "/{"r".repeat(hop + 1)}") + ["/t"]
    sid = "sid=s{request.serial}"
    if request.path == "/" {
      return html(prose(-1), numbered(topics, i => "/t?id={i}&{sid}"))
    }

    if request.path != "/t" { return :redirect("{stops[request.path.size - 1]}?id={id}") }

    // After a while, the forum drops the session code from each address.
    if request.serial > 45 and request.text("sid") != "" { return :redirect("{stops[0]}?id={id}") }
    html(prose(id), ["/t?id={id}&{sid}"])
  })

  rule = run.crawl.routes["/t"].rules["sid"]
  expect run.is_finished and rule.is_ignored and rule.withdrawals == 0
  expect run.fates.any(fate => fate is :aliased(_, "redirects to"))
}

test "a redirect that came before a rule counts against it too" {
  run = crawl_site(1000, request => {
    id = request.number("id")
    if request.path == "/" {
      return html(prose(-1), numbered(2 * topics, i => "/t?id={i % topics}&v={i / topics + 2}"))
    }

    if request.query == "id=0&v=3" {
      :redirect("/later")
    } else {
      html(prose(if request.path == "/t" { id } else { -2 }))
    }
  })

  expect run.is_finished and not run.crawl.routes["/t"].rules["v"].is_ignored
}
