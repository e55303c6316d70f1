// Crawls forums whose links lead to their pages by way of redirects.
import ./sites { Request, Rescue, Run, crawl_site, html, numbered, prose }
import ./visitor { Answer }

const topics = 60

test "topics are saved although their links redirect twice" {
  run = crawl_site(1000, request => match request.path {
    "/" => html(prose(-1), numbered(topics, i => "/old?id={i}"))
    "/old" => :redirect("/new?{request.query}")
    "/new" => :redirect("/t?{request.query}")
    else => html(prose(request.number("id")))
  })

  expect run.saved_under("/t") == topics
}

// A page that differs from the others only in its numbers is new too.
type Material = words | numbers
type Hops = Int where 0 <= it <= 5

// Each topic's link passes through `hops` redirects. The members' pages have only a little text.
fn moved_forum(request: Request, hops: Hops, material: Material) -> Answer {
  stops = numbered(hops, hop => "/{"r".repeat(hop + 1)}") + ["/t"]
  id = request.number("id")
  match request.path {
    "/" => html(
      prose(-1),
      numbered(topics, i => "{stops[0]}?id={i}") + numbered(topics, i => "/member?id={i}"),
    )
    "/member" => html(prose(1000 + id).first_bytes(20))
    "/t" if material is :numbers => html("Score: {id}")
    "/t" => html(numbered(5, post => prose(2000 + id * 5 + post)).join("<p>"))
    else => :redirect("{stops[request.path.size - 1]}?id={id}")
  }
}

test "redirects cost no page" (hops: Hops, material: Material) {
  run = crawl_site(1000, request => moved_forum(request, hops, material))
  expect run.is_finished and run.saved_under("/t") == topics
}

test "a tight budget goes to the topics, whatever redirects lead to them" (hops: Hops) {
  run = crawl_site((hops + 1) * (topics + 15), request => moved_forum(request, hops, :words))
  expect run.saved_under("/t") == topics
}

test "a calendar is abandoned, whatever redirects lead from month to month" (hops: Hops) {
  stops = numbered(hops, hop => "/{"r".repeat(hop + 1)}") + ["/cal"]
  run = crawl_site(1000, request => {
    month = request.number("m")
    if request.path is "/" | "/cal" { return html("Month {month}", ["{stops[0]}?m={month + 1}"]) }
    :redirect("{stops[request.path.size - 1]}?m={month}")
  })

  expect run.is_finished and run.requests_to("/cal") <= 20
}

const many_topics = 200

// Each topic has a "Last post" link. A short topic's shows its only page, and a long one's
// redirects to its second page.
data LastPosts { short_lead: ShortLead, long_gap: LongGap, hops: SomeHops, has_page_links: Bool }
type ShortLead = Int where 0 <= it <= 100
type LongGap = Int where 1 <= it <= 9
type SomeHops = Int where 1 <= it <= 3

fn LastPosts.is_long(self, topic: Int) -> Bool { topic >= @short_lead and topic % @long_gap == 0 }

fn LastPosts.answer(self, request: Request) -> Answer {
  id = request.number("id")
  stops = numbered(@hops - 1, hop => "/{"r".repeat(hop + 1)}?id={id}") + ["/t?id={id}&start=10"]
  match request.path {
    "/" => html(
      prose(-1),
      numbered(many_topics, i => "/t?id={i}")
        + numbered(many_topics, i => "/t?id={i}&p={5000 + i}"),
    )
    "/t" if request.number("start") > 0 => html(prose(1000 + id))
    "/t" if not @is_long(id) => html(prose(id))
    "/t" if request.number("p") > 0 => :redirect(stops[0])
    "/t" => html(prose(id), if @has_page_links { [stops[@hops - 1]] } else { [] })
    else => :redirect(stops[request.path.size - 1])
  }
}

// Every second page is saved, and none is taken for its topic's first.
fn LastPosts.check(self) {
  run = crawl_site(2000, request => @answer(request))
  expect run.is_finished
  for id in 0..many_topics {
    if not @is_long(id) { continue }
    expect run.fate("/t?id={id}&start=10") is some(:saved(_))
    if run.fate("/t?id={id}&p={5000 + id}") is some(:aliased(to, _)) {
      expect run.crawl.address_of(to).ends_with("start=10")
    }
  }
}

test "a check that redirects to another page is a counterexample" {
  LastPosts { short_lead: 30, long_gap: 1, hops: 1, has_page_links: false }.check()
}

test "wherever a check is redirected, no page is lost or taken for another" (forum: LastPosts) {
  set_time_limit(120s)
  forum.check()
}

test "a check that redirects to the same page is no counterexample" (hops: SomeHops) {
  run = crawl_site(1000, request => {
    id = request.number("id")
    stops = numbered(hops - 1, hop => "/{"r".repeat(hop + 1)}") + ["/t"]
    sid = "sid=s{request.serial}"
    if request.path == "/" {
      return html(prose(-1), numbered(topics, i => "/t?id={i}&{sid}"))
    }

    if request.path != "/t" { return :redirect("{stops[request.path.size - 1]}?id={id}") }

    // After a while, the forum drops the session code from each address.
    if request.serial > 45 and request.text("sid") != "" { return :redirect("{stops[0]}?id={id}") }
    html(prose(id), ["/t?id={id}&{sid}"])
  })

  rule = run.crawl.routes["/t"].rules["sid"]
  expect run.is_finished and rule.is_ignored and rule.withdrawals == 0
  expect run.fates.any(fate => fate is :aliased(_, "redirects to"))
}

test "a redirect that came before a rule counts against it too" {
  run = crawl_site(1000, request => {
    id = request.number("id")
    if request.path == "/" {
      return html(prose(-1), numbered(2 * topics, i => "/t?id={i % topics}&v={i / topics + 2}"))
    }

    if request.query == "id=0&v=3" {
      :redirect("/later")
    } else {
      html(prose(if request.path == "/t" { id } else { -2 }))
    }
  })

  expect run.is_finished and not run.crawl.routes["/t"].rules["v"].is_ignored
}

test "topics are saved although they've moved to addresses of the same pattern" {
  run = crawl_site(1000, request => {
    id = request.number("id")
    if request.path == "/" {
      return html(prose(-1), numbered(topics, i => "/t?f=3&id={i}"))
    }

    if request.number("f") == 99 { html(prose(id)) } else { :redirect("/t?f=99&id={id}") }
  })

  expect run.saved_under("/t") == topics
}

test "a start page that redirects to get a new session code isn't taken for a spell" {
  var rescue = Rescue()
  for (budget, sid) in [(20, "1a"), (1000, "2a")] {
    run = rescue.run(budget, request => {
      id = request.number("id")
      if request.text("sid") != sid { return :redirect("{request.path}?id={id}&sid={sid}") }
      if request.path == "/t" { return html(prose(id)) }
      html(prose(-1), numbered(topics, i => "/t?id={i}&sid={sid}"))
    })

    expect not run.crawl.is_cut_off()
    expect budget == 20 or run.saved_under("/t") == topics
  }
}
