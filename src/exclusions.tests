// Crawls made-up forums with some of their addresses excluded.
import ./robots
import ./sites { Request, Rescue, Run, html, numbered, prose, rolling_box }
import ./visitor { Answer }

// Twenty topics, which link to five profiles. Topic 7 redirects to the login page.
fn forum(request: Request) -> Answer {
  id = request.number("id")
  match request.path {
    "/" => html(prose(-1), numbered(20, i => "/t?id={i}") + ["http://other.example/member"])
    "/t" if id == 7 => :redirect("/login")
    "/t" => html(prose(id), ["/member?id={id % 5}"])
    "/member" => html(prose(100 + id))
    else => html(prose(-2))
  }
}

fn rescue_excluding(texts: [Text]) -> Rescue {
  var rescue = Rescue()
  rescue.terms.exclusions = texts
  rescue
}

test "an excluded address isn't requested, and is skipped with the first text that it contains" {
  var rescue = rescue_excluding(["r?id=3", "/member"])
  run = rescue.run(1000, forum)
  expect run.is_finished and run.requests_to("/member") == 0 and run.saved_under("/t") == 19
  expect run.fate("/member?id=3") == :skipped("excluded by --exclude r?id=3")
  expect run.fate("/member?id=4") == :skipped("excluded by --exclude /member")
}

test "one that's on another site or is disallowed keeps that reason" {
  var rescue = rescue_excluding(["/member"])
  rescue.terms.robots = robots.parse("User-agent: *\nDisallow: /member?id=2")
  run = rescue.run(1000, forum)
  expect run.fate("/member?id=2") == :skipped("disallowed by robots.txt")
  expect run.fates.has(:skipped("on another site"))
}

test "a redirect to an excluded address is skipped too" {
  var rescue = rescue_excluding(["/login"])
  run = rescue.run(1000, forum)
  expect run.requests_to("/login") == 0
  expect run.fate("/t?id=7") == :skipped(
    "redirects to http://forum.example/login, which was skipped: excluded by --exclude /login"
  )
}

test "the reason follows each run's texts and robots.txt" {
  var rescue = rescue_excluding(["/member"])
  _ = rescue.run(1000, forum)
  rescue.terms.exclusions = ["r?id=2", "/member"]
  expect rescue.run(1000, forum).fate("/member?id=2") == :skipped("excluded by --exclude r?id=2")
  rescue.terms.robots = robots.parse("User-agent: *\nDisallow: /member")
  expect rescue.run(1000, forum).fate("/member?id=2") == :skipped("disallowed by robots.txt")
  rescue.terms.ignore_disallow = true
  run = rescue.run(1000, forum)
  expect run.fate("/member?id=2") == :skipped("excluded by --exclude r?id=2")
  expect run.requests_to("/member") == 0
}

// Runs once with the text, and then without it.
fn change_of_mind(text: Str, site: fn(Request) -> Answer) -> Run {
  var rescue = rescue_excluding([text])
  expect rescue.run(1000, site).is_finished
  rescue.terms.exclusions = []
  rescue.run(1000, site)
}

test "what was left out is saved although its pattern has since been abandoned" {
  run = change_of_mind("id=1", request => {
    id = request.number("id")
    if request.path == "/" { return html(prose(-1), numbered(100, i => "/t?id={i}")) }
    if id < 20 { html(prose(id)) } else { :gone("HTTP 404") }
  })

  expect run.is_finished and run.saved_under("/t") == 20
}

test "an endless calendar that's no longer excluded is still abandoned" {
  run = change_of_mind("/day", request => {
    day = request.number("d")
    if request.path == "/" { return html(prose(-1), numbered(200, i => "/day?d={i}")) }
    html("No events on March {day}", ["/day?d={day + 200}"])
  })

  expect run.is_finished and run.requests_to("/day") < 25
}

// Each of 100 topics is linked with v=a, and then each with v=b. `other` gives the second views
// that aren't copies.
fn with_views(request: Request, extra: Str, other: fn(Int) -> Answer?) -> Answer {
  id = request.number("id")
  if request.path == "/" {
    return html(extra, numbered(200, i => "/t?v={["a", "b"][i / 100]}&id={i % 100}"))
  }

  if request.path == "/post" { return html(prose(1000 + id)) }
  if request.text("v") == "b" and other(id) is some(answer) { return answer }
  html("{prose(id)}<p>{extra}")
}

test "what was left out is tried although the others proved to be aliases or variants" {
  has_box = each(false, true)
  run = change_of_mind("v=b&id=5", request => {
    extra: Text = if has_box { rolling_box(request) } else { "" }
    with_views(request, extra, id => {
      if 50 <= id < 60 { html("{prose(1000 + id)}<p>{extra}") } else { none }
    })
  })

  for id in 50..60 { expect run.fate("/t?v=b&id={id}") is some(:saved(_)) }
}

test "a redirect to an excluded page is a counterexample once that page has been fetched" {
  run = change_of_mind("/post", request => {
    with_views(request, "", id => if id >= 50 { :redirect("/post?id={id}") } else { none })
  })

  expect run.saved_under("/post") == 50
}

test "a board that's let in later has its topics saved, although their pattern was abandoned" {
  run = change_of_mind("b=1", request => {
    (board, id) = (request.number("b"), request.number("id"))
    match request.path {
      "/" => html(prose(-1), numbered(3, i => "/board?b={i}"))
      "/board" => html(prose(-2 - board), numbered(20, i => "/t?id={board * 20 + i}"))
      else => if id < 40 { html(prose(id)) } else { :gone("HTTP 404") }
    }
  })

  expect run.saved_under("/t") == 40
}
