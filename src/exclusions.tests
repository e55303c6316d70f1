// Crawls made-up forums with some of their addresses excluded.
import ./robots
import ./sites { Request, Rescue, html, numbered, prose }
import ./visitor { Answer }

// Twenty topics, which link to five profiles. Topic 7 redirects to the login page.
fn forum(request: Request) -> Answer {
  id = request.number("id")
  match request.path {
    "/" => html(prose(-1), numbered(20, i => "/t?id={i}") + ["http://other.example/member"])
    "/t" if id == 7 => :redirect("/login")
    "/t" => html(prose(id), ["/member?id={id % 5}"])
    "/member" => html(prose(100 + id))
    else => html(prose(-2))
  }
}

fn rescue_excluding(texts: [Text]) -> Rescue {
  var rescue = Rescue()
  rescue.terms.exclusions = texts
  rescue
}

test "an excluded address isn't requested, and is skipped with the first text that it contains" {
  var rescue = rescue_excluding(["r?id=3", "/member"])
  run = rescue.run(1000, forum)
  expect run.is_finished and run.requests_to("/member") == 0 and run.saved_under("/t") == 19
  expect run.fate("/member?id=3") == :skipped("excluded by --exclude r?id=3")
  expect run.fate("/member?id=4") == :skipped("excluded by --exclude /member")
}

test "one that's on another site or is disallowed keeps that reason" {
  var rescue = rescue_excluding(["/member"])
  rescue.terms.robots = robots.parse("User-agent: *\nDisallow: /member?id=2")
  run = rescue.run(1000, forum)
  expect run.fate("/member?id=2") == :skipped("disallowed by robots.txt")
  expect run.fates.has(:skipped("on another site"))
}

test "a redirect to an excluded address is skipped too" {
  var rescue = rescue_excluding(["/login"])
  run = rescue.run(1000, forum)
  expect run.requests_to("/login") == 0
  expect run.fate("/t?id=7") == :skipped(
    "redirects to http://forum.example/login, which was skipped: excluded by --exclude /login"
  )
}

test "the reason follows each run's texts and robots.txt" {
  var rescue = rescue_excluding(["/member"])
  _ = rescue.run(1000, forum)
  rescue.terms.exclusions = ["r?id=2", "/member"]
  expect rescue.run(1000, forum).fate("/member?id=2") == :skipped("excluded by --exclude r?id=2")
  rescue.terms.robots = robots.parse("User-agent: *\nDisallow: /member")
  expect rescue.run(1000, forum).fate("/member?id=2") == :skipped("disallowed by robots.txt")
  rescue.terms.ignore_disallow = true
  run = rescue.run(1000, forum)
  expect run.fate("/member?id=2") == :skipped("excluded by --exclude r?id=2")
  expect run.requests_to("/member") == 0
}
