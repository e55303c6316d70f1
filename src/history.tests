import ./robots
import ./sites { Request, Rescue, crawl_site, html, numbered, prose }
import ./visitor { Answer }

// It has session codes, other views that stop being copies, a calendar, a dead link, a broken one
// and a redirect. Ten requests from `spell` on get a notice.
fn forum(request: Request, spell: Int) -> Answer {
  if spell <= request.serial < spell + 10 { return html("Too busy") }
  (id, sid) = (request.number("id"), "sid=s{request.serial}")
  match request.path {
    "/" => {
      others: List<Text> = ["/cal?id=0", "/dead", "/broken", "/old"]
      html(prose(-1), others + numbered(30, i => "/t?id={i}&v=a&{sid}"))
    }
    "/t" => {
      is_other = request.text("v") == "b" and id >= 20
      html(prose(if is_other { 100 + id } else { id }), [
        "/t?id={id}&v=a&{sid}",
        "/t?id={id}&v=b&{sid}",
      ])
    }
    "/cal" => html("March {2000 + id}<p>No events", ["/cal?id={id + 1}"])
    "/broken" => :trouble("HTTP 500")
    "/old" => :redirect("/t?id=3")
    else => :gone("HTTP 404")
  }
}

type Count = Int where 1 <= it <= 60

test "however often it stops, a rescue makes the same requests with the same results" (
  spell: Count,
  lengths: [Count; 3],
) {
  set_time_limit(120s)
  var rescue = Rescue()
  for length in lengths {
    _ = rescue.run(rescue.requested.size + length, request => forum(request, spell))
  }

  unbroken = crawl_site(1000, request => forum(request, spell))
  resumed = rescue.run(1000, request => forum(request, spell))
  expect resumed.requested == unbroken.requested and resumed.fates == unbroken.fates
  expect resumed.files == unbroken.files
}

test "a page that was in doubt at a stop is saved with its bytes" {
  var rescue = Rescue()
  for budget in 1..20 {
    _ = rescue.run(budget, request => match request.path {
      "/" => html(prose(-1), numbered(5, i => "/game/{i}"))
      else => html("Score of {request.path}")
    })
  }

  expect rescue.requested.size > 6 and rescue.files.size == 6
  expect rescue.files.all((_, file) => not file.is_empty())
}

test "a finding for another address than the crawl would request is refused" {
  var history = History { start: "http://forum.example/" }
  terms = Terms { robots: robots.absent(), ignore_disallow: false, patience: 30 }
  finding = Crawl(history.start, terms.robots, 30).read(0, html("Home"))
  expect history.add(:finding(0, finding)) fails Refusal.other_version
  history.add(:terms(terms))
  expect history.add(:finding(1, finding)) fails Refusal.other_version
}

fn disallowing(path: Str) -> robots.Robots { robots.parse("User-agent: *\nDisallow: {path}") }

type Barred = home | topics | other_views | everything

test "what's newly disallowed isn't requested for any reason, and stays saved if it was" (
  spell: Count,
  length: Count,
  barred: Barred,
) {
  set_time_limit(120s)
  var rescue = Rescue()
  before = rescue.run(length, request => forum(request, spell))
  rescue.terms.robots = disallowing(match barred {
    :home => "/$"
    :topics => "/t"
    :other_views => "/*v=b"
    :everything => "/"
  })

  after = rescue.run(1000, request => forum(request, spell))
  expect after.is_finished
  expect after.requested[length..].all(target => rescue.terms.robots.allows(target))
  for id, fate in before.fates {
    if fate is :saved(_) and not before.files[id].contains("Too busy") {
      expect after.fates[id] == fate
    }
  }
}

test "an alias that's newly disallowed is still an alias" {
  var rescue = Rescue()
  before = rescue.run(60, request => forum(request, 1000))
  expect before.fates.any(fate => fate is :aliased(_, why) and why.starts_with("differs"))
  rescue.terms.robots = disallowing("/")
  after = rescue.run(1000, request => forum(request, 1000))
  for id, fate in before.fates {
    if fate is :aliased(_, _) { expect after.fates[id] == fate }
  }
}
