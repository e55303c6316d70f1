// Crawls made-up forums with some of their addresses excluded, in one run or from run to run.
import /src/ledger { Fate }
import /src/robots
import /src/visitor { Answer }
import ./forums { Count, error_if, mixed_forum, topic_list }
import ./sites { Request, Rescue, html, numbered, prose }

// Twenty topics, which link to five profiles. Topic 7 redirects to the login page.
fn forum(request: Request) -> Answer {
  id = request.number("id")
  match request.path {
    "/" => html(prose(-1), numbered(20, i => "/t?id={i}") + ["http://other.example/member"])
    "/t" if id == 7 => :redirect("/login")
    "/t" => html(prose(id), ["/member?id={id % 5}"])
    "/member" => html(prose(100 + id))
    else => html(prose(-2))
  }
}

fn rescue_excluding(texts: [Text]) -> Rescue {
  var rescue = Rescue()
  rescue.terms.exclusions = texts
  rescue
}

test "an excluded address isn't requested, and is skipped with the first text that it contains" {
  var rescue = rescue_excluding(["r?id=3", "/member"])
  run = rescue.run(1000, forum)
  expect run.is_finished and run.requests_to("/member") == 0 and run.saved_under("/t") == 19
  expect run.fate("/member?id=3") == :skipped("excluded by --exclude r?id=3")
  expect run.fate("/member?id=4") == :skipped("excluded by --exclude /member")
}

test "one that's on another site or is disallowed keeps that reason" {
  var rescue = rescue_excluding(["/member"])
  rescue.terms.robots = robots.parse("User-agent: *\nDisallow: /member?id=2")
  run = rescue.run(1000, forum)
  expect run.fate("/member?id=2") == :skipped("disallowed by robots.txt")
  expect run.fates.has(:skipped("on another site"))
}

test "a redirect to an excluded address is skipped too" {
  var rescue = rescue_excluding(["/login"])
  run = rescue.run(1000, forum)
  expect run.requests_to("/login") == 0
  expect run.fate("/t?id=7") == :skipped(
    "redirects to http://forum.example/login, which was skipped: excluded by --exclude /login"
  )
}

test "the reason follows each run's texts and robots.txt" {
  var rescue = rescue_excluding(["/member"])
  _ = rescue.run(1000, forum)
  rescue.terms.exclusions = ["r?id=2", "/member"]
  expect rescue.run(1000, forum).fate("/member?id=2") == :skipped("excluded by --exclude r?id=2")
  rescue.terms.robots = robots.parse("User-agent: *\nDisallow: /member")
  expect rescue.run(1000, forum).fate("/member?id=2") == :skipped("disallowed by robots.txt")
  rescue.terms.ignore_disallow = true
  run = rescue.run(1000, forum)
  expect run.fate("/member?id=2") == :skipped("excluded by --exclude r?id=2")
  expect run.requests_to("/member") == 0
}

// Between them, they name pages that are used as controls, checks, retries and redirects' targets.
table Unwanted | text: Str {
  topics       | "/t"
  some_topics  | "id=1"
  first_views  | "v=a"
  other_views  | "v=b"
  some_codes   | "sid=s1"
  calendar     | "/cal"
  flaky        | "/flaky"
}

data Stage { length: Count, unwanted: [Unwanted; 2], count: Int where 0 <= it <= 2 }

fn Stage.texts(self) -> List<Text> { @unwanted[..@count].map(it => copy it.text) }

test "whatever each run excludes, it isn't requested, and is listed as excluded or as it was" (
  spell: Count,
  stages: [Stage; 3],
) {
  set_time_limit(120s)
  var rescue = Rescue(), before = List<Fate>()
  for stage in stages {
    (texts, spent) = (stage.texts(), rescue.requested.size)
    rescue.terms.exclusions = texts

    // With no request yet, only the texts can have changed anything.
    begun = rescue.run(spent, request => mixed_forum(request, spell))
    for id, fate in before {
      if fate is :saved(_) | :aliased(_, _) { expect begun.fates[id] == fate }
    }

    run = rescue.run(spent + stage.length, request => mixed_forum(request, spell))
    expect run.requested[spent..].all(target => not texts.any(text => target.contains(text)))
    for id, fate in run.fates {
      target = run.crawl.address_of(id).trim_prefix("http://forum.example")
      if texts.first_where(text => target.contains(text)) is some(text) {
        was_waiting = before.get(id) is none or before[id] == :skipped("budget")
        if was_waiting { expect fate == :skipped("excluded by --exclude {text}") }
      } else {
        expect not (fate is :skipped(why) and why.starts_with("excluded"))
      }
    }

    before = run.fates
  }
}

test "an alias that's newly excluded is still an alias, and a saved page stays saved" {
  var rescue = Rescue()
  before = rescue.run(60, request => mixed_forum(request, 1000))
  expect before.fates.any(fate => fate is :aliased(_, why) and why.starts_with("differs"))
  for text in ["/t", "id="] {
    rescue.terms.exclusions = [text]
    after = rescue.run(1000, request => mixed_forum(request, 1000))
    for id, fate in before.fates {
      if fate is :saved(_) | :aliased(_, _) { expect after.fates[id] == fate }
    }
  }
}

test "what was excluded is saved once the text is dropped, whenever it was discovered" (
  stages: [Stage; 2],
) {
  set_time_limit(120s)
  var rescue = Rescue()
  for stage in stages {
    rescue.terms.exclusions = stage.texts()
    _ = rescue.run(rescue.requested.size + 2 * stage.length, request => mixed_forum(request, 1000))
  }

  rescue.terms.exclusions = []
  run = rescue.run(1000, request => mixed_forum(request, 1000))
  expect run.is_finished and run.fate("/cal?id=0") is some(:saved(_))
  for topic in 0..30 {
    expect run.files.any((_, file) => file.contains(prose(topic)))
  }
}

test "an excluded address that failed, or whose file is lost, waits until the text is dropped" {
  var rescue = Rescue()
  first = rescue.run(1000, request => topic_list(request, 5, id => error_if(id == 3)))
  rescue.lose([2])
  rescue.terms.exclusions = ["/t"]
  second = rescue.run(1000, request => topic_list(request, 5, _ => none))
  expect second.requested == first.requested and second.fate("/t?id=3") is some(:failed(_))
  expect second.fate("/t?id=1") == :skipped("excluded by --exclude /t")
  rescue.terms.exclusions = []
  expect rescue.run(1000, request => topic_list(request, 5, _ => none)).saved_under("/t") == 5
}
