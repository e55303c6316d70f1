// Carries on rescues after stops, with second chances, more patience or lost files.
import /src/visitor { Answer }
import ./forums { Count, error_if, mixed_forum, steady_forum, topic_list, topic_text }
import ./sites { Request, Rescue, crawl_site, html, numbered, prose }

test "however often it stops, a rescue makes the same requests with the same results" (
  spell: Count,
  lengths: [Count; 3],
) {
  set_time_limit(120s)
  var rescue = Rescue()
  for length in lengths {
    _ = rescue.run(rescue.requested.size + length, request => steady_forum(request, spell))
  }

  unbroken = crawl_site(1000, request => steady_forum(request, spell))
  resumed = rescue.run(1000, request => steady_forum(request, spell))
  expect resumed.requested == unbroken.requested and resumed.fates == unbroken.fates
  expect resumed.files == unbroken.files
}

test "a page that was in doubt at a stop is saved with its bytes" {
  var rescue = Rescue()
  for budget in 1..20 {
    _ = rescue.run(budget, request => match request.path {
      "/" => html(prose(-1), numbered(5, i => "/game/{i}"))
      else => html("Score of {request.path}")
    })
  }

  expect rescue.requested.size > 6 and rescue.files.size == 6
  expect rescue.files.all((_, file) => not file.is_empty())
}

test "each address that failed gets three new attempts, even in an abandoned pattern" {
  var rescue = Rescue()
  first = rescue.run(1000, request => topic_list(request, 12, id => error_if(id > 0)))
  expect first.crawl.lineup.usual.is_abandoned("/t?id=*")
  second = rescue.run(1000, request => topic_list(request, 12, id => error_if(id > 0)))
  for id in 1..12 {
    expect second.requested.count(target => target == "/t?id={id}") == 6
    expect second.fate("/t?id={id}") == :failed("HTTP 500, on the last of 3 attempts")
  }

  expect rescue.run(1000, request => topic_list(request, 12, _ => none)).saved_under("/t") == 12
}

test "failing again doesn't count against a pattern" {
  var rescue = Rescue()
  first = rescue.run(1000, request => topic_list(request, 30, id => error_if(id % 5 == 1)))
  second = rescue.run(1000, request => topic_list(request, 30, id => error_if(id % 5 == 1)))
  expect second.crawl.lineup.usual.lines["/t?id=*"].yields
    == first.crawl.lineup.usual.lines["/t?id=*"].yields
}

test "an address that's gone or refused gets no second chance" {
  var rescue = Rescue()
  answer: Answer = each(:gone("HTTP 404"), :refused("HTTP 403"), :unreadable("too large"))
  first =
    rescue.run(1000, request => topic_list(request, 5, id => if id == 2 { answer } else { none }))
  expect rescue.run(1000, request => topic_list(request, 5, _ => none)).requested == first.requested
}

test "an abandoned pattern is taken up again only with more patience than its dry run" {
  var rescue = Rescue()
  first = rescue.run(1000, request => mixed_forum(request, 1000))
  dry_run = first.crawl.lineup.usual.lines["/cal?id=*"].dry_run
  rescue.terms.patience = each(1, 10, dry_run)
  expect rescue.run(1000, request => mixed_forum(request, 1000)).requests_to("/cal")
    == first.requests_to("/cal")

  // Five last looks follow the four more months.
  rescue.terms.patience = dry_run + 4
  calendar =
    rescue.run(1000, request => mixed_forum(request, 1000)).crawl.lineup.usual.lines["/cal?id=*"]
  expect calendar.dry_run == dry_run + 9
}

test "whichever saved pages are lost, they come back, and each alias still leads to its page" (
  length: Count,
  first: Count,
  step: Count,
  more: Count,
) {
  set_time_limit(120s)
  var rescue = Rescue()
  before = rescue.run(2 * length, request => mixed_forum(request, 1000))
  saved = before.files.keys().filter(id => before.fates[id] is :saved(_))
  lost = saved.filter(id => (id + first) % (1 + step % 5) == 0)
  rescue.lose(lost)
  stopped = rescue.run(rescue.requested.size + more - 1, request => mixed_forum(request, 1000))
  for id, fate in stopped.fates {
    if fate is :saved(_) { expect stopped.files.has(id) }
  }

  run = rescue.run(1000, request => mixed_forum(request, 1000))
  expect run.is_finished and lost.all(id => run.files.has(id))
  for id, fate in run.fates {
    request = run.request_of(id)
    is_variant = fate is :skipped(why) and why.contains("such variants")
    if request.text("v").is_empty() or is_variant { continue }

    // As in an unbroken run, `v` stays ignored if no sample lands on a view with its own posts.
    is_guess = fate is :aliased(_, why) and why.ends_with(" v from")
    if is_guess and request.number("id") >= 20 { continue }
    page = if fate is :aliased(to, _) { to } else { id }
    expect run.files[page].contains(topic_text(request))
  }
}

fn with_copies(request: Request) -> Answer { topic_list(request, 8, id => html(prose(id % 6))) }

test "a lost page comes back as itself, and not as a copy of its copies" {
  var rescue = Rescue()
  before = rescue.run(1000, with_copies)
  expect before.fate("/t?id=7") == :aliased(2, "has the same text as")
  rescue.lose([2])
  after = rescue.run(1000, with_copies)
  expect after.fates == before.fates
  expect after.requested[before.requested.size..][..2] == ["/t?id=1", "/t?id=7"]
}

test "if a lost page has gone from the site, its copy takes its place" {
  var rescue = Rescue()
  _ = rescue.run(1000, with_copies)
  rescue.lose([2])
  after = rescue.run(1000, request => if request.number("id") == 1 {
    :gone("HTTP 404")
  } else {
    with_copies(request)
  })

  expect after.fate("/t?id=1") == :failed("HTTP 404") and after.fate("/t?id=7") is some(:saved(_))
}
