// Crawls sites with calendars, traps and deleted topics, to see which patterns are abandoned.
import /src/crawl { stray_line }
import /src/visitor { Answer }
import ./sites { Request, crawl_site, html, numbered, prose, rolling_box }

// Forty topics, and a calendar with no end. `events` lists the months that have one.
fn forum_with_calendar(request: Request, events: [Int] = []) -> Answer {
  month = request.number("m")
  match request.path {
    "/" => html(prose(-1), ["/cal?m=0"] + numbered(40, i => "/t?id={i}"))
    "/t" => html(prose(request.number("id")))
    "/cal" => {
      event: Text = if events.has(month) { prose(1000 + month) } else { "No events" }
      html(
        "Month {month}<p>{event}",
        ["/cal?m={month + 1}"] + numbered(28, d => "/day/{month}/{d}"),
      )
    }
    else => html("Nothing on {request.path} in March")
  }
}

test "an endless calendar is abandoned, and every topic is saved" {
  run = crawl_site(1000, request => forum_with_calendar(request))
  expect run.is_finished and run.saved_under("/t") == 40

  // Ten dry pages and five last looks follow the first of each. The first month is fetched twice,
  // to see whether its heading is a clock. So is one month and one day, to see that it's no notice.
  expect run.requests_to("/cal") == 18 and run.requests_to("/day") == 17
  expect run.fate("/cal?m=16") == :skipped("in the abandoned pattern /cal?m=*")
}

test "a tight budget goes to the topics" {
  expect crawl_site(55, request => forum_with_calendar(request)).saved_under("/t") == 40
}

test "a calendar is followed for as long as it has events" {
  run = crawl_site(1000, request => forum_with_calendar(request, events: [8, 16, 24]))
  expect run.is_finished and run.fate("/cal?m=24") is some(:saved(_))
}

test "dull pages that lead to new ones are followed" {
  run = crawl_site(1000, request => {
    at = request.number("n")
    if request.path == "/t" { return html(prose(at)) }
    html("Page {at}", if at < 50 { ["/t?n={at}", "/list?n={at + 1}"] } else { [] })
  })

  expect run.saved_under("/t") == 50
}

test "a list of pages that differ only in their numbers is saved whole" {
  run = crawl_site(1000, request => {
    if request.path == "/" { return html("Scores", numbered(50, i => "/game/{i}")) }
    html("Score of {request.path}")
  })

  expect run.saved_under("/game") == 50
}

test "a trap that makes up new patterns is abandoned too" {
  run = crawl_site(1000, _ => html("Not found", ["a/", "b/"]))
  expect run.is_finished and run.crawl.lineup.usual.is_abandoned(stray_line)
}

test "a last look gets past a long run of deleted topics" {
  run = crawl_site(1000, request => {
    id = request.number("id")
    if request.path == "/" { return html(prose(-1), numbered(100, i => "/t?id={i}")) }
    if id < 40 { :gone("HTTP 404") } else { html(prose(id)) }
  })

  expect run.saved_under("/t") == 60
}

test "a calendar whose empty months all look the same is abandoned, and they're no variants" {
  run = crawl_site(1000, request => {
    month = request.number("m")
    html("No events{rolling_box(request)}", ["/cal?m={month - 1}", "/cal?m={month + 1}"])
  })

  expect run.is_finished and run.crawl.lineup.usual.is_abandoned("/cal?m=*")
  expect run.crawl.lineup.spare.lines.is_empty()
}
