// Crawls forums with session codes and sort buttons, to see that those parts come to be ignored.
import /src/visitor { Answer, Document }
import ./sites { Request, Run, crawl_site, html, numbered, prose }

// Five boards of ten topics. Each page has a new session code in all of its links.
fn forum_with_sessions(request: Request) -> Answer {
  id = request.number("id")
  sid = "sid=s{request.serial}"
  menu: List<Text> = ["/?{sid}", "/dead?{sid}"] + numbered(5, i => "/board?id={i}&{sid}")
  match request.path {
    "/" => html(prose(-1), menu)
    "/board" => {
      var titles = numbered(10, i => prose(1000 + id * 10 + i))
      if request.text("sort") == "old" { titles.reverse() }
      sorts: List<Text> = ["/board?id={id}&sort=old&{sid}", "/board?id={id}&sort=new&{sid}"]
      html(titles.join("<p>"), menu + sorts + numbered(10, i => "/t?id={id * 10 + i}&{sid}"))
    }
    "/t" => html(prose(id), menu + ["/t?id={id}&{sid}", "/t?id={id / 2}&{sid}"])
    else => :gone("HTTP 404")
  }
}

fn page_named_by(request: Request) -> (Text, Text) { (request.path, request.text("id")) }

test "session codes and sort buttons are learned, and each page is saved once" {
  run = crawl_site(1000, forum_with_sessions)
  expect run.is_finished and run.saved_under("/") == 56 and run.requested.size < 150
  expect run.crawl.routes[each("/", "/board", "/t")].rules["sid"].is_ignored
  expect run.crawl.routes["/board"].rules["sort"].is_ignored
  expect not run.crawl.routes["/t"].rules["id"].is_ignored
}

test "whenever the budget runs out, each alias leads to the page that it would have shown" {
  run = crawl_site(each(5, 20, 40, 80, 1000), forum_with_sessions)
  run.expect_true_aliases(page_named_by)
}

test "a session code in the path is learned" {
  run = crawl_site(1000, request => {
    topic = request.path.cut_last('/').1?.to_int() else -1
    html(prose(topic), numbered(20, i => "/s/{request.serial}a/t/{i}"))
  })

  expect run.is_finished and run.saved_under("/s") == 20
  expect run.crawl.routes["/s/#/t/#"].rules["path segment 2"].is_ignored
}

// The forum with session codes, with one more paragraph on each page.
fn forum_showing(request: Request, paragraph: Str) -> Answer {
  :document(document) = forum_with_sessions(request) else return :gone("HTTP 404")
  :document(Document { ..document, body: concat([document.body, "<p>{paragraph}"]) })
}

fn count_saved_topics(run: Run) -> Int {
  run.saved_pages(page_named_by).count(page => page.0 == "/t")
}

test "a clock on every page doesn't hide the copies" {
  requests_per_tick = each(1, 7, 30)
  run = crawl_site(1000, request => {
    forum_showing(request, "It is now 10:{request.serial / requests_per_tick}")
  })

  expect run.is_finished and run.requested.size < 170
  expect count_saved_topics(run) == 50
  expect run.crawl.routes[each("/board", "/t")].rules["sid"].is_ignored
}

test "a post during the run isn't blamed on the session code" {
  posted_at = each(15, 30, 45, 60)
  run = crawl_site(1000, request => {
    is_posted = request.path == "/t" and request.number("id") < 3 and request.serial > posted_at
    forum_showing(request, if is_posted { "Goodbye, all" } else { "" })
  })

  expect run.is_finished and run.requested.size < 170
  expect count_saved_topics(run) == 50
  expect run.crawl.routes["/t"].rules["sid"].is_ignored
}
