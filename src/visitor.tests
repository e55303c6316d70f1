import io
import system { FakeDisk }

with Fs, Disk, FileInfo, FileControl = FakeDisk.new()

const home = "http://forum.example/"

fn Visitor.visit(edit self, target: Str) -> Answer {
  io.make_folders("out")
  var record = journal.create("out", home)
  @get(target, edit record)
}

fn visitor_with(budget: Budget = 100, time_limit: Duration = forever) -> Visitor {
  limits = Limits { budget, pause: 1s, timeout: 10s, time_limit }
  Visitor(web.site("http://forum.example"), limits)
}

// How long the visitor waits before the request that follows these replies.
fn wait_after(replies: [web.SendResult], crawl_delay: Duration = 0s) -> Int {
  with Http = web.FakeHttp { replies: copy replies } {
    var visitor = visitor_with()
    for _ in replies { _ = visitor.visit(home) }
    visitor.obey_crawl_delay(crawl_delay)
    start = Clock.monotonic()
    _ = visitor.visit(home)
    (Clock.monotonic() - start).seconds()
  }
}

fn answer_for(reply: web.SendResult) -> Answer {
  with Http = web.FakeHttp { replies: [reply] } {
    var visitor = visitor_with()
    visitor.visit(home)
  }
}

test "the longest of the pauses is kept" {
  expect wait_after([]) == 0
  expect wait_after([web.reply(200)]) == 1
  expect wait_after([web.reply(200)], crawl_delay: 7s) == 7
  expect wait_after([web.reply(each(200, 302, 429, 503), "", [("retry-after", "90")])], 7s) == 90
  expect wait_after([web.reply(429, "", [("retry-after", "0")])], 7s) == 7
  expect wait_after([web.reply(429, "", [("retry-after", "5"), ("retry-after", "50")])]) == 50
  expect wait_after([web.reply(429, "", [("retry-after", "2 minutes")])]) == 120
  expect wait_after([web.reply(503, "", [("retry-after", "259200")])]) == 259_200
}

test "a date to come back at is read by the site's clock" {
  headers: [(Str, Str)] = [
    ("date", "Mon, 01 Jan 2001 10:00:00 GMT"),
    ("retry-after", "Mon, 01 Jan 2001 10:05:00 GMT"),
  ]
  expect wait_after([web.reply(503, "", headers)]) == 300
}

test "an overloaded site gets longer and longer pauses, until it recovers" {
  expect wait_after([web.reply(503), :timed_out, web.reply(429)]) == 8
  expect wait_after(List.filled(9, web.reply(503))) == 60
  expect wait_after([web.reply(503), web.reply(200)]) == 1
}

test "failed requests count against the budget" with Http = web.FakeHttp { replies: [:timed_out] } {
  var visitor = visitor_with(budget: 2)
  expect visitor.visit(home) is :trouble(_)
  expect visitor.visit(home) == :gone("HTTP 404")
  expect visitor.visit(home) fails Stop.budget
  expect Http.sent.size == 2
}

test "a pause that outlasts the time limit ends the run" {
  with Http = web.FakeHttp { replies: [web.reply(503, "", [("retry-after", "7200")])] } {
    var visitor = visitor_with(time_limit: 1h)
    _ = visitor.visit(home)
    expect visitor.visit(home) fails Stop.time_limit
  }
}

test "another site is never called" with Http = web.FakeHttp {} {
  var visitor = visitor_with()
  expect visitor.visit("http://other.example/") is :refused(_)
  expect Http.sent.is_empty()
}

test "each kind of response is told apart" {
  expect answer_for(web.reply(200, "hi", [("content-type", "Text/HTML; charset=utf-8")]))
    == :document(Document { media_type: "text/html", body: copy "hi".bytes, charset: "utf-8" })
  expect answer_for(web.reply(301, "", [("location", "/new")])) == :redirect("/new")
  expect answer_for(web.reply(301)) == :refused("HTTP 301 to nowhere")
  expect answer_for(web.reply(403)) == :refused("HTTP 403")
  expect answer_for(web.reply(500)) == :trouble("HTTP 500")
  expect answer_for(:too_large(200, :body)) == :unreadable("the response is too large")
}

fn wait_for(retry_after: Str) -> Int {
  date = "Mon, 01 Jan 2001 10:00:00 GMT"
  wait_after([web.reply(429, "", [("date", date), ("retry-after", retry_after)])])
}

test "a Retry-After that isn't in a standard form is still kept" {
  expect wait_for(each("90, 90", "1m30s", "Mon, 01 Jan 2001 10:01:30 +0000")) == 90
}

type Minutes = Int where 1 <= it <= 50
type Seconds = Int where 0 <= it <= 59

test "a wait is the same however it's written" (minutes: Minutes, seconds: Seconds) {
  total = minutes * 60 + seconds
  clock = "{minutes.zero_pad(2)}:{seconds.zero_pad(2)}"
  forms: [Text] = [
    "{total}",
    "{total}, {total}",
    "5, {total}",
    "5-{total} seconds",
    "{minutes}m{seconds}s",
    "{minutes} minutes, {seconds} seconds",
    "Mon, 01 Jan 2001 10:{clock} GMT",
    "Mon, 01 Jan 2001 10:{clock} UTC",
    "Mon, 01 Jan 2001 11:{clock} +0100",
    "2001-01-01T10:{clock}Z",
    "2001-01-01T05:{clock}-05:00",
  ]
  for form in forms { expect wait_for(form) == total }
}
