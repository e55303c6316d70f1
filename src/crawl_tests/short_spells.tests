// Crawls a forum that shows a notice for so few requests that it may pass for the pages.
import /src/visitor { Answer }
import ./sites { Request, crawl_site, html, numbered, prose }

const topics = 100

// For a while, every page is a notice, or redirects to one.
data Maintenance { start: Start, length: NoticeLength, posts: Posts, is_redirected: Bool }

type Start = Int where 1 <= it <= 40
type NoticeLength = Int where 1 <= it <= 9  // spells.tests has longer ones.
type Posts = Int where 1 <= it <= 3

fn Maintenance.is_on(self, serial: Int) -> Bool { @start <= serial < @start + @length }

fn Maintenance.answer(self, request: Request) -> Answer {
  if request.path == "/notice" { return html("Back soon") }
  if @is_on(request.serial) {
    return if @is_redirected { :redirect("/notice") } else { html("Back soon") }
  }

  sid = "sid=s{request.serial}"
  if request.path == "/" {
    return html(prose(-1), numbered(topics, i => "/t?id={i}&{sid}"))
  }

  id = request.number("id")
  posts = numbered(@posts, post => prose(id * 3 + post)).join("<p>")
  html(posts, ["/?{sid}", "/t?id={id}&{sid}", "/t?id={(id + 1) % topics}&{sid}"])
}

fn topic_in(target: Str) -> Int? { (try target.cut_text("/t?id=").1).cut('&').0.to_int() }

// Every topic is saved, unless a request for it met the notice.
fn Maintenance.check(self) {
  run = crawl_site(1000, request => @answer(request))
  var accounted = Set<Int?>()
  for serial, target in run.requested {
    if @is_on(serial) { accounted.add(topic_in(target)) }
  }

  for id, fate in run.fates {
    if fate is :saved(_) { accounted.add(topic_in(run.crawl.address_of(id))) }
  }

  expect run.is_finished
  expect List.filled_by(topics, topic => topic).filter(topic => not accounted.has(topic)) == []
}

test "a notice in the place of the posts doesn't make them a changing line" {
  Maintenance { start: 10, length: 9, posts: 1, is_redirected: false }.check()
}

test "a notice, whenever it comes, costs only the pages that it stood in for" {
  set_time_limit(120s)
  Maintenance {
    start: each(1..=40),
    length: each(3, 6, 9),
    posts: each(1, 3),
    is_redirected: each(false, true),
  }.check()
}
