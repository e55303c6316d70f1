// Crawls forums on which a script is broken, or which go down for a while.
import ./sites { Request, crawl_site, html, numbered, prose }
import ./visitor { Answer }

const topics = 100
const board_pages = 4
const per_board_page = 5

// The start page links to the members, to the topics, and to a board whose pages lead to one
// another and to some older topics.
fn forum(request: Request, members: Int = 0) -> Answer {
  id = request.number("id")
  match request.path {
    "/" => html(
      prose(-1),
      numbered(members, i => "/member?id={i}")
        + ["/board?id=0"]
        + numbered(topics, i => "/t?id={i}"),
    )
    "/board" => html(
      prose(1000 + id),
      ["/board?id={min(id + 1, board_pages - 1)}"]
        + numbered(per_board_page, i => "/t?id={topics + id * per_board_page + i}"),
    )
    "/t" => html(prose(id))
    else => :trouble("HTTP 500")
  }
}

const all_topics = topics + board_pages * per_board_page

test "a broken script doesn't take the topics' requests" {
  expect crawl_site(150, request => forum(request, members: 200)).saved_under("/t") == all_topics
}

test "three errors in a row don't cost a board" {
  run = crawl_site(1000, request => {
    if 1 <= request.serial <= 3 { :trouble("HTTP 503") } else { forum(request) }
  })

  expect run.saved_under("/t") == all_topics
}

type Members = Int where 0 <= it <= 400

test "however many addresses are broken, they get few requests while topics wait" (
  members: Members,
) {
  run = crawl_site(all_topics + 20, request => forum(request, members))
  expect run.saved_under("/t") == all_topics
}

// It begins after the start page, and is over while some topics have yet to be tried.
data Outage { start: Start, length: Length }
type Start = Int where 1 <= it <= 40
type Length = Int where 1 <= it <= 60

test "an outage costs nothing but its own requests" (outage: Outage) {
  undisturbed = crawl_site(1000, request => forum(request))
  run = crawl_site(1000, request => {
    is_down = outage.start <= request.serial < outage.start + outage.length
    if is_down { :trouble("HTTP 503") } else { forum(request) }
  })

  expect run.saved_under("/") == undisturbed.saved_under("/")

  // One more request shows that the site is back.
  expect run.requested.size <= undisturbed.requested.size + outage.length + 1
}

// For a while, every page is a notice, or redirects to one.
data Maintenance { start: Start, length: NoticeLength, posts: Posts, is_redirected: Bool }
type NoticeLength = Int where 1 <= it <= 9  // src/spells.tests has longer ones.
type Posts = Int where 1 <= it <= 3

fn Maintenance.is_on(self, serial: Int) -> Bool { @start <= serial < @start + @length }

fn Maintenance.answer(self, request: Request) -> Answer {
  if request.path == "/notice" { return html("Back soon") }
  if @is_on(request.serial) {
    return if @is_redirected { :redirect("/notice") } else { html("Back soon") }
  }

  sid = "sid=s{request.serial}"
  if request.path == "/" {
    return html(prose(-1), numbered(topics, i => "/t?id={i}&{sid}"))
  }

  id = request.number("id")
  posts = numbered(@posts, post => prose(id * 3 + post)).join("<p>")
  html(posts, ["/?{sid}", "/t?id={id}&{sid}", "/t?id={(id + 1) % topics}&{sid}"])
}

fn topic_in(target: Str) -> Int? { (try target.cut_text("/t?id=").1).cut('&').0.to_int() }

// Every topic is saved, unless a request for it met the notice.
fn Maintenance.check(self) {
  run = crawl_site(1000, request => @answer(request))
  var accounted = Set<Int?>()
  for serial, target in run.requested {
    if @is_on(serial) { accounted.add(topic_in(target)) }
  }

  for id, fate in run.fates {
    if fate is :saved(_) { accounted.add(topic_in(run.crawl.address_of(id))) }
  }

  expect run.is_finished
  expect List.filled_by(topics, topic => topic).filter(topic => not accounted.has(topic)) == []
}

test "a notice in the place of the posts doesn't make them a changing line" {
  Maintenance { start: 10, length: 9, posts: 1, is_redirected: false }.check()
}

test "a notice, whenever it comes, costs only the pages that it stood in for" {
  set_time_limit(120s)
  Maintenance {
    start: each(1..=40),
    length: each(3, 6, 9),
    posts: each(1, 3),
    is_redirected: each(false, true),
  }.check()
}
