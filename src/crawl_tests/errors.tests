// Crawls forums on which a script is broken, or which go down for a while.
import /src/visitor { Answer }
import ./sites { Request, crawl_site, html, numbered, prose }

const topics = 100
const board_pages = 4
const per_board_page = 5

// The start page links to the members, to the topics, and to a board whose pages lead to one
// another and to some older topics.
fn forum(request: Request, members: Int = 0) -> Answer {
  id = request.number("id")
  match request.path {
    "/" => html(
      prose(-1),
      numbered(members, i => "/member?id={i}")
        + ["/board?id=0"]
        + numbered(topics, i => "/t?id={i}"),
    )
    "/board" => html(
      prose(1000 + id),
      ["/board?id={min(id + 1, board_pages - 1)}"]
        + numbered(per_board_page, i => "/t?id={topics + id * per_board_page + i}"),
    )
    "/t" => html(prose(id))
    else => :trouble("HTTP 500")
  }
}

const all_topics = topics + board_pages * per_board_page

test "a broken script doesn't take the topics' requests" {
  expect crawl_site(150, request => forum(request, members: 200)).saved_under("/t") == all_topics
}

test "three errors in a row don't cost a board" {
  run = crawl_site(1000, request => {
    if 1 <= request.serial <= 3 { :trouble("HTTP 503") } else { forum(request) }
  })

  expect run.saved_under("/t") == all_topics
}

type Members = Int where 0 <= it <= 400

test "however many addresses are broken, they get few requests while topics wait" (
  members: Members,
) {
  run = crawl_site(all_topics + 20, request => forum(request, members))
  expect run.saved_under("/t") == all_topics
}

// It begins after the start page, and is over while some topics have yet to be tried.
data Outage { start: Start, length: Length }
type Start = Int where 1 <= it <= 40
type Length = Int where 1 <= it <= 60

test "an outage costs nothing but its own requests" (outage: Outage) {
  undisturbed = crawl_site(1000, request => forum(request))
  run = crawl_site(1000, request => {
    is_down = outage.start <= request.serial < outage.start + outage.length
    if is_down { :trouble("HTTP 503") } else { forum(request) }
  })

  expect run.saved_under("/") == undisturbed.saved_under("/")

  // One more request shows that the site is back.
  expect run.requested.size <= undisturbed.requested.size + outage.length + 1
}
