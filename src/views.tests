// Crawls generated forums with session codes and a "Latest posts" box, whose topics each link to
// another view. Only the last topics' views have posts of their own, so the part that picks the
// view may be ignored long before one is met, while the box keeps the session code from being
// ignored.
import random
import ./sites { Request, coded_link, crawl_site, html, numbered, prose }
import ./visitor { Answer }

const boards = 4
const per_board = 20
const topics = boards * per_board
const first_with_own_posts = topics * 7 / 8

// What a topic's link has, and what its other view's has.
table Views | usual: Str | other: Str {
  letters   | "&v=a"     | "&v=b"
  added     | ""         | "&v=b"
}

data Forum { seed: Int, views: Views, has_home_link: Bool }

// A new topic enters the box after this many requests.
fn Forum.period(self) -> Int { 10 + @seed }

// A script, its board or topic, and whether it shows the other view's own posts.
type Page = (Text, Int, Bool)

fn Forum.page_named_by(self, request: Request) -> Page {
  id = request.number("id")
  (request.path, id, request.query.contains(@views.other) and id >= first_with_own_posts)
}

fn Forum.topic_link(self, serial: Int, topic: Int) -> Text {
  coded_link(serial, "/t?id={topic}{@views.usual}", prose(topic).first_bytes(23))
}

fn Forum.answer(self, request: Request) -> Answer {
  serial = request.serial
  (script, id, is_other) = @page_named_by(request)
  var blocks: List<Text> = match script {
    "/t" => [
      prose(if is_other { 2000 + id } else { 1000 + id }),
      coded_link(serial, "/t?id={id}{@views.other}", "Other view"),
    ]
    "/board" => numbered(per_board, i => @topic_link(serial, id * per_board + i))
    else =>
      numbered(boards, i => coded_link(serial, "/board?id={i}", prose(-1 - i).first_bytes(11)))
  }

  if @has_home_link { blocks.push(coded_link(serial, "/?id=0", "Home")) }
  box = numbered(3, age => {
    var rng = random.new(u64.wrap(@seed + (serial / @period() - age) * 65_536))
    @topic_link(serial, rng.below(topics))
  })

  html((blocks + ["Latest posts"] + box).join("<p>"))
}

// Each topic may be fetched in both views. The rest is for learning and checks.
const enough_requests = 2 * topics + 300

fn Forum.check(self) {
  run = crawl_site(enough_requests, request => @answer(request))
  saved = run.saved_pages(request => @page_named_by(request))

  // On so small a forum the box may pass for a menu, and both parts be ignored. The views are then
  // aliases, and README.md says that only a few of those are checked.
  are_aliases = ["sid", "v"].all(part => run.crawl.routes["/t"].ignores(part))
  expect are_aliases or saved.count(page => page.0 == "/t") == 2 * topics - first_with_own_posts
  expect run.is_finished
}

test "views with their own posts aren't lost among the variants of a session code" {
  set_time_limit(120s)
  Forum { seed: each(0..12), views: each(Views.all), has_home_link: each(false, true) }.check()
}
