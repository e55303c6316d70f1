// Crawls forums whose topics each have a second view, which a changing box makes a variant of the
// first, and which sometimes has posts of its own.
import random
import /src/visitor { Answer }
import ./sites { Request, coded_link, crawl_site, html, numbered, prose, rolling_box }

// Each of 200 topics is linked with v=a, and then each with v=b, which adds `reply` if there is
// one.
fn forum_with_views(request: Request, reply: Text?) -> Answer {
  if request.path == "/" {
    return html(rolling_box(request), numbered(400, i => "/t?id={i % 200}&v={["a", "b"][i / 200]}"))
  }

  extra: Text = if request.text("v") == "b" { reply else "" } else { "" }
  html("{prose(request.number("id"))}<p>{extra}{rolling_box(request)}")
}

test "variants that were passed over are skipped with the reason, and are no aliases" {
  run = crawl_site(1000, request => forum_with_views(request, none))
  expect run.is_finished and run.requested.size < 250
  expect not run.crawl.routes["/t"].rules["v"].is_ignored
  expect run.fate("/t?id=150&v=b") == :skipped(
    "differs only in v from http://forum.example/t?id=150&v=a, "
      + "and such variants kept bringing nothing new"
  )
}

test "once a check finds a post in a variant, none of those that were passed over is given up" {
  // Far more variants than the patience allows lie between these, and a last look meets the last.
  replied = [50, 120, 199]
  run = crawl_site(1000, request => {
    id = request.number("id")
    forum_with_views(request, if replied.has(id) { prose(1000 + id) } else { none })
  })

  expect run.is_finished and replied.all(id => run.fate("/t?id={id}&v=b") is some(:saved(_)))
}

test "variants that have only a common reply get the spare requests" {
  run = crawl_site(1000, request => forum_with_views(request, "Thanks"))
  expect run.is_finished and run.saved_under("/t") == 400
}

test "variants among which a post has been found go ahead of those that have brought nothing" {
  // The first check meets topic 3, before the others have been passed over.
  replied = [3, 33]
  scripts: [Str] = ["t", "a", "b", "c"]
  run = crawl_site(1000, request => {
    if request.path == "/" {
      links = numbered(
        320,
        i => "/{scripts[i / 80]}?id={i / 80 * 40 + i % 40}&v={["a", "b"][i / 40 % 2]}",
      )
      return html(rolling_box(request), links)
    }

    id = request.number("id")
    forum_with_views(request, if replied.has(id) { prose(1000 + id) } else { none })
  })

  found_at = run.requested.find("/t?id=33&v=b") else panic("it was given up")
  others = run.requested[..found_at].count(
    target => target.ends_with("v=b") and not target.starts_with("/t")
  )

  // Giving those three groups up takes more than 50 requests.
  expect others <= 30
}

const boards = 4
const per_board = 20
const topics = boards * per_board
const first_with_own_posts = topics * 7 / 8

// What a topic's link has, and what its other view's has.
table Views | usual: Str | other: Str {
  letters   | "&v=a"     | "&v=b"
  added     | ""         | "&v=b"
}

// It has session codes and a "Latest posts" box. Only the last topics' other views have posts of
// their own, so the part that picks the view may be ignored long before one is met, while the box
// keeps the session code from being ignored.
data Forum { seed: Int, views: Views, has_home_link: Bool }

// A new topic enters the box after this many requests.
fn Forum.period(self) -> Int { 10 + @seed }

// A script, its board or topic, and whether it shows the other view's own posts.
type Page = (Text, Int, Bool)

fn Forum.page_named_by(self, request: Request) -> Page {
  id = request.number("id")
  (request.path, id, request.query.contains(@views.other) and id >= first_with_own_posts)
}

fn Forum.topic_link(self, serial: Int, topic: Int) -> Text {
  coded_link(serial, "/t?id={topic}{@views.usual}", prose(topic).first_bytes(23))
}

fn Forum.answer(self, request: Request) -> Answer {
  serial = request.serial
  (script, id, is_other) = @page_named_by(request)
  var blocks: List<Text> = match script {
    "/t" => [
      prose(if is_other { 2000 + id } else { 1000 + id }),
      coded_link(serial, "/t?id={id}{@views.other}", "Other view"),
    ]
    "/board" => numbered(per_board, i => @topic_link(serial, id * per_board + i))
    else =>
      numbered(boards, i => coded_link(serial, "/board?id={i}", prose(-1 - i).first_bytes(11)))
  }

  if @has_home_link { blocks.push(coded_link(serial, "/?id=0", "Home")) }
  box = numbered(3, age => {
    var rng = random.new(u64.wrap(@seed + (serial / @period() - age) * 65_536))
    @topic_link(serial, rng.below(topics))
  })

  html((blocks + ["Latest posts"] + box).join("<p>"))
}

// Each topic may be fetched in both views. The rest is for learning and checks.
const enough_requests = 2 * topics + 300

fn Forum.check(self) {
  run = crawl_site(enough_requests, request => @answer(request))
  saved = run.saved_pages(request => @page_named_by(request))

  // On so small a forum the box may pass for a menu, and both parts be ignored. The views are then
  // aliases, and README.md says that only a few of those are checked.
  are_aliases = ["sid", "v"].all(part => run.crawl.routes["/t"].ignores(part))
  expect are_aliases or saved.count(page => page.0 == "/t") == 2 * topics - first_with_own_posts
  expect run.is_finished
}

test "views with their own posts aren't lost among the variants of a session code" {
  set_time_limit(120s)
  Forum { seed: each(0..12), views: each(Views.all), has_home_link: each(false, true) }.check()
}
