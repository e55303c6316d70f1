// Crawls generated forums whose boards link to each topic's first page and to its last post. For
// most topics that's one page, so `p` looks harmless, though it picks out a page of the long ones.
import random
import /src/visitor { Answer }
import ./sites { Request, Run, coded_link, crawl_site, html, prose }

const topics = 60
const per_board_page = 20
const posts_per_page = 3

type Gap = Int where 2 <= it <= 20
type Lead = Int where 0 <= it <= 20

data Forum {
  seed: u16,
  short_lead: Lead,  // This many topics come before the first long one.
  long_gap: Gap,     // After that, one in this many is long.
  is_last_post_first: Bool,
  has_post_links: Bool,      // Each post links to itself, by its number alone.
  has_all_page_links: Bool,  // Otherwise a page only links to the next.
}

fn Forum.posts_in(self, topic: Int) -> Int {
  var rng = random.new(u64.wrap(Int(@seed) + topic * 65_536))
  is_long = topic >= @short_lead and (topic - @short_lead) % @long_gap == 0
  1
    + if is_long {
      posts_per_page + rng.below(2 * posts_per_page)
    } else {
      rng.below(posts_per_page)
    }
}

fn post_number(topic: Int, position: Int) -> Int { 1000 + topic * 10 + position }

// A script, the topic that it shows, and where in the topic or the board the page starts.
type Page = (Text, Int, Int)

fn page_named_by(request: Request) -> Page {
  if request.text("p").is_empty() {
    return (request.path, request.number("t"), request.number("start"))
  }

  post = request.number("p") - post_number(0, 0)
  (request.path, post / 10, post % 10 / posts_per_page * posts_per_page)
}

fn Forum.words(self, seed: Int) -> Text { prose(Int(@seed) + seed * 65_536) }

fn Forum.title(self, topic: Int) -> Text { @words(topic).first_bytes(23) }

fn Forum.board_page(self, start: Int, serial: Int) -> List<Text> {
  var blocks = List<Text>()
  for topic in start..start + per_board_page {
    first = coded_link(serial, "/t?t={topic}", @title(topic))
    last =
      coded_link(serial, "/t?t={topic}&p={post_number(topic, @posts_in(topic) - 1)}", "Last post")
    blocks.extend(if @is_last_post_first { [last, first] } else { [first, last] })
  }

  next = start + per_board_page
  if next < topics {
    blocks.push(coded_link(serial, "/board?start={next}", "Next"))
  }

  blocks
}

fn Forum.topic_page(self, topic: Int, start: Int, serial: Int) -> List<Text> {
  var blocks: List<Text> = [@title(topic)]
  for position in start..min(start + posts_per_page, @posts_in(topic)) {
    post = post_number(topic, position)
    if @has_post_links { blocks.push(coded_link(serial, "/t?p={post}", "Post")) }
    blocks.push(@words(post))
  }

  for other in posts_per_page..@posts_in(topic) by posts_per_page {
    if @has_all_page_links or other == start + posts_per_page {
      blocks.push(coded_link(serial, "/t?t={topic}&start={other}", "More"))
    }
  }

  blocks
}

fn Forum.answer(self, request: Request) -> Answer {
  serial = request.serial
  (script, topic, start) = page_named_by(request)
  own: List<Text> = match script {
    "/t" => @topic_page(topic, start, serial)
    "/board" => @board_page(start, serial)
    else => ["Welcome", coded_link(serial, "/board?start=0", "Bees")]
  }

  html((own + [coded_link(serial, "/?lang=en", "Index")]).join("<p>"))
}

fn Forum.wanted(self) -> Set<Page> {
  var pages = Set<Page>()
  for topic in 0..topics {
    for start in 0..@posts_in(topic) by posts_per_page { pages.add(("/t", topic, start)) }
  }

  pages
}

// Each topic may have to be fetched by both of its links. The rest is for learning and checks.
fn Forum.enough_requests(self) -> Int { @wanted().size + topics + 160 }

fn check(forum: Forum) -> ignorable Run {
  run = crawl_site(forum.enough_requests(), request => forum.answer(request))
  run.expect_true_aliases(page_named_by)
  saved = run.saved_pages(page_named_by)
  expect forum.wanted().difference(saved).keys() == []
  expect run.is_finished
  run
}

const usual = Forum {
  seed: 0,
  short_lead: 0,
  long_gap: 5,
  is_last_post_first: false,
  has_post_links: true,
  has_all_page_links: true,
}

test "links to posts that are already saved don't use up the spare requests" {
  check(Forum { ..usual, is_last_post_first: each(false, true) })
}

test "a session code that's ignored doesn't split a group of variants" {
  groups = check(usual).crawl.lineup.spare.lines.keys()
  expect groups.has("/t?p=*&sid=*&t=*, differing only in p")
  expect not groups.any(group => group.ends_with("p and sid"))
}

test "a post's number isn't ignored just because the checks met only short topics" {
  is_last_post_first = each(false, true)
  run = check(Forum {
    ..usual,
    short_lead: 20,
    long_gap: 20,
    has_post_links: false,
    is_last_post_first,
  })

  expect run.crawl.routes["/t"].rules["p"].withdrawals == 1
}

test "a page that was saved by its last post's address is checked by its own" {
  check(Forum {
    seed: 6,
    short_lead: 10,
    long_gap: 4,
    is_last_post_first: true,
    has_post_links: false,
    has_all_page_links: true,
  })
}

test "links to last posts cost no page, and mix up none" (forum: Forum) {
  set_time_limit(120s)
  check(forum)
}

test "a find still counts once the session code that it withdrew is ignored again" {
  check(Forum {
    seed: 0,
    short_lead: 15,
    long_gap: 15,
    is_last_post_first: true,
    has_post_links: false,
    has_all_page_links: false,
  })
}

test "a few long topics' first pages aren't given up as variants of their last" {
  check(Forum { ..usual, short_lead: 16, long_gap: 15, is_last_post_first: true })
}

test "a session code that has taken the blame for another part hands it back" {
  check(Forum {
    seed: 2,
    short_lead: 16,
    long_gap: 20,
    is_last_post_first: true,
    has_post_links: false,
    has_all_page_links: true,
  })
}

test "a second page that matches the last post says nothing of the first page" {
  check(Forum {
    seed: 7,
    short_lead: 12,
    long_gap: 12,
    is_last_post_first: true,
    has_post_links: false,
    has_all_page_links: true,
  })
}

test "a change that happens to fit every topic doesn't hide the one behind their copies" {
  check(Forum { ..usual, seed: 11, short_lead: 2, long_gap: 16, is_last_post_first: true })
}

test "a link isn't tried again for each copy of the board that it's on" {
  check(Forum {
    ..usual,
    short_lead: 8,
    long_gap: 7,
    has_post_links: false,
    has_all_page_links: false,
  })
}
