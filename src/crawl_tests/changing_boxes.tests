// Crawls generated forums whose pages all show a box that changes by itself, so that no two fetches
// need be the same, and a session code may never be ignored.
import random
import /src/visitor { Answer }
import ./sites { Period, Request, Run, crawl_site, html, numbered, prose, request_for }

const topics = 48
const per_board_page = 12

// How many requests may go to pages that have been fetched before, while others are still untried.
const few_checks = 120

// A box of `names` has no links.
type Entries = links | names
type Length = Int where 3 <= it <= 6

// Where the links carry a code that's new with each response.
type Session = in_query | in_path | with_timestamp

data Forum {
  seed: u16,
  entries: Entries,
  length: Length,
  period: Period,
  is_rolling: Bool,  // One entry is replaced at a time. Otherwise all are.
  session: Session,
  has_short_topics: Bool,
  has_second_pages: Bool,
  event_months: Months,  // This many months before the current one have an event.
}

type Months = Int where 0 <= it <= 12

// A script, the topic, board or month that it shows, and where in it the page starts.
type Page = (Text, Int, Int)

fn page_named_by(request: Request) -> Page {
  (request.path.cut_last('/').1 else "", request.number("id"), request.number("start"))
}

fn Forum.words(self, seed: Int) -> Text { prose(Int(@seed) + seed * 65_536) }

fn Forum.title(self, topic: Int) -> Text { @words(1000 + topic).first_bytes(23) }

fn Forum.link(self, serial: Int, target: Str, label: Str) -> Text {
  href: Text = match @session {
    :in_query => "/{target}&sid=s{serial}"
    :in_path => "/{serial}a/{target}"
    :with_timestamp => "/{target}&sid=s{serial}&at={serial * 3}"
  }

  "<a href='{href}'>{label}</a>"
}

fn Forum.box(self, serial: Int) -> List<Text> {
  tick = serial / @period.requests
  newest = if @is_rolling { tick } else { tick * @length }
  numbered(@length, age => {
    var rng = random.new(u64.wrap(Int(@seed) + (newest - age) * 65_536))
    drawn = rng.below(topics / 2)
    match @entries {
      // On so small a forum these titles pass for menus, which is a limit that README.md gives. So
      // the odd topics stay out of the box, and tell the pages of a board apart.
      :links => @link(serial, "t?id={drawn * 2}", @title(drawn * 2))
      :names => @words(2000 + drawn % 12).first_bytes(5)
    }
  })
}

fn Forum.blocks_of(self, page: Page, serial: Int) -> List<Text> {
  (script, id, start) = page
  match script {
    "t" => {
      posts = numbered(3, post => @words(id * 20 + start + post + 3000))
      var blocks: List<Text> = if @has_short_topics { [posts[0].first_bytes(29)] } else { posts }
      blocks.push(@link(serial, "t?id={id}", "Link"))
      if @has_second_pages { blocks.push(@link(serial, "t?id={id}&start=10", "Next")) }
      blocks
    }
    "board" => {
      first = id * topics / 2 + start
      titles = numbered(per_board_page, i => @link(serial, "t?id={first + i}", @title(first + i)))
      next = @link(serial, "board?id={id}&start={per_board_page}", "Next")
      ["All about {@words(4 + id).first_bytes(11)}", next] + titles
    }
    "cal" => [
      "March {2027 + id}",
      if 0 < -id <= @event_months { @words(id).first_bytes(29) } else { "No events" },
      @link(serial, "cal?id={id - 1}", "Earlier"),
      @link(serial, "cal?id={id + 1}", "Later"),
    ]
    else => ["Welcome"] + numbered(2, i => @link(serial, "board?id={i}&start=0", @title(-1 - i)))
  }
}

fn Forum.answer(self, request: Request) -> Answer {
  serial = request.serial
  menu: List<Text> = [@link(serial, "?id=0", "Index"), @link(serial, "cal?id=0", "Calendar")]
  own = @blocks_of(page_named_by(request), serial)
  html((menu + own + ["On the forum now"] + @box(serial) + ["Powered by bees"]).join("<p>"))
}

fn Forum.wanted(self) -> Set<Page> {
  var pages = Set<Page>()
  for id in 0..topics {
    pages.add(("t", id, 0))
    if @has_second_pages { pages.add(("t", id, 10)) }
  }

  for id in 0..2 {
    pages.extend([("board", id, 0), ("board", id, per_board_page)])
  }

  for ago in 0..=@event_months { pages.add(("cal", -ago, 0)) }
  pages
}

// How many requests were for a page that had been fetched before, until all of `wanted` had been.
fn repeats_before(wanted: Set<Page>, run: Run) -> Int {
  var fetched = Set<Page>(), repeats = 0
  for target in run.requested {
    if fetched.has_all(wanted) { break }
    page = page_named_by(request_for(target))
    if fetched.has(page) { repeats += 1 }
    fetched.add(page)
  }

  repeats
}

fn check(forum: Forum) {
  run = crawl_site(600, request => forum.answer(request))
  run.expect_true_aliases(page_named_by)
  saved = run.saved_pages(page_named_by)
  expect forum.wanted().difference(saved).keys() == []
  expect repeats_before(forum.wanted(), run) <= few_checks
  expect saved.count(page => page.0 == "cal") <= 100

  // A name that first shows on a variant passes for a post, which may use up the spare requests.
  expect run.is_finished or forum.entries is :names
}

test "variants of saved pages cost no untried page, and only a few requests before it" (
  forum: Forum,
) {
  set_time_limit(120s)
  check(forum)
}

test "a new name on a variant costs only spare requests" {
  check(Forum {
    seed: 0,
    entries: :names,
    length: 3,
    period: :often,
    is_rolling: true,
    session: :in_path,
    has_short_topics: false,
    has_second_pages: false,
    event_months: 5,
  })
}

test "a rule that comes and goes with the box costs only a few checks" {
  check(Forum {
    seed: 0,
    entries: :names,
    length: 4,
    period: :seldom,
    is_rolling: true,
    session: :in_query,
    has_short_topics: true,
    has_second_pages: true,
    event_months: 3,
  })
}

test "names that keep passing for posts cost only spare requests" {
  check(Forum {
    seed: 8137,
    entries: :names,
    length: 4,
    period: :seldom,
    is_rolling: true,
    session: :with_timestamp,
    has_short_topics: false,
    has_second_pages: false,
    event_months: 11,
  })
}

test "a page that has changed by itself still has variants" {
  check(Forum {
    seed: 6,
    entries: :links,
    length: 6,
    period: :each_request,
    is_rolling: true,
    session: :in_query,
    has_short_topics: false,
    has_second_pages: true,
    event_months: 3,
  })
}
