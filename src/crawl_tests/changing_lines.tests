// Crawls generated forums that have lines which change by themselves, such as who is online.
import random
import /src/visitor { Answer }
import ./sites { Period, Request, crawl_site, html, numbered, prose }

const topics = 24

// `choices` is how many different texts the line can have.
table Variety | choices: Int {
  few         | 3
  many        | 40
  endless     | 1_000_000
}

data Line { period: Period, variety: Variety, is_in_header: Bool }

// The line that every third topic's posts look like.
type Echo = online | clock

type Posts = Int where 1 <= it <= 3

// Each topic is linked with v=a and v=b, and in the odd topics one post differs between the two.
data Forum {
  seed: u16,
  online: Line?,
  random_topic: Line?,
  quotation: Line?,  // It has no fixed words at all.
  clock: Line?,
  has_sessions: Bool,
  posts: Posts,
  does_first_post_differ: Bool,  // Otherwise it's the last.
  echo: Echo?,
}

fn Forum.words(self, seed: Int) -> Text { prose(Int(@seed) + seed * 65_536).first_bytes(11) }

fn Forum.lines(self, serial: Int, is_header: Bool) -> List<Text> {
  var texts = List<Text>()
  for kind, drawn in [@online, @random_topic, @quotation, @clock] {
    line = drawn else continue
    if line.is_in_header != is_header { continue }
    tick = serial / line.period.requests
    var rng = random.new(u64.wrap(Int(@seed) + (tick * 4 + kind) * 65_536))
    words = @words(1000 + rng.below(line.variety.choices))
    texts.push(match kind {
      0 => "Users online: {words}"
      1 => "Random topic: {words}"
      2 => words
      else => "It is now 10:{tick}"
    })
  }

  texts
}

fn is_second_view(request: Request) -> Bool {
  request.text("v") == "b" and request.number("id") % 2 == 1
}

fn Forum.posts_for(self, request: Request) -> List<Text> {
  topic = request.number("id")
  differing = if @does_first_post_differ { 0 } else { @posts - 1 }
  numbered(@posts, post => {
    number = if post == differing and is_second_view(request) { 3 } else { post }
    words = @words(topic * 4 + number)
    match @echo {
      some(:online) if topic % 3 == 0 => "Users online: {words}"
      some(:clock) if topic % 3 == 0 => "It is now {topic}:{number}"
      else => words
    }
  })
}

fn Forum.answer(self, request: Request) -> Answer {
  id = request.number("id")
  (blocks, links): (List<Text>, List<Text>) = match request.path {
    "/" => (["Welcome"], numbered(topics * 2, i => "/t?id={i / 2}&v={["a", "b"][i % 2]}"))
    "/t" => (@posts_for(request), ["/t?id={id}&v={request.text("v")}"])
    else => (["March {2027 + id}", "No events"], ["/cal?id={id - 1}", "/cal?id={id + 1}"])
  }

  page = @lines(request.serial, true) + blocks + @lines(request.serial, false) + ["Powered by bees"]
  sid: Text = if @has_sessions { "&sid=s{request.serial}" } else { "" }
  html(page.join("<p>"), (links + ["/?id=0", "/cal?id=0"]).map(link => "{link}{sid}"))
}

fn page_named_by(request: Request) -> (Text, Int, Bool) {
  (request.path, request.number("id"), is_second_view(request))
}

fn check(forum: Forum) {
  run = crawl_site(400, request => forum.answer(request))
  run.expect_true_aliases(page_named_by)
  expect run.saved_pages(page_named_by).count(page => page.0 == "/t") == topics + topics / 2
  expect run.is_finished and run.requests_to("/cal") <= 150
}

test "changing lines cost no topics, mix up no pages, and don't hold a run in the calendar" (
  forum: Forum,
) {
  set_time_limit(120s)
  check(forum)
}

test "a quotation with no fixed words doesn't hold a run in the calendar" {
  check(Forum {
    seed: 0,
    online: none,
    random_topic: none,
    quotation: Line { period: :each_request, variety: :endless, is_in_header: false },
    clock: none,
    has_sessions: each(false, true),
    posts: 1,
    does_first_post_differ: false,
    echo: none,
  })
}

test "a clock is left out even if its place was learned from a neighbor that changes later" {
  check(Forum {
    seed: 11,
    online: Line { period: :each_request, variety: :few, is_in_header: false },
    random_topic: none,
    quotation: Line { period: :seldom, variety: :many, is_in_header: true },
    clock: Line { period: :each_request, variety: :many, is_in_header: true },
    has_sessions: true,
    posts: 1,
    does_first_post_differ: false,
    echo: none,
  })
}

test "a line is learned afresh once the neighbor that it was known by has changed" {
  check(Forum {
    seed: 26,
    online: Line { period: :each_request, variety: :endless, is_in_header: true },
    random_topic: Line { period: :seldom, variety: :few, is_in_header: false },
    quotation: Line { period: :often, variety: :few, is_in_header: true },
    clock: none,
    has_sessions: false,
    posts: 1,
    does_first_post_differ: false,
    echo: none,
  })
}

test "topics that differ only in their numbers aren't taken for a notice when a line changes" {
  check(Forum {
    seed: 3,
    online: none,
    random_topic: Line { period: :often, variety: :few, is_in_header: false },
    quotation: none,
    clock: Line { period: :seldom, variety: :few, is_in_header: false },
    has_sessions: false,
    posts: 1,
    does_first_post_differ: false,
    echo: :clock,
  })
}
