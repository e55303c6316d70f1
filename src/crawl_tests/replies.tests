// Crawls generated forums with session codes and links to posts, whose topics gain replies
// meanwhile.
import random
import /src/visitor { Answer }
import ./sites { Request, crawl_site, html, numbered, prose }

const boards = 4
const per_board = 15
const topics = boards * per_board
const posts_per_page = 3

type Time = Int where 0 <= it <= 150
type Gap = Int where 1 <= it <= 8

data Forum {
  seed: u16,
  replied_at: Time,  // From this request on, some topics have one more post on each page.
  reply_gap: Gap,    // That's one topic in this many.
  has_home_link: Bool,
}

fn Forum.posts_in(self, topic: Int) -> Int {
  var rng = random.new(u64.wrap(Int(@seed) + topic * 65_536))
  min(1000 / (1 + rng.below(1000)), 3 * posts_per_page)
}

// A script, its board or topic, and the first post of the page.
type Page = (Text, Int, Int)

fn page_named_by(request: Request) -> Page {
  post = request.text("p").to_int()
    else return (request.path, request.number("t"), request.number("start"))
  (request.path, post / 100, post % 100 / posts_per_page * posts_per_page)
}

fn Forum.topic_page(self, topic: Int, start: Int, serial: Int) -> (List<Text>, List<Text>) {
  count = @posts_in(topic)
  posts = List.filled_by(min(posts_per_page, count - start), i => topic * 100 + start + i)
  has_reply = serial >= @replied_at and topic % @reply_gap == 0
  replies: List<Text> = if has_reply { [prose(100_000 + posts[0])] } else { [] }
  pages = numbered(count.ceil_div(posts_per_page), page => {
    if page == 0 { "/t?t={topic}" } else { "/t?t={topic}&start={page * posts_per_page}" }
  })

  (posts.map(post => prose(post)) + replies, posts.map(post => "/t?p={post}") + pages)
}

fn Forum.answer(self, request: Request) -> Answer {
  (script, number, start) = page_named_by(request)
  (blocks, links): (List<Text>, List<Text>) = match script {
    "/t" => @topic_page(number, start, request.serial)
    "/board" => {
      listed = List.filled_by(per_board, i => number * per_board + i)
      both = listed.flat_map(t => numbered(2, i => {
        if i == 0 { "/t?t={t}" } else { "/t?t={t}&p={t * 100 + @posts_in(t) - 1}" }
      }))

      ([prose(-2 - number)], both)
    }
    else => ([prose(-1)], numbered(boards, i => "/board?t={i}"))
  }

  home: List<Text> = if @has_home_link { ["/?t=0"] } else { [] }
  html(blocks.join("<p>"), (links + home).map(link => "{link}&sid=s{request.serial}"))
}

fn Forum.check(self) {
  run = crawl_site(1000, request => @answer(request))
  run.expect_true_aliases(page_named_by)
  for topic in 0..topics {
    for post in 0..@posts_in(topic) { expect run.has_saved(prose(topic * 100 + post)) }
  }
}

test "whenever replies come, they cost no page, and mix up none" (forum: Forum) {
  set_time_limit(120s)
  forum.check()
}

test "a post's number isn't ignored while a reply has cost the session code its rule" {
  set_time_limit(120s)
  (seed, replied_at, reply_gap, has_home_link) =
    each((98, 62, 8, true), (154, 12, 3, false), (295, 53, 7, false), (16, 138, 1, false))
  Forum { seed: u16(seed), replied_at, reply_gap, has_home_link }.check()
}
