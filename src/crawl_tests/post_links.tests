// Crawls generated forums in which each post has a link to the page that it's on, with the
// addresses of several kinds of forum software.
import random
import /src/visitor { Answer }
import ./sites { Request, Run, crawl_site, html, numbered, prose }

const boards = 3
const per_board = 20
const topics = boards * per_board
const posts_per_page = 6

// T stands for the topic, W for its title's words, S for the page's first post, G for the page's
// number, N for the post's place in its topic, and P for its number on the whole forum.
table Style   | first: Str        | later: Str              | post: Str {
  named       | "/t?t=T"          | "/t?t=T&start=S"        | "/t?t=T&p=P"
  post_alone  | "/t?t=T"          | "/t?t=T&start=S"        | "/t?p=P"
  smf         | "/t?topic=T.0"    | "/t?topic=T.S"          | "/t?topic=T.msgP"
  smf_in_path | "/t/topic,T.0"    | "/t/topic,T.S"          | "/t/topic,T.msgP"
  vbulletin   | "/t?T-W"          | "/t?T-W&page=G"         | "/t?T-W&p=P"
  xenforo     | "/t?threads/W.T/" | "/t?threads/W.T/page-G" | "/t?threads/W.T/post-P"
  yabb        | "/t?num=T"        | "/t?num=T/S"            | "/t?num=T/N"
}

type Gap = Int where 1 <= it <= 12

data Forum {
  seed: u16,
  style: Style,
  long_gap: Gap,  // About one topic in this many has later pages.
  has_session_codes: Bool,
  is_post_redirected: Bool,  // To its page's own address.
}

// A topic, and the first post of one of its pages.
type Page = (Int, Int)

// The links on each page, and the page that each address shows.
data Plan { links: Map<Page, List<Text>> = Map(), shown: Map<Text, Page> = Map() }

fn Forum.address(self, template: Str, topic: Int, post: Int) -> Text {
  numbers: [(Str, Int)] = [
    ("T", topic),
    ("S", post),
    ("N", post),
    ("G", post / posts_per_page + 1),
    ("P", 1000 + topic * 100 + post),
  ]
  var text: Text = template
  for (letter, number) in numbers { text = text.replace(letter, "{number}") }
  text.replace("W", prose(topic).first_bytes(11).replace(" ", "-"))
}

fn Forum.page_address(self, page: Page) -> Text {
  @address(if page.1 == 0 { @style.first } else { @style.later }, page.0, page.1)
}

fn Forum.plan(self) -> Plan {
  var plan = Plan {}, rng = random.new(@seed)
  for topic in 0..topics {
    posts = 1 + rng.below(posts_per_page * if rng.below(@long_gap) == 0 { 3 } else { 1 })
    for start in 0..posts by posts_per_page {
      end = min(start + posts_per_page, posts)
      var links = numbered(end - start, i => @address(@style.post, topic, start + i))
      for link in links + [@page_address((topic, start))] { plan.shown[link] = (topic, start) }
      if end < posts { links.push(@page_address((topic, end))) }
      plan.links[(topic, start)] = links
    }
  }

  plan
}

fn Forum.coded(self, target: Str, serial: Int) -> Text {
  if not @has_session_codes { return target }
  "{target}{if target.has('?') { "&" } else { "?" }}sid=s{serial}"
}

fn without_code(target: Str) -> Str { target.cut_text("sid=").0.trim_suffix("&").trim_suffix("?") }

fn text_of(page: Page) -> Text { prose(1000 + page.0 * 100 + page.1) }

fn Forum.answer(self, plan: Plan, request: Request) -> Answer {
  target = copy without_code("{request.path}?{request.query}")
  (text, links): (Text, List<Text>) = if plan.shown.get(target) is some(page) {
    if @is_post_redirected and target != @page_address(page) {
      return :redirect(@coded(@page_address(page), request.serial))
    }

    (text_of(page), plan.links[page])
  } else if request.path == "/board" {
    board = request.number("b")
    (prose(-2 - board), numbered(per_board, i => @page_address((board * per_board + i, 0))))
  } else {
    (prose(-1), numbered(boards, i => "/board?b={i}"))
  }

  html(text, links.map(link => @coded(link, request.serial)))
}

fn Plan.page_named_by(self, request: Request) -> Page? {
  @shown.get(without_code("{request.path}?{request.query}"))
}

fn Forum.check(self) -> Run {
  plan = @plan()
  run = crawl_site(3000, request => @answer(plan, request))
  expect run.is_finished
  expect plan.links.keys().filter(page => not run.has_saved(text_of(page))) == []
  run.expect_true_aliases(request => plan.page_named_by(request))
  run
}

test "posts' links cost no page, and mix up none" (forum: Forum) {
  set_time_limit(120s)
  _ = forum.check()
}

test "unless they have a page's own form, most posts' links are never requested" {
  set_time_limit(120s)
  forum = Forum {
    seed: 0,
    style: each(Style.all.filter(style => style is not :yabb)),
    long_gap: 2,
    has_session_codes: false,
    is_post_redirected: each(false, true),
  }

  plan = forum.plan()
  requested = Set.of(forum.check().requested)
  posts = plan.shown.filter_map((target, page) => if target == forum.page_address(page) {
    none
  } else {
    target
  })

  expect posts.count(target => requested.has(target)) * 2 < posts.size
}

const usual = Forum {
  seed: 0,
  style: :named,
  long_gap: 4,
  has_session_codes: false,
  is_post_redirected: false,
}

test "posts on second pages aren't taken for the first, though every check has met a first page" {
  _ = each(Forum { ..usual, seed: 392 }, Forum { ..usual, seed: 802, style: :vbulletin }).check()
}

test "a post's link doesn't count against its pattern when it's found again on a copy" {
  forum = Forum { ..usual, seed: 118, style: :yabb, long_gap: 2 }
  _ = Forum { ..forum, has_session_codes: true, is_post_redirected: true }.check()
}
