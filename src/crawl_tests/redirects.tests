// Crawls forums whose links lead to their pages by way of redirects, to see that those cost no
// page. counterexamples.tests has the redirects that contradict a rule.
import /src/visitor { Answer }
import ./sites { Request, Rescue, Run, crawl_site, html, numbered, prose }

const linked_topics = 60

test "topics are saved although their links redirect twice" {
  run = crawl_site(1000, request => match request.path {
    "/" => html(prose(-1), numbered(linked_topics, i => "/old?id={i}"))
    "/old" => :redirect("/new?{request.query}")
    "/new" => :redirect("/t?{request.query}")
    else => html(prose(request.number("id")))
  })

  expect run.saved_under("/t") == linked_topics
}

// A page that differs from the others only in its numbers is new too.
type Material = words | numbers
type FewHops = Int where 0 <= it <= 5

// Each topic's link passes through `hops` redirects. The members' pages have only a little text.
fn moved_forum(request: Request, hops: FewHops, material: Material) -> Answer {
  stops = numbered(hops, hop => "/{"r".repeat(hop + 1)}") + ["/t"]
  id = request.number("id")
  match request.path {
    "/" => html(
      prose(-1),
      numbered(linked_topics, i => "{stops[0]}?id={i}")
        + numbered(linked_topics, i => "/member?id={i}"),
    )
    "/member" => html(prose(1000 + id).first_bytes(20))
    "/t" if material is :numbers => html("Score: {id}")
    "/t" => html(numbered(5, post => prose(2000 + id * 5 + post)).join("<p>"))
    else => :redirect("{stops[request.path.size - 1]}?id={id}")
  }
}

test "redirects cost no page" (hops: FewHops, material: Material) {
  run = crawl_site(1000, request => moved_forum(request, hops, material))
  expect run.is_finished and run.saved_under("/t") == linked_topics
}

test "a tight budget goes to the topics, whatever redirects lead to them" (hops: FewHops) {
  run = crawl_site((hops + 1) * (linked_topics + 15), request => moved_forum(request, hops, :words))
  expect run.saved_under("/t") == linked_topics
}

test "a calendar is abandoned, whatever redirects lead from month to month" (hops: FewHops) {
  stops = numbered(hops, hop => "/{"r".repeat(hop + 1)}") + ["/cal"]
  run = crawl_site(1000, request => {
    month = request.number("m")
    if request.path is "/" | "/cal" { return html("Month {month}", ["{stops[0]}?m={month + 1}"]) }
    :redirect("{stops[request.path.size - 1]}?m={month}")
  })

  expect run.is_finished and run.requests_to("/cal") <= 20
}

test "topics are saved although they've moved to addresses of the same pattern" {
  run = crawl_site(1000, request => {
    id = request.number("id")
    if request.path == "/" {
      return html(prose(-1), numbered(linked_topics, i => "/t?f=3&id={i}"))
    }

    if request.number("f") == 99 { html(prose(id)) } else { :redirect("/t?f=99&id={id}") }
  })

  expect run.saved_under("/t") == linked_topics
}

const topics = 50

// How the addresses on the way to a topic differ from its link.
type Move = other_value | extra_part | other_script | there_and_back
type Hops = Int where 1 <= it <= 8
type Patience = Int where 1 <= it <= 10
type Topic = Int where 0 <= it < topics

// It's crawled twice: as it is, and with each topic behind redirects.
data Forum {
  move: Move,
  hops: Hops,
  has_session_codes: Bool,
  is_gone_with_404: Bool,
  first_deleted: Topic,
  deleted: Topic,  // How many, in a row.
  patience: Patience,
}

// `left` is how many redirects are still to come.
fn Forum.address(self, topic: Int, left: Int, serial: Int) -> Text {
  is_link = left == @hops
  script: Text = match @move {
    :other_script if not is_link => "/t{"r".repeat(left + 1)}"
    :there_and_back if left % 2 == 1 => "/turn"
    else => "/t"
  }

  stop: Text = if @move is :extra_part and is_link { "" } else { "&left={left}" }
  sid: Text = if @has_session_codes { "&sid=s{serial}" } else { "" }
  "{script}?id={topic}{stop}{sid}"
}

fn Forum.answer(self, request: Request, is_moved: Bool) -> Answer {
  if request.path == "/" {
    return html(prose(-1), numbered(topics, i => @address(i, @hops, request.serial)))
  }

  (id, left) = (request.number("id"), request.text("left").to_int() else @hops)
  if is_moved and left > 0 { return :redirect(@address(id, left - 1, request.serial)) }
  if not (0 <= id - @first_deleted < @deleted) { return html(prose(id)) }
  if @is_gone_with_404 { :gone("HTTP 404") } else { html("You can't read this topic.") }
}

fn Forum.crawl(self, site: fn(Request) -> Answer) -> Run {
  var rescue = Rescue { record: none }
  rescue.terms.patience = @patience
  rescue.run(5000, site)
}

fn saved_topics(run: Run) -> Set<Int> {
  Set.of(List.filled_by(topics, topic => topic).filter(topic => run.has_saved(prose(topic))))
}

test "redirects cost no topic that would be saved without them" (forum: Forum) {
  set_time_limit(120s)
  unmoved = forum.crawl(request => forum.answer(request, is_moved: false))
  moved = forum.crawl(request => forum.answer(request, is_moved: true))
  expect moved.is_finished
  expect saved_topics(unmoved).difference(saved_topics(moved)).keys() == []
}

type Start = Int where 1 <= it <= 60
type Length = Int where 20 <= it <= 60

// As when the web server redirects, and the forum behind it is busy.
test "a spell costs no topic, even if the redirects go on working" (
  move: Move,
  has_session_codes: Bool,
  start: Start,
  length: Length,
) {
  set_time_limit(120s)
  forum = Forum {
    move,
    hops: 1,
    has_session_codes,
    is_gone_with_404: false,
    first_deleted: 0,
    deleted: 0,
    patience: 10,
  }

  run = forum.crawl(request => {
    answer = forum.answer(request, is_moved: true)
    is_busy = start <= request.serial < start + length and answer is :document(_)
    if is_busy { html("Too busy {prose(-9)}") } else { answer }
  })

  expect run.is_finished and saved_topics(run).size == topics and not run.has_saved("Too busy")
}

type Count = Int where 1 <= it <= 10

// An archive lists the moved topics first. Their old links follow, with a few others among them.
test "links that redirect to saved topics cost none of the topics among them" (
  has_session_codes: Bool,
  before: Topic,
  unmoved: Count,
) {
  set_time_limit(120s)
  run = crawl_site(1000, request => {
    id = request.number("id")
    sid: Text = if has_session_codes { "&sid=s{request.serial}" } else { "" }
    if request.path == "/" {
      old_links = numbered(topics, i => "/t?f=3&id={i}")
      links = numbered(topics, i => "/t?f=99&id={i}")
        + old_links[..before]
        + numbered(unmoved, i => "/t?f=3&id={topics + i}")
        + old_links[before..]
      return html(prose(-1), links.map(link => link + sid))
    }

    is_moved = request.number("f") == 3 and id < topics
    if is_moved { :redirect("/t?f=99&id={id}{sid}") } else { html(prose(id)) }
  })

  expect run.is_finished and run.saved_under("/t") == topics + unmoved
}

test "links that all redirect to one topic are given up" {
  run = crawl_site(1000, request => {
    if request.path == "/" { return html(prose(-1), numbered(200, i => "/t?id={i}")) }
    if request.number("id") == 0 { html(prose(0)) } else { :redirect("/t?id=0") }
  })

  expect run.is_finished and run.requested.size < 25
}
