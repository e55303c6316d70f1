// Crawls generated forums twice: as they are, and with each topic behind redirects.
import ./sites { Request, Rescue, Run, crawl_site, html, numbered, prose }
import ./visitor { Answer }

const topics = 50

// How the addresses on the way to a topic differ from its link.
type Move = other_value | extra_part | other_script | there_and_back
type Hops = Int where 1 <= it <= 8
type Patience = Int where 1 <= it <= 10
type Topic = Int where 0 <= it < topics

data Forum {
  move: Move,
  hops: Hops,
  has_session_codes: Bool,
  is_gone_with_404: Bool,
  first_deleted: Topic,
  deleted: Topic,  // How many, in a row.
  patience: Patience,
}

// `left` is how many redirects are still to come.
fn Forum.address(self, topic: Int, left: Int, serial: Int) -> Text {
  is_link = left == @hops
  script: Text = match @move {
    :other_script if not is_link => "/t{"r".repeat(left + 1)}"
    :there_and_back if left % 2 == 1 => "/turn"
    else => "/t"
  }

  stop: Text = if @move is :extra_part and is_link { "" } else { "&left={left}" }
  sid: Text = if @has_session_codes { "&sid=s{serial}" } else { "" }
  "{script}?id={topic}{stop}{sid}"
}

fn Forum.answer(self, request: Request, is_moved: Bool) -> Answer {
  if request.path == "/" {
    return html(prose(-1), numbered(topics, i => @address(i, @hops, request.serial)))
  }

  (id, left) = (request.number("id"), request.text("left").to_int() else @hops)
  if is_moved and left > 0 { return :redirect(@address(id, left - 1, request.serial)) }
  if not (0 <= id - @first_deleted < @deleted) { return html(prose(id)) }
  if @is_gone_with_404 { :gone("HTTP 404") } else { html("You can't read this topic.") }
}

fn Forum.crawl(self, site: fn(Request) -> Answer) -> Run {
  var rescue = Rescue { record: none }
  rescue.terms.patience = @patience
  rescue.run(5000, site)
}

fn saved_topics(run: Run) -> Set<Int> {
  Set.of(List.filled_by(topics, topic => topic).filter(topic => run.has_saved(prose(topic))))
}

test "redirects cost no topic that would be saved without them" (forum: Forum) {
  set_time_limit(120s)
  unmoved = forum.crawl(request => forum.answer(request, is_moved: false))
  moved = forum.crawl(request => forum.answer(request, is_moved: true))
  expect moved.is_finished
  expect saved_topics(unmoved).difference(saved_topics(moved)).keys() == []
}

type Start = Int where 1 <= it <= 60
type Length = Int where 20 <= it <= 60

// As when the web server redirects, and the forum behind it is busy.
test "a spell costs no topic, even if the redirects go on working" (
  move: Move,
  has_session_codes: Bool,
  start: Start,
  length: Length,
) {
  set_time_limit(120s)
  forum = Forum {
    move,
    hops: 1,
    has_session_codes,
    is_gone_with_404: false,
    first_deleted: 0,
    deleted: 0,
    patience: 10,
  }

  run = forum.crawl(request => {
    answer = forum.answer(request, is_moved: true)
    is_busy = start <= request.serial < start + length and answer is :document(_)
    if is_busy { html("Too busy {prose(-9)}") } else { answer }
  })

  expect run.is_finished and saved_topics(run).size == topics and not run.has_saved("Too busy")
}

type Count = Int where 1 <= it <= 10

// An archive lists the moved topics first. Their old links follow, with a few others among them.
test "links that redirect to saved topics cost none of the topics among them" (
  has_session_codes: Bool,
  before: Topic,
  unmoved: Count,
) {
  set_time_limit(120s)
  run = crawl_site(1000, request => {
    id = request.number("id")
    sid: Text = if has_session_codes { "&sid=s{request.serial}" } else { "" }
    if request.path == "/" {
      old_links = numbered(topics, i => "/t?f=3&id={i}")
      links = numbered(topics, i => "/t?f=99&id={i}")
        + old_links[..before]
        + numbered(unmoved, i => "/t?f=3&id={topics + i}")
        + old_links[before..]
      return html(prose(-1), links.map(link => link + sid))
    }

    is_moved = request.number("f") == 3 and id < topics
    if is_moved { :redirect("/t?f=99&id={id}{sid}") } else { html(prose(id)) }
  })

  expect run.is_finished and run.saved_under("/t") == topics + unmoved
}

test "links that all redirect to one topic are given up" {
  run = crawl_site(1000, request => {
    if request.path == "/" { return html(prose(-1), numbered(200, i => "/t?id={i}")) }
    if request.number("id") == 0 { html(prose(0)) } else { :redirect("/t?id=0") }
  })

  expect run.is_finished and run.requested.size < 25
}
