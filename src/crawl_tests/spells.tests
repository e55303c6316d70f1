// Crawls generated forums on which, for a spell, every address shows a notice.
import /src/visitor { Answer, Document }
import ./sites { Request, Run, crawl_site, html, numbered, prose }

const boards = 3
const per_board = 20
const topics = boards * per_board

// A `dressed` notice has the menu, links and a clock, and is as long as a topic.
type Notice = bare | dressed | forbidden | missing | broken | redirected | redirected_with_return

// What a run of topics shows for good.
type Closure = none_closed | apology | forbidden | missing

data Forum { has_session_codes: Bool, closure: Closure, notice: Notice }

fn Forum.is_closed(self, topic: Int) -> Bool { @closure is not :none_closed and 20 <= topic < 28 }

fn Forum.links(self, request: Request, targets: [Text]) -> List<Text> {
  sid: Text = if @has_session_codes { "&sid=s{request.serial}" } else { "" }
  (targets + ["/?id=0"]).map(target => "{target}{sid}")
}

fn Forum.page(self, request: Request) -> Answer {
  id = request.number("id")
  match request.path {
    "/notice" => html("Too busy")
    "/" => html(prose(-1), @links(request, numbered(boards, i => "/board?id={i}")))
    "/board" =>
      html(prose(-2 - id), @links(request, numbered(per_board, i => "/t?id={id * per_board + i}")))
    _ if not @is_closed(id) => html(prose(id), @links(request, ["/t?id={id}"]))
    else => match @closure {
      :forbidden => :refused("HTTP 403")
      :missing => :gone("HTTP 404")
      else => html("You can't read this topic.")
    }
  }
}

fn Forum.notice_for(self, request: Request) -> Answer {
  match @notice {
    :bare => :document(Document { media_type: "text/html", body: copy "Too busy".bytes })
    :dressed => html("Too busy {prose(-9)}<p>Load: {request.serial}", @links(request, []))
    :forbidden => :refused("HTTP 403")
    :missing => :gone("HTTP 404")
    :broken => :trouble("HTTP 500")
    _ if request.path == "/notice" => html("Too busy")
    :redirected => :redirect("/notice")
    :redirected_with_return => :redirect("/notice?from={request.path}&id={request.number("id")}")
  }
}

// The requests are numbered from 0, which is the start page's.
fn Forum.crawl(self, start: Int, length: Int, budget: Int = 2000) -> Run {
  crawl_site(budget, request => {
    if start <= request.serial < start + length { @notice_for(request) } else { @page(request) }
  })
}

// A script, and its board or topic. The closed topics are all one page.
fn Forum.page_named_by(self, request: Request) -> (Text, Int) {
  (path, number) = (request.path, request.number("id"))
  (path, if path == "/notice" or (path == "/t" and @is_closed(number)) { -1 } else { number })
}

// Checks that nothing is recorded on the strength of the notice, and returns the topics saved.
fn Forum.saved_topics(self, run: Run) -> Set<Int> {
  run.expect_true_aliases(request => @page_named_by(request))
  var saved = Set<Int>()
  for id, fate in run.fates {
    (script, number) = @page_named_by(run.request_of(id))
    if run.files.get(id) is some(file) { expect file.contains("Too busy") == (script == "/notice") }
    if fate is :saved(_) and script == "/t" and number >= 0 {
      expect run.files[id].contains(prose(number))
      saved.add(number)
    }
  }

  saved
}

fn Forum.expect_all_saved(self, run: Run) {
  open_topics = List.filled_by(topics, topic => topic).filter(topic => not @is_closed(topic))
  expect run.is_finished and @saved_topics(run).keys().sorted() == open_topics
}

// It begins while topics are waiting. README.md gives the limit of one that's shorter.
type Start = Int where 1 <= it <= 55
type Length = Int where 5 <= it <= 200

test "a spell costs no page, whatever it looks like and whenever it comes" (
  forum: Forum,
  start: Start,
  length: Length,
) {
  set_time_limit(120s)
  forum.expect_all_saved(forum.crawl(start, length))
}

test "a spell that never ends leaves what was saved before it, and nothing of its own" (
  forum: Forum,
  start: Start,
) {
  set_time_limit(120s)
  run = forum.crawl(start, 1000, budget: start + 40)
  before = forum.saved_topics(forum.crawl(start, 0, budget: start))
  expect not run.is_finished and forum.saved_topics(run) == before
}

test "a notice that stands out costs no page, even if only one request meets it" {
  set_time_limit(120s)
  notice: Notice = each(:bare, :forbidden, :broken, :redirected)
  forum = Forum { has_session_codes: false, closure: :none_closed, notice }

  // These include the run's last request.
  start = each(20, 40, forum.crawl(0, 0).requested.size - 1)
  forum.expect_all_saved(forum.crawl(start, each(1, 2, 3)))
}

fn Forum.check_two_spells(self, second: Notice, start: Int, gap: Int) {
  @expect_all_saved(crawl_site(2000, request => match request.serial - start {
    0..=9 => @notice_for(request)
    since if 10 + gap <= since < 20 + gap => Forum { ..self, notice: second }.notice_for(request)
    else => @page(request)
  }))
}

test "a second spell costs no page either" (
  forum: Forum,
  second: Notice,
  start: Start,
  gap: Start,
) {
  set_time_limit(120s)

  // The second also has to begin while topics are waiting, or too few requests may meet it.
  forum.check_two_spells(second, start, 1 + gap % (56 - start))
}

test "the notice's own address is no control in a later spell" {
  first = Forum { has_session_codes: false, closure: :apology, notice: :redirected_with_return }
  first.check_two_spells(:redirected, 1, 4)
}

test "a redirect is taken back although two of the notice's addresses came after it" {
  first = Forum { has_session_codes: true, closure: :missing, notice: :redirected }
  first.check_two_spells(:redirected_with_return, each(1, 45), 2)
}

test "an address that's taken back by its own second fetch can be taken back again" {
  first = Forum { has_session_codes: false, closure: :missing, notice: :dressed }
  first.check_two_spells(:redirected, 33, 4)
}

test "a control that's gone for good doesn't stall the run" (forum: Forum, start: Start) {
  set_time_limit(120s)
  run = crawl_site(2000, request => {
    if request.serial > start and request.path == "/" {
      :gone("HTTP 404")
    } else {
      forum.page(request)
    }
  })

  forum.expect_all_saved(run)
}

test "a new edition of the start page isn't taken for a notice" {
  run = crawl_site(1000, request => match request.path {
    "/t" => html(prose(request.number("id")), numbered(2, i => "/index?n={request.serial + i}"))
    else => html(
      "Welcome<p>{prose(1000 + request.serial / 10)}",
      numbered(3, i => "/t?id={i}") + numbered(20, i => "/index?n={i}"),
    )
  })

  expect run.is_finished and run.crawl.lookout.noticed.is_empty()
}

test "a page that keeps showing the notice after the spell is failed" {
  forum = Forum { has_session_codes: false, closure: :none_closed, notice: :bare }
  run = crawl_site(2000, request => {
    is_busy = 20 <= request.serial < 30 or request.query == "id=50"
    if is_busy { forum.notice_for(request) } else { forum.page(request) }
  })

  expect run.is_finished and forum.saved_topics(run).size == topics - 1
  expect run.fate("/t?id=50") == :failed("only the site's notice came, on the last of 3 attempts")
}

type LateStart = Int where 10 <= it <= 55  // A few topics have shown how long they are.

test "a spell of short notices costs no page, even if each is different" (
  start: LateStart,
  kinds: List<Notice>,
) {
  set_time_limit(120s)
  forum = Forum { has_session_codes: true, closure: :none_closed, notice: :bare }
  run = crawl_site(2000, request => {
    notice = kinds.get(request.serial - start) else return forum.page(request)
    if notice is :forbidden | :missing | :broken {
      Forum { ..forum, notice }.notice_for(request)
    } else {
      html("Too busy {prose(5000 + request.serial).first_bytes(20)}")
    }
  })

  forum.expect_all_saved(run)
}

test "months that look alike aren't taken for a notice, whichever control a spell has left" {
  (start, length) = (30, each(1..=12))
  run = crawl_site(1000, request => {
    if start <= request.serial < start + length { return :refused("HTTP 403") }
    (id, box) = (request.number("id"), prose(1000 + request.serial / 25).first_bytes(20))
    match request.path {
      "/" => html("Welcome<p>{box}", ["/cal?id=0"] + numbered(40, i => "/t?id={i}"))
      "/t" => html("{prose(id)}<p>{box}")
      else => html("Month {id}<p>No events<p>{box}", ["/cal?id={id + 1}"])
    }
  })

  expect run.is_finished
    and not run.fates.any(fate => fate is :failed(why) and why.contains("notice"))
}
