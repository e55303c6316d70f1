// Leaves some of a forum out at first, to see that letting it in later brings all that it would
// have brought at once.
import /src/robots
import /src/visitor { Answer }
import ./sites { Request, Rescue, Run, crawl_site, html, numbered, prose, rolling_box }

const boards = 6
const per_board = 16
const topics = boards * per_board

type Board = Int where 0 <= it < boards
type Deleted = Int where 0 <= it <= 50

data Forum {
  deleted: Deleted,  // How many of the last topics.
  is_gone_with_404: Bool,
  has_session_codes: Bool,
  has_second_pages: Bool,  // Of each board, and of each topic.
  has_archive: Bool,       // The last board also links to a topic of each other board.
}

fn Forum.page(self, request: Request, text: Str, targets: [Text]) -> Answer {
  sid: Text = if @has_session_codes { "&sid=s{request.serial}" } else { "" }
  html(text, (targets + ["/cal?m=0"]).map(target => "{target}{sid}"))
}

fn Forum.answer(self, request: Request) -> Answer {
  (id, page) = (request.number("id"), request.number("page"))
  next: List<Text> = if @has_second_pages and page == 0 {
    ["{request.path}?id={id}&page=2"]
  } else {
    []
  }

  match request.path {
    "/" => @page(request, prose(-1), numbered(boards, i => "/board?id={i}"))
    "/board" => {
      count = if @has_second_pages { per_board / 2 } else { per_board }
      own = numbered(count, i => "/t?id={id * per_board + page / 2 * count + i}")
      archived = if @has_archive and id == boards - 1 { boards - 1 } else { 0 }
      others = numbered(archived, i => "/t?id={i * per_board}")
      @page(request, prose(-2 - id * 3 - page), own + others + next)
    }
    "/cal" => {
      month = request.number("m")
      @page(request, "March {2000 + month}<p>No events", ["/cal?m={month + 1}"])
    }
    _ if id < topics - @deleted => @page(request, prose(id * 3 + page), next)
    else => if @is_gone_with_404 { :gone("HTTP 404") } else { html("You can't read this topic.") }
  }
}

type Bar = excluded | disallowed | broken

// A run that leaves some boards out. It may stop before it's done.
data Stage { bar: Bar, barred: [Board; 2], length: Length }
type Length = Int where 20 <= it <= 400

fn Forum.run_stage(self, edit rescue: Rescue, stage: Stage) {
  paths = stage.barred.map(board => "/board?id={board}")
  rescue.terms.exclusions = if stage.bar is :excluded { paths } else { [] }
  disallowed: List<Text> = if stage.bar is :disallowed { paths } else { [] }
  rescue.terms.robots =
    robots.parse("User-agent: *\n" + disallowed.map(path => "Disallow: {path}\n").join(""))

  // A broken board is only left out once it has had all its attempts.
  length = if stage.bar is :broken { 3000 } else { stage.length }
  _ = rescue.run(rescue.requested.size + length, request => {
    is_barred = request.path == "/board" and stage.barred.has(request.number("id"))
    if is_barred and stage.bar is :broken { :trouble("HTTP 500") } else { @answer(request) }
  })
}

fn saved_pages(run: Run) -> Set<Int> {
  Set.of(List.filled_by(topics * 3, seed => seed).filter(seed => run.has_saved(prose(seed))))
}

fn Forum.check(self, stages: [Stage]) {
  var rescue = Rescue()
  for stage in stages { @run_stage(edit rescue, stage) }
  rescue.terms = Rescue().terms
  run = rescue.run(3000, request => @answer(request))
  unbroken = crawl_site(3000, request => @answer(request))
  expect saved_pages(unbroken).difference(saved_pages(run)).keys() == []
  expect run.is_finished and run.saved_under("/cal") <= 20 * (1 + stages.size)
}

test "pages that are let in later bring all that they would have brought at once" (
  forum: Forum,
  stages: [Stage; 2],
) {
  set_time_limit(120s)
  forum.check(stages)
}

// Runs once with the text, and then without it.
fn change_of_mind(text: Str, site: fn(Request) -> Answer) -> Run {
  var rescue = Rescue()
  rescue.terms.exclusions = [text]
  expect rescue.run(1000, site).is_finished
  rescue.terms.exclusions = []
  rescue.run(1000, site)
}

test "what was left out is saved although its pattern has since been abandoned" {
  run = change_of_mind("id=1", request => {
    id = request.number("id")
    if request.path == "/" { return html(prose(-1), numbered(100, i => "/t?id={i}")) }
    if id < 20 { html(prose(id)) } else { :gone("HTTP 404") }
  })

  expect run.is_finished and run.saved_under("/t") == 20
}

test "an endless calendar that's no longer excluded is still abandoned" {
  run = change_of_mind("/day", request => {
    day = request.number("d")
    if request.path == "/" { return html(prose(-1), numbered(200, i => "/day?d={i}")) }
    html("No events on March {day}", ["/day?d={day + 200}"])
  })

  expect run.is_finished and run.requests_to("/day") < 25
}

// Each of 100 topics is linked with v=a, and then each with v=b. `other` gives the second views
// that aren't copies.
fn with_views(request: Request, extra: Str, other: fn(Int) -> Answer?) -> Answer {
  id = request.number("id")
  if request.path == "/" {
    return html(extra, numbered(200, i => "/t?v={["a", "b"][i / 100]}&id={i % 100}"))
  }

  if request.path == "/post" { return html(prose(1000 + id)) }
  if request.text("v") == "b" and other(id) is some(answer) { return answer }
  html("{prose(id)}<p>{extra}")
}

test "what was left out is tried although the others proved to be aliases or variants" {
  has_box = each(false, true)
  run = change_of_mind("v=b&id=5", request => {
    extra: Text = if has_box { rolling_box(request) } else { "" }
    with_views(request, extra, id => {
      if 50 <= id < 60 { html("{prose(1000 + id)}<p>{extra}") } else { none }
    })
  })

  for id in 50..60 { expect run.fate("/t?v=b&id={id}") is some(:saved(_)) }
}

test "a redirect to an excluded page is a counterexample once that page has been fetched" {
  run = change_of_mind("/post", request => {
    with_views(request, "", id => if id >= 50 { :redirect("/post?id={id}") } else { none })
  })

  expect run.saved_under("/post") == 50
}

test "a board that's let in later has its topics saved, although their pattern was abandoned" {
  run = change_of_mind("b=1", request => {
    (board, id) = (request.number("b"), request.number("id"))
    match request.path {
      "/" => html(prose(-1), numbered(3, i => "/board?b={i}"))
      "/board" => html(prose(-2 - board), numbered(20, i => "/t?id={board * 20 + i}"))
      else => if id < 40 { html(prose(id)) } else { :gone("HTTP 404") }
    }
  })

  expect run.saved_under("/t") == 40
}
