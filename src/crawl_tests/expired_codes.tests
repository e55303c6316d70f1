// Carries on rescues of generated forums that have forgotten the session codes that they gave out.
import /src/visitor { Answer }
import ./sites { Request, Rescue, Run, html, numbered, prose }

const boards = 3
const per_board = 12
const topics = boards * per_board

// What an address with an expired code is redirected to.
type Renewal = fresh_code | no_code_first

// What every address answers during a spell.
type Notice = shown | behind_renewal | elsewhere | in_same_script | endless_renewal

data Forum {
  renewal: Renewal,
  has_own_links: Bool,  // Each topic links to itself, so the code can be ignored.
  has_calendar: Bool,   // It's endless, and every page then has a line that changes.
}

// `oldest` is the first request whose code is still good.
fn Forum.answer(self, request: Request, oldest: Int) -> Answer {
  (id, serial) = (request.number("id"), request.serial)
  code = request.text("sid").trim_prefix("s").to_int()
  if code is some(issued) and issued < oldest and @renewal is :no_code_first {
    return :redirect("{request.path}?id={id}")
  }

  if (code else -1) < oldest { return renewal(request) }
  (text, targets): (Text, List<Text>) = match request.path {
    "/" => (prose(-1), numbered(boards, i => "/board?id={i}"))
    "/board" => (prose(-2 - id), numbered(per_board, i => "/t?id={id * per_board + i}"))
    "/t" => (prose(id), if @has_own_links { ["/t?id={id}"] } else { [] })
    else => ("March {2000 + id}<p>No events", ["/cal?id={id + 1}"])
  }

  calendar: List<Text> = if @has_calendar and request.path == "/" { ["/cal?id=0"] } else { [] }
  line: Text = if @has_calendar { "Online: {prose(5000 + serial).first_bytes(11)}" } else { "" }
  html("{text}<p>{line}", (targets + calendar).map(target => "{target}&sid=s{serial}"))
}

fn renewal(request: Request) -> Answer {
  :redirect("{request.path}?id={request.number("id")}&sid=s{request.serial}")
}

fn too_busy() -> Answer { html("Too busy {prose(-9)}") }

fn Notice.instead_of(self, usual: Answer, request: Request) -> Answer {
  match self {
    :shown => too_busy()
    :behind_renewal => if usual is :redirect(_) { usual } else { too_busy() }
    :elsewhere => :redirect("/notice?busy=yes")
    :in_same_script => :redirect("{request.path}?busy=yes")
    :endless_renewal => renewal(request)
  }
}

fn page_named_by(request: Request) -> (Text, Int) { (request.path, request.number("id")) }

fn expect_all_saved(run: Run) {
  expect run.is_finished and not run.crawl.is_cut_off()
  expect List.filled_by(topics, topic => topic).filter(topic => not run.has_saved(prose(topic)))
    == []
  run.expect_true_aliases(page_named_by, except: "busy")
}

type Count = Int where 1 <= it <= 50

// The codes expire at each stop. `stops` has how many requests each run makes before it.
fn Forum.check_expiry(self, stops: [Count]) {
  var rescue = Rescue()
  for length in stops {
    oldest = rescue.requested.size
    _ = rescue.run(oldest + length, request => @answer(request, oldest))
  }

  oldest = rescue.requested.size
  run = rescue.run(1000, request => @answer(request, oldest))
  expect_all_saved(run)
  expect run.crawl.lookout.noticed.is_empty()
}

test "whenever session codes expire, that costs only requests" (forum: Forum, stops: [Count; 2]) {
  set_time_limit(120s)
  forum.check_expiry(stops)
}

const plain = Forum { renewal: :no_code_first, has_own_links: false, has_calendar: false }

test "a code that expires between a redirect and its page costs only requests" {
  set_time_limit(120s)
  plain.check_expiry([each(1, 5), each(1..=20)])
}

// It begins while topics are waiting. README.md gives the limit of one that few requests meet.
data Spell { notice: Notice, stop: Stop, gap: Gap, length: Length }
type Stop = Int where 4 <= it <= 20
type Gap = Int where 0 <= it <= 20  // From the stop, at which the codes expire.
type Length = Int where 20 <= it <= 200

fn Forum.check_spell(self, spell: Spell) {
  var rescue = Rescue()
  _ = rescue.run(spell.stop, request => @answer(request, 0))
  expect_all_saved(rescue.run(1000, request => {
    if request.text("busy") == "yes" { return too_busy() }
    usual = @answer(request, spell.stop)
    is_busy = 0 <= request.serial - spell.stop - spell.gap < spell.length
    if is_busy { spell.notice.instead_of(usual, request) } else { usual }
  }))
}

test "a spell is waited out although the codes have expired" (
  renewal: Renewal,
  has_own_links: Bool,
  spell: Spell,
) {
  set_time_limit(120s)
  Forum { ..plain, renewal, has_own_links }.check_spell(spell)
}

test "a spell is seen although only some of its notices are behind redirects" {
  (stop, gap, length) = each((6, 7, 40), (20, 13, 31))
  plain.check_spell(Spell { notice: :behind_renewal, stop, gap, length })
}

test "a start page that redirects to get a new session code isn't taken for a spell" {
  var rescue = Rescue()
  for (budget, sid) in [(20, "1a"), (1000, "2a")] {
    run = rescue.run(budget, request => {
      id = request.number("id")
      if request.text("sid") != sid { return :redirect("{request.path}?id={id}&sid={sid}") }
      if request.path == "/t" { return html(prose(id)) }
      html(prose(-1), numbered(60, i => "/t?id={i}&sid={sid}"))
    })

    expect not run.crawl.is_cut_off()
    expect budget == 20 or run.saved_under("/t") == 60
  }
}
