// Forums for the tests that take several runs.
import xxh
import /src/visitor { Answer }
import ./sites { Request, html, numbered, prose }

// It has session codes, other views that stop being copies, a calendar, a dead link, a flaky one
// and a redirect. Ten requests from `spell` on get a notice.
pub fn mixed_forum(request: Request, spell: Int) -> Answer {
  mixed_forum_with(request, spell, request.serial)
}

// Each address has a session code of its own, so it gives the same bytes when a stop has left it in
// doubt, and the later answer is the one that's saved.
pub fn steady_forum(request: Request, spell: Int) -> Answer {
  mixed_forum_with(request, spell, xxh.xxh32(request.query))
}

fn mixed_forum_with(request: Request, spell: Int, session: Int) -> Answer {
  if spell <= request.serial < spell + 10 { return html("Too busy") }
  (id, sid) = (request.number("id"), "sid=s{session}")
  match request.path {
    "/" => {
      others: List<Text> = ["/cal?id=0", "/dead", "/flaky", "/old"]
      html(prose(-1), others + numbered(30, i => "/t?id={i}&v=a&{sid}"))
    }
    "/t" => html(topic_text(request), ["/t?id={id}&v=a&{sid}", "/t?id={id}&v=b&{sid}"])
    "/cal" => html("March {2000 + id}<p>No events", ["/cal?id={id + 1}"])
    "/flaky" if request.serial < 40 => :trouble("HTTP 500")
    "/old" => :redirect("/t?id=3")
    else => :gone("HTTP 404")
  }
}

pub fn topic_text(request: Request) -> Text {
  id = request.number("id")
  prose(if request.text("v") == "b" and id >= 20 { 100 + id } else { id })
}

pub type Count = Int where 1 <= it <= 60

// The topics that `answer` gives none for are in good order.
pub fn topic_list(request: Request, count: Int, answer: fn(Int) -> Answer?) -> Answer {
  if request.path == "/" { return html(prose(-1), numbered(count, i => "/t?id={i}")) }
  answer(request.number("id")) else html(prose(request.number("id")))
}

pub fn error_if(is_broken: Bool) -> Answer? {
  if is_broken { :trouble("HTTP 500") } else { none }
}
