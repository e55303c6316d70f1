// Crawls generated sites that answer at random.
import ./sites { crawl_site, html, prose }

// A small site with no sense to it, whose addresses and texts collide as often as they can.
type Small = Int where 0 <= it <= 3

data Target { a: Small, b: Small, has_b: Bool }

type Reply = text(Small, links: List<Target>) | redirect(Target) | gone | trouble

fn Target.path(self) -> Text {
  if @has_b { "/p?a={@a}&b={@b}" } else { "/p?a={@a}" }
}

test "on any site, each link is recorded, and no address is left waiting" (replies: List<Reply>) {
  linked = List.filled_by(16, i => "/p?a={i / 4}&b={i % 4}")
  run = crawl_site(1000, request => {
    if request.serial == 0 { return html("Start", linked) }

    // If the start page never came back, the site would be taken to be down for good.
    if request.path == "/" and request.serial > replies.size { return html("Start") }
    match replies.get(request.serial - 1) else Reply.text(request.number("a"), []) {
      :text(seed, targets) => html(prose(seed), targets.map(target => target.path()))
      :redirect(target) => :redirect(target.path())
      :gone => :gone("HTTP 404")
      :trouble => :trouble("HTTP 500")
    }
  })

  expect run.is_finished
  expect linked.all(link => run.fate(link) is not none)
  for _, file in run.files {
    for anchor in file.utf8_lossy().split_text("<a href='").list()[1..] {
      expect run.fate(anchor.cut('\'').0) is not none
    }
  }

  expect not run.fates.has(:skipped("budget"))
}
