import ./library
import ./pattern { Folders }

data Bench {
  route: Route = Route(),
  library: Library = Library(),
  harmless: HarmlessParts = HarmlessParts(),
  fetches: Size = 0,
}

fn layout_of(query: Str) -> Layout {
  var folders = Folders()
  folders.add("/t")
  folders.lay_out("/t?{query}")
}

fn Bench.fetch(edit self, query: Str, text: Str) -> ignorable Lesson {
  id = @fetches
  @fetches += 1
  novelty = @library.add(id, library.read_text("/t", text.words().map(word => copy word)))
  original: Id? = if novelty is :copy_of(earlier) { earlier } else { none }
  @route.learn(id, layout_of(query), original, @library, edit @harmless)
}

// Fetches three topics twice each. Each of `first` and `second` is added to one of the two queries.
fn Bench.fetch_pairs(edit self, first: Str, second: Str) {
  topics: [Str] = ["bees", "wasps", "ants"]
  for id, text in topics {
    @fetch("id={id}{first}", text)
    @fetch("id={id}{second}", text)
  }
}

test "a part is ignored at the third comparison that agrees" {
  var bench = Bench {}
  bench.fetch("id=1&sid=a", "bees")
  bench.fetch("id=2&sid=a", "wasps")
  expect bench.fetch("id=1&sid=b", "bees") == :nothing
  expect bench.fetch("id=2", "wasps") == :nothing
  expect bench.route.stand_in(layout_of("id=2&sid=z")) is none
  expect bench.fetch("id=2&sid=c", "wasps") == :rule_adopted
  expect bench.route.stand_in(layout_of("id=2&sid=z")) == StandIn { id: 1, parts: ["sid"] }
  expect bench.route.stand_in(layout_of("id=3&sid=a")) is none
}

test "an earlier difference outweighs later agreements" {
  var bench = Bench {}
  bench.fetch("id=9", "moths")
  bench.fetch("id=9&start=20", "flies")
  bench.fetch_pairs("", "&start=0")
  expect not bench.route.ignores("start")
}

test "a default can be ignored while other values matter" {
  var bench = Bench {}
  bench.fetch("id=9", "moths")
  bench.fetch("id=9&start=20", "flies")
  (first, second) = each(("", "&start=0"), ("&start=0", ""))
  bench.fetch_pairs(first, second)
  expect bench.route.stand_in(layout_of("id=9&start=0")) == StandIn { id: 0, parts: ["start=0"] }
  expect bench.route.stand_in(layout_of("id=2&start=20")) is none
}

test "pages that are empty, or all show one apology, teach nothing" {
  var bench = Bench {}
  text = each("", "deleted")
  for id in 0..9 { bench.fetch("id={id}", text) }
  expect not bench.route.ignores("id")
}

test "parts that always change together are learned together" {
  var bench = Bench {}
  bench.fetch_pairs("&sid=a&time=1", "&sid=b&time=2")
  expect bench.route.ignores("sid") and bench.route.ignores("time")
}

test "extra parts are learned from addresses that share a part that matters" {
  var bench = Bench {}
  bench.fetch("id=8", "moths")
  bench.fetch("id=9", "flies")
  bench.fetch_pairs("&board=7", "&start=0")
  expect bench.route.ignores("board") and bench.route.ignores("start=0")
}

test "two ways to name a page don't cancel each other" {
  var bench = Bench {}
  for n in 1..9 {
    bench.fetch("topic={n}&sid={n}", "x".repeat(n))
    bench.fetch("post={n}&sid=0{n}", "x".repeat(n))
  }

  expect not bench.route.ignores(each("topic", "post"))
}

test "a counterexample withdraws the rule, and returns what was set aside" {
  var bench = Bench {}
  bench.fetch_pairs("", "&start=0")
  expect not bench.route.admit(70, layout_of("id=0&start=0"))
  expect not bench.route.admit(71, layout_of("id=1&start=0"))
  expect bench.fetch("id=0&start=1", "bees") == :nothing
  expect bench.fetch("id=0&start=20", "flies") == :back_in_line([70, 71])
  expect bench.route.stand_in(layout_of("id=1&start=20")) is none
}

test "a counterexample is held against each part that differs, and no other" {
  var bench = Bench {}
  bench.fetch_pairs("&a=1&b=1&c=1", "&a=2&b=2&c=2")
  expect bench.fetch("id=0&a=3&b=3&c=1", "flies") is :back_in_line(_)
  expect not bench.route.ignores(each("a", "b")) and bench.route.ignores("c")
}

test "an undecided part gets one trial for each sample, and a decided part gets none" {
  var bench = Bench {}
  bench.fetch("id=1", "bees")
  expect bench.route.book_trial(layout_of("id=2"))
  bench.fetch("id=2", "wasps")
  expect not bench.route.book_trial(layout_of("id=3"))
  expect bench.route.book_trial(layout_of("id=1&sort=new"))
  expect not bench.route.book_trial(layout_of("id=1&sort=old"))
  expect bench.route.book_trial(layout_of("id=2&sort=old"))
}

test "a rule is checked on its first values, and then less and less often" {
  var bench = Bench {}, checked = List<Int>()
  bench.fetch_pairs("", "&sid=a")
  for n in 1..200 {
    if bench.route.admit(n, layout_of("id=0&sid={n}")) { checked.push(n) }
  }

  expect checked == [1, 2, 3, 4, 5, 6, 7, 23, 39, 71, 135]
}

test "a counterexample is compared with every sample that shares its key" {
  var bench = Bench {}
  bench.fetch_pairs("&a=1&b=1", "&a=2&b=2")
  bench.fetch("id=0&a=2&b=1", "flies")
  expect not bench.route.ignores(each("a", "b"))
}

type Digit = Int where 0 <= it <= 3

test "the rules never mix up two fetched pages that differ" (fetches: List<(Digit, Digit, Digit)>) {
  var bench = Bench {}, text_of = Map<Text, Text>()
  bench.fetch_pairs("&a=8&b=8", "&a=9&b=9")
  for (id, a, b) in fetches {
    query = "id={id + 10}&a={a}&b={b}"
    if text_of.has(query) { continue }
    text_of[query] = "x".repeat(1 + id) + if a + b == 5 { "y" } else { "" }
    bench.fetch(query, text_of[query])
  }

  for one, text in text_of {
    for other, other_text in text_of {
      if bench.route.key(layout_of(one)) == bench.route.key(layout_of(other)) {
        expect text == other_text
      }
    }
  }
}

test "a session code doesn't take the blame for a part that differed along with it" {
  var bench = Bench {}
  bench.harmless.add("sid", "/board", none)
  bench.fetch_pairs("&sid=a", "&sid=b")
  bench.fetch_pairs("&sid=c&p=7", "&sid=c&p=8")
  expect bench.route.ignores("sid") and bench.route.ignores("p")
  expect bench.fetch("id=0&sid=d&p=9", "flies") is :back_in_line(_)

  // These agree on p before any agree on the code.
  for n in 5..9 {
    bench.fetch("id={n}&sid=e", "x".repeat(n))
    bench.fetch("id={n}&sid=e&p=7", "x".repeat(n))
  }

  for n in 5..9 { bench.fetch("id={n}&sid=f", "x".repeat(n)) }
  expect bench.route.ignores("sid") and not bench.route.ignores("p")
}

test "a part that matters here hides nothing, however harmless it is elsewhere" {
  var bench = Bench {}
  for other in ["/a", "/b"] { bench.harmless.add("id", other, none) }
  bench.fetch_pairs("", "&sort=new")
  expect bench.route.ignores("sort")
}

fn Bench.forget(edit self, id: Id) {
  @library.forget(Set.of([id]))
  _ = @route.forget(Set.of([id]), @library)
}

test "a page that's forgotten is no counterexample, no agreement and no stand-in" {
  var bench = Bench {}
  bench.fetch("id=9&sid=a", "moths")
  bench.fetch("id=9&sid=b", "busy")
  bench.forget(1)
  bench.fetch_pairs("&sid=a", "&sid=b")
  expect bench.route.ignores("sid")

  bench.fetch("id=8&sid=a", "busy")
  bench.forget(8)
  expect bench.route.ignores("sid") and bench.route.stand_in(layout_of("id=8&sid=z")) is none

  bench.forget(2)
  expect not bench.route.ignores("sid")
}

test "a post's number that was ignored first takes the blame from a session code" {
  var bench = Bench {}
  for n in 2..5 {
    bench.fetch("id={n}&sid=a", "x".repeat(n))
    bench.fetch("id={n}&sid=a&p={n}0", "x".repeat(n))
  }

  expect bench.route.ignores("p")
  bench.fetch("p=1&sid=b", "moths")
  bench.fetch("p=2&sid=c", "flies")
  for n in 5..9 {
    bench.fetch("id={n}&sid=d", "x".repeat(n))
    bench.fetch("id={n}&sid=e", "x".repeat(n))
  }

  expect bench.route.ignores("sid") and not bench.route.ignores("p")
}

test "a part looks like a post's number until one of its values has been on two different pages" {
  var bench = Bench {}
  bench.fetch("p=1&sid=a", "bees")
  bench.fetch("p=1&sid=b", "bees thanks")
  bench.fetch("p=2&sid=c", "wasps")
  expect bench.route.guise_of(each("p", "sid"), bench.library) == :post_number
  bench.fetch("p=3&sid=a", "ants")
  expect bench.route.guise_of("sid", bench.library) == :session_code
  expect bench.route.guise_of("p", bench.library) == :post_number
}
