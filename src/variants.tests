import ./library
import ./pattern { Folders }

data Bench {
  variants: Variants = Variants(),
  routes: Map<Text, Route> = Map(),
  library: Library = Library(),
  harmless: HarmlessParts = HarmlessParts(),
  fetches: Size = 0,
  has_box: Bool = true,  // Every page then has a link that no other has, so none is a copy.
}

fn layout_of(target: Str) -> Layout {
  var folders = Folders()
  folders.add(target)
  folders.lay_out(target)
}

// Each word is a block.
fn Bench.fetch(edit self, target: Str, text: Str) -> ignorable Lesson {
  id = @fetches
  @fetches += 1
  (layout, label) = (layout_of(target), if @has_box { "{id}" } else { "" })
  blocks = "{text} {label}".words().map(word => copy word)
  _ = @library.add(id, library.read_text(layout.route, blocks, Set.of([label])))
  edit route = @routes.get_or_insert(layout.route, Route())
  _ = route.learn(id, layout, none, @library, edit @harmless)
  evidence = Evidence { route, harmless: @harmless, library: @library, known: @fetches }
  @variants.learn(Subject { id, layout, line: layout.pattern }, evidence)
}

// Fetches three topics twice each. Each of `first` and `second` is added to one of the two queries.
fn Bench.fetch_pairs(edit self, first: Str, second: Str) -> ignorable Lesson {
  var lesson: Lesson = :nothing
  topics: [Str] = ["bees", "wasps", "ants"]
  for id, text in topics {
    @fetch("/t?id={id}{first}", text)
    lesson = @fetch("/t?id={id}{second}", text)
  }

  lesson
}

fn Bench.parts_changed_in(self, target: Str) -> List<Text>? {
  layout = layout_of(target)
  subject = Subject { id: @fetches, layout, line: layout.pattern }
  @variants.find(subject, @routes[layout.route], @harmless)?.parts
}

test "variants can wait once three in a row have brought nothing, and untried pages can't" {
  var bench = Bench {}
  expect bench.fetch_pairs("&sid=a", "&sid=b") == :put_off(["/t?id=*&sid=*"])
  expect bench.parts_changed_in("/t?id=1&sid=z") == ["sid"]
  expect bench.parts_changed_in(each("/t?id=3&sid=a", "/t?id=1&start=20&sid=a")) is none
}

test "a variant with a post of its own puts its group back in line" {
  var bench = Bench {}
  bench.fetch_pairs("&v=a", "&v=b")
  expect bench.fetch("/t?id=1&v=c", "wasps ouch")
    == :back_in_line(["/t?id=*&v=*, differing only in v"])
  expect bench.parts_changed_in("/t?id=2&v=c") is none
}

test "a change that has often brought new text gets ten tries" {
  var bench = Bench {}
  bench.fetch_pairs("&p=a", "&p=b")
  for n in 1..30 { bench.fetch("/t?id=1&p={n + 1}", "x".repeat(n)) }
  for n in 1..10 { bench.fetch("/t?id=2&p={n + 1}", "ants") }
  expect bench.parts_changed_in("/t?id=0&p=2") is none
  bench.fetch("/t?id=2&p=99", "ants")
  expect bench.parts_changed_in("/t?id=0&p=2") == ["p"]
}

test "pages that all show one apology aren't variants of it" {
  var bench = Bench {}
  for id in 0..9 { bench.fetch("/t?id={id}", "deleted") }
  expect bench.parts_changed_in("/t?id=9") is none
}

test "one page's variants can wait once their change has been fruitless on two pages elsewhere" {
  var bench = Bench {}
  for n in 0..9 { bench.fetch("/cal?m=7&sid={n}a", "March") }
  expect bench.parts_changed_in("/cal?m=7&sid=z") is none
  bench.fetch_pairs("&sid=a", "&sid=b")
  expect bench.parts_changed_in("/cal?m=7&sid=z") == ["sid"]
  expect bench.parts_changed_in("/cal?m=8&sid=z") is none
}

test "parts that change together are learned together, and the smallest change counts" {
  var bench = Bench {}
  bench.fetch_pairs("&v=a&sid=a", "&v=b&sid=b")
  expect bench.parts_changed_in("/t?id=1&v=a&sid=z") == ["sid", "v"]
  for id in 0..3 {
    bench.fetch("/t?id={id}&v=a&sid=c", ["bees", "wasps", "ants"][id])
  }

  expect bench.parts_changed_in("/t?id=1&v=b&sid=z") == ["sid"]
  expect bench.parts_changed_in("/t?id=1&v=c&sid=z") == ["sid", "v"]
}

test "a default that brings nothing says nothing of other values" {
  var bench = Bench {}
  bench.fetch_pairs("", "&start=0")
  bench.fetch("/t?id=7", "moths")
  expect bench.parts_changed_in("/t?id=7&start=0") == ["start=0"]
  expect bench.parts_changed_in("/t?id=7&start=20") is none
}

test "the pages of a list aren't variants, even if a box has shown all their titles" {
  var bench = Bench { has_box: false }
  bench.fetch("/box", "a b c d e f g h i j k l")
  bench.fetch("/board?f=1&start=5", "a b c")
  bench.fetch("/board?f=2&start=5", "d e f")
  bench.fetch("/board?f=1&start=10", "a g h")
  bench.fetch("/board?f=2&start=10", "d i j")
  bench.fetch("/board?f=1&start=15", "b k l")
  expect bench.parts_changed_in("/board?f=2&start=15") is none
}

test "days that all show one text aren't variants, however many months they're in" {
  var bench = Bench { has_box: false }
  for n in 0..12 { bench.fetch("/day?m={2 + n / 4}&d={2 + n % 4}", "nothing") }
  expect bench.parts_changed_in("/day?m=3&d=9") is none
}

test "a page that's forgotten has no variants" {
  var bench = Bench {}
  bench.fetch_pairs("&sid=a", "&sid=b")
  bench.fetch("/t?id=9&sid=a", "busy")
  expect bench.parts_changed_in("/t?id=9&sid=z") == ["sid"]
  bench.variants.forget(Set.of([6]))
  expect bench.parts_changed_in("/t?id=9&sid=z") is none
}
