fn Library.show(edit self, id: Id, blocks: [Text]) -> Novelty { @add(id, read_text("/t", blocks)) }

// Pages 0 to 3, which share two menus.
fn forum() -> Library {
  var library = Library()
  topics: [Text] = ["Bees", "Wasps", "Ants", "Moths"]
  for id, topic in topics {
    _ = library.show(id, ["Home", "Log in", topic, "All about {topic}"])
  }

  library
}

test "a copy is found whatever its menus and its order" {
  var library = forum()
  expect library.show(4, ["All about Wasps", "Wasps", "Home"]) == :copy_of(1)
  expect library.compare(4, 1) == :same and library.compare(4, 2) == :different
}

test "one more short post makes a different page" {
  var library = forum()
  expect library.show(4, ["Home", "Wasps", "All about Wasps", "Ouch"]) == :words(4)
  expect library.show(5, ["Home", "Wasps", "All about Wasps", "Ouch", "Ouch"]) == :repeats
  expect library.compare(4, 1) == :different and library.compare(4, 5) == :different
}

test "pages with nothing but menus are empty, and aren't copies of each other" {
  var library = forum()
  expect library.show(4, ["Home", "Log in"]) == :empty and library.show(5, ["Home"]) == :empty
  expect library.compare(4, 5) == :both_empty and library.compare(4, 0) == :different
}

test "new dates and numbers aren't new words, but they do make a different page" {
  var library = forum()
  expect library.show(4, ["Events in March 2031", "Score: 5"]) is :words(_)
  expect library.show(5, ["Events in April 2032", "Score: 5"]) == :dates
  expect library.show(6, ["Events in March 2031", "Score: 6"]) == :numbers
  expect library.compare(4, each(5, 6)) == :different
}

test "many copies of a page don't turn its text into a menu" {
  var library = forum()
  for id in 4..20 {
    expect library.show(id, ["Home", "Bees", "All about Bees"]) == :copy_of(0)
  }
}

test "text that's on a few pages of a large site isn't a menu" {
  var library = forum()
  for id in 4..60 {
    _ = library.show(id, ["x".repeat(id), if id < 9 { "Thanks" } else { "Home" }])
  }

  expect library.show(60, ["Bees", "All about Bees", "Thanks"]) == :repeats
}

test "new labels are new words, but only a few" {
  var library = forum()
  titles: [Text] = ["Winter feeding", "Lost queen"]
  expect library.add(4, read_text("/board", titles, Set.of(titles))) == :words(2)
}

test "files are compared by their bytes" {
  var library = Library()
  expect library.add(0, read_file("/png", "png 1")) is :words(_)
  expect library.add(1, read_file("/png", "png 2")) is :words(_)
  expect library.add(2, read_file("/png", "png 1")) == :copy_of(0)
}

test "a counter is left out once a second fetch has shown it to change, but only in its route" {
  var library = forum()
  _ = library.show(4, ["Flies", "Viewed 1 times", "Score: 5"])
  _ = library.show(5, ["Flies", "Viewed 2 times", "Score: 5"])
  _ = library.show(6, ["Flies", "Viewed 2 times", "Score: 6"])
  for id in 7..9 {
    _ = library.add(id, read_text("/stats", ["Flies", "Viewed {id} times"]))
  }

  expect library.compare(4, 5) == :different

  expect library.recheck(4, read_text("/t", ["Flies", "Viewed 3 times", "Score: 5"]))
  expect library.compare(4, 5) == :same
  expect library.compare(4, 6) == :different and library.compare(7, 8) == :different
  expect not library.recheck(4, read_text("/t", ["Flies", "Viewed 4 times", "Score: 5", "Bye"]))
}

test "a page that differs from one other only in its numbers may be a copy of it" {
  var library = forum()
  _ = library.show(4, ["Flies", "Viewed 1 times"])
  _ = library.show(5, ["Flies", "Viewed 2 times"])
  _ = library.show(6, ["Bees", "Viewed 3 times"])
  expect library.near_original(5) == 4 and library.near_original(6) is none
}

// A page of a site whose footer has a line that may change.
fn with_footer(route: Str, posts: [Text], line: Str) -> Reading {
  read_text(route, ["Home"] + posts + ["{line}", "Powered by bees"])
}

// The start page 0, the month 1, and the topics 2 to 5. Each has `opening` and a name in its
// footer.
fn forum_with_line(opening: Str) -> Library {
  var library = Library()
  pages: [(Str, Text)] = [
    ("/", "Welcome"),
    ("/cal", "March"),
    ("/t", "Bees"),
    ("/t", "Wasps"),
    ("/t", "Ants"),
    ("/t", "Moths"),
  ]
  for id, (route, post) in pages {
    _ = library.add(id, with_footer(route, [post], "{opening}{"a".repeat(id + 1)}"))
  }

  library
}

fn Library.see_line_change(edit self, opening: Str) {
  expect not @recheck(2, with_footer("/t", ["Bees"], "{opening}bo"))
  expect @witness_for(2) == 0
  expect @recheck(0, with_footer("/", ["Welcome"], "{opening}cy"))
}

test "a line is left out once it has changed on two kinds of page" {
  opening = each("Online: ", "")
  var library = forum_with_line(opening)
  expect library.add(6, with_footer("/t", ["Wasps"], "{opening}di")) is :words(_)
  expect library.page_with_other_line(6) == 3 and library.compare(3, 6) == :different

  library.see_line_change(opening)
  expect library.compare(3, 6) == :same and library.compare(3, 4) == :different
  expect library.add(7, with_footer("/t", ["Ants"], "{opening}ed")) == :copy_of(4)
  expect library.add(8, with_footer("/t", [], "{opening}flo")) == :empty
  expect library.add(9, with_footer("/t", ["Ants", "k"], "{opening}aaaaa")) == :words(1)
}

test "a line is left out of other routes only if it has a first word of its own" {
  (opening, novelty) = each(("Online: ", Novelty.copy_of(1)), ("", Novelty.words(2)))
  var library = forum_with_line(opening)
  library.see_line_change(opening)
  expect library.add(6, with_footer("/cal", ["March"], "{opening}di")) == novelty
}

test "a post that begins like the line still counts" {
  var library = forum_with_line("Online: ")
  library.see_line_change("Online: ")
  expect library.add(6, with_footer("/t", ["Bees", "Online: me"], "Online: di")) is :words(_)
  expect library.add(7, with_footer("/t", ["Bees", "Online: me"], "Online: ed")) == :copy_of(6)
}

test "a post counts even if the block below it begins like the one below the line" {
  var library = forum_with_line("Online: ")
  library.see_line_change("Online: ")
  _ = library.add(6, with_footer("/t", ["Online: me", "Powered up"], "Online: di"))
  _ = library.add(7, with_footer("/t", ["Online: us", "Powered up"], "Online: di"))
  expect library.compare(6, 7) == :different
}

test "posts that change aren't a line, unless another kind of page changes there too" {
  opening = each("Ann says ", "")
  var library = forum_with_line(opening)
  for id, post in ["Bees", "Wasps", "Ants", "Moths"] {
    expect not library.recheck(id + 2, with_footer("/t", ["{post}"], "{opening}edited"))
  }

  expect library.recheck(0, with_footer("/", ["Welcome"], "{opening}a"))
  expect library.add(6, with_footer("/t", ["Bees"], "{opening}more")) is :words(_)
}

test "a post that's edited on two kinds of page isn't a line, if most pages lack it" {
  var library = forum_with_line("")
  _ = library.add(6, with_footer("/t", ["Flies"], "The end"))
  _ = library.add(7, with_footer("/latest", ["News"], "The end"))
  expect not library.recheck(6, with_footer("/t", ["Flies"], "The finish"))
  expect not library.recheck(7, with_footer("/latest", ["News"], "The finish"))
}

test "copies that a line had hidden no longer turn their text into a menu" {
  var library = forum_with_line("Online: ")
  for id in 6..10 {
    _ = library.add(id, with_footer("/t", ["Bees"], "Online: {"z".repeat(id)}"))
  }

  library.see_line_change("Online: ")
  expect library.add(10, with_footer("/t", ["Bees"], "Online: di")) == :copy_of(2)
}

test "a page with new words away from the menus raises no suspicion of a line" {
  var library = forum_with_line("Online: ")
  _ = library.add(6, with_footer("/t", ["Flies", "Gnats", "Midges"], "Online: di"))
  expect library.page_with_other_line(6) is none
}

// With so few to draw from, each reply is soon on enough pages to pass for a menu.
type Reply = thanks | agreed | bump
type Topic = Int where 1 <= it <= 6

test "two pages are the same only if they have the same posts" (pages: List<(Topic, List<Reply>)>) {
  var library = Library(), posts_on: List<List<Text>> = [["Welcome"]]
  _ = library.show(0, ["Home", "Welcome"])
  for (topic, replies) in pages {
    id = posts_on.size
    posts = ["x".repeat(topic)] + replies.map(reply => copy reply.name)
    posts_on.push(posts.sorted())
    if library.show(id, ["Home"] + posts) is :copy_of(original) {
      expect posts_on[original] == posts_on[id]
    }

    for other in 0..id {
      if library.compare(other, id) is :same { expect posts_on[other] == posts_on[id] }
    }
  }
}

test "pages that were fetched often aren't taken for each other when they show the same line" {
  var library = forum_with_line("Online: ")
  for n in 3..7 {
    _ = library.add(n * 2, with_footer("/", ["Welcome"], "Online: {"y".repeat(n)}"))
    _ = library.add(n * 2 + 1, with_footer("/cal", ["March"], "Online: {"z".repeat(n)}"))
  }

  _ = library.add(14, with_footer("/cal", ["March"], "Online: di"))
  expect library.add(15, with_footer("/", ["Welcome"], "Online: di")) == :repeats
}

test "a column of counters is left out, even if the start page has one of them" {
  var library = Library()
  _ = library.show(0, ["Welcome", "7"])
  _ = library.show(1, ["Bees", "1", "2"])
  expect library.recheck(1, read_text("/t", ["Bees", "3", "4"]))
}

test "text that comes and goes in three routes is a menu, and in two it may be a reply" {
  var library = forum()
  routes: [Str] = ["/t", "/t", "/print", "/print"]
  for at, route in routes {
    _ = library.add(4 + at, read_text(route, ["x".repeat(at + 1), "Tip"]))
  }

  expect library.show(8, ["Home", "Log in", "Bees", "All about Bees", "Tip"]) == :repeats

  _ = library.add(9, read_text("/cal", ["March", "Tip"]))
  expect library.compare(0, 8) == :same
}

test "on a site with one route, the start page is the other kind of page" {
  var library = Library()
  posts: [Text] = ["Welcome", "Ants", "Bees", "Moths"]
  for id, post in posts {
    _ = library.add(id, with_footer("/", [post], "Online: {post}"))
  }

  expect not library.recheck(2, with_footer("/", ["Bees"], "Online: bo"))
  expect library.witness_for(2) == 0
  expect library.recheck(0, with_footer("/", ["Welcome"], "Online: cy"))
  expect library.add(4, with_footer("/", ["Ants"], "Online: di")) == :copy_of(1)
}

test "a file is never taken for a changing line, or fetched again to look for one" {
  var library = Library()
  _ = library.add(0, read_file("/chart", "png 1"))
  _ = library.add(1, read_file("/png", "png 2"))
  _ = library.add(2, read_file("/png", "png 3"))
  expect library.page_with_other_line(2) is none
  expect not library.recheck(0, read_file("/chart", "png 4"))
  expect not library.recheck(1, read_file("/png", "png 5"))
  expect library.compare(1, 2) == :different
}

fn Library.show_links(edit self, id: Id, blocks: [Text], labels: [Text]) {
  _ = @add(id, read_text("/t", blocks + labels, Set.of(labels)))
}

test "a page's extra text is new, common in its route, or from elsewhere on the site" {
  var library = forum()
  _ = library.add(4, read_text("/online", ["Alice"]))
  (text, extra) = each<(Text, Extra)>(
    ("Ouch", :new_text),
    ("Score: 5", :new_text),
    ("All about Ants", :common_text),
    ("Alice", :nothing),
    ("Log in", :nothing),
  )

  _ = library.show(5, ["Home", "Wasps", "All about Wasps", text])
  expect library.closest(5) == 1 and library.extra(5, 1) == extra
}

test "new links only count if the page is mostly other text" {
  var library = forum()
  library.show_links(4, ["Wasps", "All about Wasps"], ["Lost queen"])
  expect library.extra(4, 1) == :nothing

  titles: [Text] = ["Winter feeding", "A swarm in the chimney"]
  library.show_links(5, ["Wasps", "All about Wasps"], titles)
  expect library.extra(5, 1) == :new_links
  library.show_links(6, ["Ants"], titles)
  expect library.extra(6, 2) == :nothing
}

test "the closest page has the same post, and not just the same links" {
  var library = forum()
  titles: [Text] = ["Winter feeding", "A swarm in the chimney"]
  library.show_links(4, ["Hornets"], titles)
  expect library.closest(4) is none
  library.show_links(5, ["Wasps"], titles)
  expect library.closest(5) == 1
}

test "the text of a page that's forgotten is new again" {
  var library = forum()
  _ = library.show(4, ["Home", "Busy"])
  library.forget(Set.of([4]))
  expect not library.has(4) and library.show(5, ["Home", "Busy"]) == :words(4)
}
