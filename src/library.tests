fn Library.show(edit self, id: Id, blocks: [Text]) -> Novelty { @add(id, read_text(blocks)) }

// Pages 0 to 3, which share two menus.
fn forum() -> Library {
  var library = Library()
  topics: [Text] = ["Bees", "Wasps", "Ants", "Moths"]
  for id, topic in topics {
    _ = library.show(id, ["Home", "Log in", topic, "All about {topic}"])
  }

  library
}

test "a copy is found whatever its menus and its order" {
  var library = forum()
  expect library.show(4, ["All about Wasps", "Wasps", "Home"]) == :copy_of(1)
  expect library.compare(4, 1) == :same and library.compare(4, 2) == :different
}

test "one more short post makes a different page" {
  var library = forum()
  expect library.show(4, ["Home", "Wasps", "All about Wasps", "Ouch"]) == :words(4)
  expect library.show(5, ["Home", "Wasps", "All about Wasps", "Ouch", "Ouch"]) == :repeats
  expect library.compare(4, 1) == :different and library.compare(4, 5) == :different
}

test "pages with nothing but menus are empty, and aren't copies of each other" {
  var library = forum()
  expect library.show(4, ["Home", "Log in"]) == :empty and library.show(5, ["Home"]) == :empty
  expect library.compare(4, 5) == :both_empty and library.compare(4, 0) == :different
}

test "new dates and numbers aren't new words, but they do make a different page" {
  var library = forum()
  expect library.show(4, ["Events in March 2031", "Score: 5"]) is :words(_)
  expect library.show(5, ["Events in April 2032", "Score: 5"]) == :dates
  expect library.show(6, ["Events in March 2031", "Score: 6"]) == :numbers
  expect library.compare(4, each(5, 6)) == :different
}

test "many copies of a page don't turn its text into a menu" {
  var library = forum()
  for id in 4..20 {
    expect library.show(id, ["Home", "Bees", "All about Bees"]) == :copy_of(0)
  }
}

test "text that's on a few pages of a large site isn't a menu" {
  var library = forum()
  for id in 4..60 {
    _ = library.show(id, ["x".repeat(id), if id < 9 { "Thanks" } else { "Home" }])
  }

  expect library.show(60, ["Bees", "All about Bees", "Thanks"]) == :repeats
}

test "files are compared by their bytes" {
  var library = Library()
  expect library.add(0, read_file("png 1")) is :words(_)
  expect library.add(1, read_file("png 2")) is :words(_)
  expect library.add(2, read_file("png 1")) == :copy_of(0)
}
