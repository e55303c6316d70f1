fn layout(path: Str) -> Layout {
  var folders = Folders()
  folders.add(path)
  folders.lay_out(path)
}

test "an address has a route, a pattern and parts" {
  topic = layout("/t/57;jsessionid=A1?sort=new&sid=9f3a")
  expect topic.route == "/t/#" and topic.pattern == "/t/#?sid=*&sort=*"
  expect topic.parts() == [";jsessionid", "path segment 2", "sid", "sort"]
  expect topic.value("sid") == "sid=9f3a" and topic.value("page") == ""
  expect topic.parts_differing_from(layout("/t/57?sid=77&sort=new")) == [";jsessionid", "sid"]
}

test "a verb belongs to the route" {
  month = layout("/index.php?action=calendar;year=2031;month=3")
  expect month.route == "/index.php?action=calendar"
  expect month.pattern == "/index.php?action=calendar&month=*&year=*"
  expect layout("/list?page=2").route == "/list"
}

test "dates and codes in a path don't make new patterns" {
  expect layout(each("/cal/2031/03", "/cal/1999/march")).pattern == "/cal/#/#"
  expect layout(each("/s/9f3a/topic-1.html", "/s/ab12cd/topic-22.html")).pattern
    == "/s/#/topic-#.html"
  expect layout("/style?1699").pattern == layout("/style?1700").pattern
}

test "a folder with many names holds titles, and earlier addresses keep their layout" {
  var folders = Folders()
  patterns = List.filled_by(20, i => {
    path = "/wiki/{"x".repeat(i + 1)}"
    folders.add(path)
    folders.lay_out(path).pattern
  })

  expect patterns[0] == "/wiki/x" and patterns[16..].all(pattern => pattern == "/wiki/*")
  expect folders.lay_out("/wiki/x").pattern == "/wiki/x"
  expect folders.lay_out("/wiki/edit.php").pattern == "/wiki/edit.php"
}

test "a key leaves out the ignored parts" {
  expect layout(each("/t?sid=1&id=5", "/t?id=5;sid=2", "/t?id=5")).key(part => part == "sid")
    == "/t?id=5"
  expect layout("/s/9f3a/t;j=1").key(_ => true) == "/s/#/t"
}

test "a default is a part of its own" {
  first_page = layout("/t?id=5&start=0")
  expect first_page.parts() == ["id", "start", "start=0"]
  expect first_page.parts_differing_from(layout("/t?id=5")) == ["start", "start=0"]
  expect first_page.parts_differing_from(layout("/t?id=5&start=20")) == ["start"]
  expect first_page.key(part => part == "start=0") == "/t?id=5"
  expect layout("/t?start=20").key(part => part == "start=0") == "/t?start=20"
}

test "with nothing ignored, the key is the address" (picks: List<u8>) {
  tokens: [Str] = ["/", "?", "&", ";", "=", "a", "7", "do"]
  path = "/" + picks.map(pick => tokens[pick % 8]).join("")
  expect layout(path).key(_ => false) == path
}

test "a word between two numbers makes a pattern of its own, and no other value does" {
  expect layout("/i?topic=57.msg900").pattern == "/i?topic=*.msg*"
  expect layout("/i?topic=57/post-900").pattern == "/i?topic=*/post-*"
  value =
    each("", "57", "57.20", "57.new", "msg900", "9f3", "09-Jan-2027", "57-a-title-2", "1a-bc-2")
  expect layout("/i?topic={value}").pattern == "/i?topic=*"
}

test "titles in a query stop making patterns, as they do in a path" {
  (form, last) = each(
    ("5-W&p=7", "/i?*=*&p=*"),
    ("s=9f&5-W", "/i?*=*&s=*"),
    ("threads/W.5/post-7", "/i?threads/*/post-#=*"),
  )
  var folders = Folders()
  patterns = List.filled_by(20, i => {
    target = "/i?" + form.replace("W", "x".repeat(i + 1))
    folders.add(target)
    folders.lay_out(target).pattern
  })

  expect Set.of(patterns[..16]).size == 16 and patterns[16..].all(pattern => pattern == last)
}
