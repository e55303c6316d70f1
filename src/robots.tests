test "the longest delay that's meant for this program is kept" {
  expect parse("").delay is none
  expect parse("User-agent: *\nCrawl-delay: 2.5 # please").delay == 2.5s
  expect parse("\u{feff}user-agent: *\rcrawl-delay:7\rcrawl-delay: 3").delay == 7s
  expect parse("Crawl-delay: 4").delay == 4s
  expect parse("User-agent: other\nCrawl-delay: 9").delay is none
  expect parse("User-agent: other\nUser-agent: *\nCrawl-delay: 9").delay == 9s
  expect parse("User-agent: *\nCrawl-delay: 9\nUser-agent: Salvage/1\nCrawl-delay: 2").delay == 2s
  expect parse("User-agent: *\nCrawl-delay: 9\nUser-agent: salvage\nAllow: /").delay == 9s
}

test "a request rate is a delay too" {
  expect parse("Request-rate: 1/10").delay == 10s
  expect parse("Request-rate: 2/1m 0900-1700").delay == 30s
  expect parse("Request-rate: 1/10 0900-1700").delay == 10s
  expect parse("Request-rate: 1 / 2 minutes").delay == 2m
  expect parse("Request-rate: 1/1m30s 0900-1700") == Robots { delay: 90s }
  expect parse("Request-rate: 3/1s").delay == 333_334us
}

test "a delay that can't be read asks for nothing, and a huge one isn't cut short" {
  expect parse(each("Crawl-delay: soon", "Crawl-delay: -1", "Request-rate: 0/5")).delay is none
  expect parse("Crawl-delay: 1e30").delay == forever
}

test "a delay may have a unit or a decimal comma" {
  robots = parse(each("Crawl-delay: 0.5 seconds", "Crawl-delay: 0,5"))
  expect robots.delay == 500ms and robots.unclear.is_empty()
}

test "a pause that's meant for this program, and can't be read in full, is noted" {
  line: Text = each("crawl-delay: soon", "crawl-delay: 1:30", "request-rate: slow")
  expect parse(line).unclear == [line]
  expect parse("User-agent: *\n{line}\nUser-agent: salvage\nAllow: /").unclear == [line]
  expect parse("User-agent: other\n{line}").unclear.is_empty()
}

test "the longest matching rule decides" {
  robots = parse("User-agent: *\nDisallow: /admin\nAllow: /admin/help\nDisallow: /*?*print=1$")
  expect not robots.allows(each("/admin", "/admin/users", "/t?id=2&print=1"))
  expect robots.allows(each("/", "/admin/help/2", "/t?print=1&id=2", "/x/admin"))
  expect robots.without_disallow().allows("/admin")
  expect parse("Disallow: /a\nAllow: /a").allows("/a")
  expect parse("Disallow:").allows("/a")
  expect not parse("Disallow: /é").allows("/%C3%A9")
}

test "a group for this program replaces the rules for everyone" {
  robots = parse("User-agent: *\nDisallow: /\n\nUser-agent: salvage\nDisallow: /private")
  expect robots.allows("/t") and not robots.allows("/private")
}

test "any rule can be tried on any path" (pattern: Text, path: Text) {
  _ = parse("Disallow: {pattern}").allows(path)
}

test "a delay isn't lost to the way that the file is written" {
  file = each(
    "User-agent: *\nSitemap: /map.xml\nUser-agent: other\nCrawl-delay: 9",
    "User-agent: *\nCrawl-delay 9",
    "User-agent: other, *\nCrawl-delay: 9",
  )

  expect parse(file).delay == 9s
}

table Naming | lines: Str {
  plain      | "User-agent: *"
  by_name    | "USER-AGENT : Salvage/1.0"
  in_a_list  | "User-agent: other, salvage"
  remarked   | "User-agent: * (all robots)"
  no_colon   | "User agent *"
  hard_space | "User-agent:\u{a0}*"
  first      | "User-agent: *\nSitemap: http://forum.example/map.xml\nUser-agent: other"
  last       | "User-agent: other\nHost: forum.example\n\nUser-agent: *"
}

table Asking  | line: Str {
  plain       | "Crawl-delay: 9"
  joined      | "crawldelay:9"
  spaced      | "  Crawl delay : 9 # please"
  underscored | "Crawl_Delay = 9"
  no_colon    | "Crawl-delay\t9 seconds"
  rate        | "Request rate 1/9"
}

type Encoding = utf8 | utf16

fn Encoding.encode(self, text: Str) -> List<u8> {
  if self is :utf8 { return copy text.bytes }
  var bytes: List<u8> = [0xff, 0xfe]
  for c in text.chars { bytes.put_le16(u16(Int(c))) }
  bytes
}

test "a delay is read however its lines are written, and only if it's meant for this program" {
  (asking, encoding) = (each(Asking.all), each(Encoding.all))
  others = "User-agent: slow\r\nCrawl-delay: 99\r\n"
  file = "{others}{each(Naming.all).lines}\r\n{asking.line}\r\n{others}"
  robots = parse(encoding.encode(file))
  expect robots.delay == 9s and robots.unclear.is_empty()
}

test "a pause isn't cut short without a warning" {
  line: Text = each("request-rate: 1/1:30", "crawl-delay: 2 Stunden", "crawl-delay: 1 week")
  expect parse(line).unclear == [line]
}

test "only a file with a User-agent line replaces an earlier one" {
  earlier = parse("User-agent: *\nDisallow: /a\nCrawl-delay: 5")
  expect earlier.updated_by(each(absent(), parse("<p>Too busy"), parse("Crawl-delay: 1")))
    == earlier
  slower = earlier.updated_by(parse("Disallow: /b\nCrawl-delay: 9"))
  expect slower.delay == 9s and not slower.allows("/a") and slower.allows("/b")
  lifted = earlier.updated_by(parse("User-agent: other\nDisallow: /"))
  expect lifted.delay is none and lifted.allows("/a")
}
