// These tests run the real main against a fake site, on a simulated network, disk and clock.
import csv
import gzip
import tasks
import server/scenarios {
  CommandResult, FakeResponse, PeerRequest, Peers, main_host, peer_address, read_file,
  read_file_bytes, run_command, set_peer_deadline, start_command, wait,
}

with scenarios

data Spell { notice: FakeResponse, first: Int, length: Int }

// Each path gets its responses in turn, and then the last one again. Any other path gets a 404.
shared type FakeSite {
  responses: Map<Text, List<FakeResponse>> = Map(),
  paths: List<Text> = [],
  times: List<MonotonicTime> = [],
  spell: Spell? = none,
}

FakeSite is Peers {
  fn respond(edit self, request: PeerRequest) -> FakeResponse {
    query = request.query.map((name, value) => "{name}={value}").join("&")
    path = "/" + request.route[1..].join("/") + if query.is_empty() { "" } else { "?{query}" }
    earlier = @paths.count(other => other == path)
    @paths.push(path)
    @times.push(Clock.monotonic())
    if @spell is some(spell) and 0 <= @paths.size - spell.first < spell.length {
      return spell.notice
    }

    turns = @responses.get(path) else return FakeResponse { status: 404 }
    turns[min(earlier, turns.size - 1)]
  }
}

fn FakeSite.serve(edit self, path: Str, turns: [FakeResponse]) { @responses[path] = copy turns }

// The whole seconds between each request and the next.
fn FakeSite.gaps(self) -> List<Int> {
  List.filled_by(@times.size - 1, i => (@times[i + 1] - @times[i]).seconds())
}

with Peers = FakeSite {}

fn html(body: Str) -> FakeResponse {
  FakeResponse { headers: [("content-type", "text/html")], body }
}

fn redirect(to: Str) -> FakeResponse { FakeResponse { status: 302, headers: [("location", to)] } }

fn site() -> Text { "{peer_address("forum")}" }

fn with_tool(story: fn()) {
  _ = site()
  scenarios.run(main, autostart: false, story)
}

fn salvage(options: Str) -> CommandResult { run_command("{site()}/ out {options}") }

// The rows below a table's header, without the site's origin.
fn rows_of(file: Str) -> List<List<Text>> {
  text = read_file("out/{file}") else panic("{file} wasn't written")
  csv.rows(text.replace(site(), ""), ',').split_off(1)
}

fn serve_small_site() {
  links = ["/a", "/old", "/dead", "/private", "http://other.example/", "http://a b/", "/a#end"]
  Peers.serve("/robots.txt", [FakeResponse { body: "User-agent: *\nDisallow: /private" }])
  Peers.serve("/", [html(links.map(link => "<a href='{link}'>Link</a>").join(""))])
  Peers.serve("/a", [html("Apples")])
  Peers.serve("/old", [redirect("/a")])
  Peers.serve("/private", [html("Secrets")])
}

test "every address is recorded as saved, aliased, failed or skipped" {
  with_tool(() => {
    serve_small_site()
    expect salvage("--budget 50") == CommandResult {
      stdout: "Stopped after 5 requests: nothing more was worth a request.\n"
        + "7 addresses: 2 saved, 1 aliased, 1 failed, 3 skipped.\n",
    }

    expect rows_of("addresses.csv").map(row => row.join("|")) == [
      "/|saved|pages/000000-.html|",
      "/a|saved|pages/000001-a.html|/",
      "/old|aliased|redirects to /a|/",
      "/dead|failed|HTTP 404|/",
      "/private|skipped|disallowed by robots.txt|/",
      "http://other.example/|skipped|on another site|/",
      "http://a b/|skipped|not a valid address|/",
    ]
    expect rows_of("aliases.csv").map(row => row.join("|"))
      == ["/old|redirects to|/a|pages/000001-a.html"]
    expect read_file("out/pages/000001-a.html") == "Apples"
  })
}

test "a copy is an alias, and is kept apart" {
  with_tool(() => {
    Peers.serve("/", [html("<a href=a>One</a><a href=b>Two</a>")])
    Peers.serve("/a", [html("<p>Apples<p>Pears")])
    Peers.serve("/b", [html("<li>Pears<li>Apples")])
    expect salvage("--budget 50").exit_code == 0
    expect rows_of("aliases.csv").map(row => row.join("|"))
      == ["/b|has the same text as|/a|pages/000001-a.html"]
    expect rows_of("index.csv")[2] == ["/b", "copies/000002-b.html"]
  })
}

test "the report accounts for an abandoned pattern" {
  with_tool(() => {
    Peers.serve("/", [html("<a href=/cal/2027>Calendar</a>")])
    for year in 2027..2099 {
      Peers.serve("/cal/{year}", [html("<h1>Events in {year}</h1><a href={year + 1}>Next</a>")])
    }

    expect salvage("--budget 50 --patience 3").exit_code == 0
    expect read_file("out/report.txt")?.replace(site(), "") == """
      Stopped after 14 requests: nothing more was worth a request.
      11 addresses: 10 saved, 0 aliased, 0 failed, 1 skipped.

      Abandoned patterns
        /cal/#
          Fetched 10: 1 with a little new material, 8 with only new dates or counters, 1 as a check.
          Skipped 1 address, such as /cal/2036
          The last 8 in a row had nothing new.

      Other patterns
        /
          Fetched 1: 1 with a little new material.

      Address parts
        /cal/#
          path segment 2 matters: /cal/2034 and /cal/2035 differ

      """
  })
}

test "what the budget doesn't reach is skipped" {
  with_tool(() => {
    serve_small_site()
    expect salvage("--budget 2").exit_code == 0
    expect Peers.paths == ["/robots.txt", "/"]
    expect rows_of("addresses.csv")[1] == ["/a", "skipped", "the request budget ran out", "/"]
  })
}

test "no option shortens the site's pauses" {
  with_tool(() => {
    busy = FakeResponse { status: 429, headers: [("retry-after", "600")] }
    Peers.serve("/robots.txt", [FakeResponse { body: "Crawl-delay: 10\nDisallow: /" }])
    Peers.serve("/", [busy, redirect("/a")])
    Peers.serve("/a", [html("Apples")])
    expect salvage("--budget 50 --pause 0s --ignore-disallow").exit_code == 0
    expect Peers.paths == ["/robots.txt", "/", "/", "/a"]
    expect Peers.gaps() == [10, 600, 10]
  })
}

test "a delay with a unit is kept, and one that can't be read is reported" {
  with_tool(() => {
    Peers.serve("/robots.txt", [FakeResponse { body: "Crawl-delay: 0,5 min\nRequest-rate: slow" }])
    Peers.serve("/", [html("Home")])
    expect salvage("--budget 50").stderr
      == `can't be sure what robots.txt means by "request-rate: slow", so check that --pause covers it`
        + "\n"
    expect Peers.gaps() == [30]
  })
}

test "a Retry-After that can't be read in full is reported, once" {
  with_tool(() => {
    (value, gap) = each(("soon", 2), ("5 Minuten", 300))
    busy = FakeResponse { status: 429, headers: [("retry-after", value)] }
    Peers.serve("/", [busy, busy, html("Home")])
    warning = salvage("--budget 50").stderr.lines().filter(line => line.contains("Retry-After"))
    expect warning.size == 1 and warning[0].contains(value) and Peers.gaps()[1] == gap
  })
}

test "a page that keeps failing is tried three times" {
  with_tool(() => {
    Peers.serve("/", [FakeResponse { status: 500 }])
    expect salvage("--budget 50").exit_code == 1
    expect Peers.paths == ["/robots.txt", "/", "/", "/"]
    expect rows_of("addresses.csv")[0][2] == "HTTP 500, on the last of 3 attempts"
    expect read_file("out/report.txt") is some(account)
      and account.contains("Fetched 3: 1 with an error, 2 with an error worth retrying.")
  })
}

test "nothing is requested while the pauses are unknown, and the run can be resumed" {
  with_tool(() => {
    down = FakeResponse { status: 503 }
    Peers.serve("/robots.txt", [down, down, down, redirect("/rules.txt")])
    Peers.serve("/rules.txt", [FakeResponse { body: "Crawl-delay: 5" }])
    Peers.serve("/", [html("Home")])
    expect salvage("--budget 50") == CommandResult {
      exit_code: 1,
      stderr: "salvage: can't learn the site's pauses from robots.txt: HTTP 503\n",
    }

    expect salvage("--budget 50").exit_code == 2
    expect salvage("--budget 50 --resume").exit_code == 0
    expect Peers.paths[3..] == ["/robots.txt", "/rules.txt", "/"] and Peers.gaps().last() == 5
  })
}

test "a site that has moved is named" {
  with_tool(() => {
    Peers.serve("/robots.txt", [redirect("https://new.example/robots.txt")])
    run = salvage("--budget 50")
    expect run.exit_code == 1 and run.stderr.contains("it has moved to https://new.example/")
  })
}

test "robots.txt isn't taken to be missing because its new address has a query" {
  with_tool(() => {
    Peers.serve("/robots.txt", [redirect("https://new.example/robots.txt?from=forum")])
    expect salvage("--budget 50").exit_code == 1 and Peers.paths == ["/robots.txt"]
  })
}

test "bad arguments cost no request" {
  with_tool(() => {
    expect salvage(each("", "--budget 1", "--budget 5 --timeout 0s")).exit_code == 2
    expect run_command("forum.example out --budget 5").exit_code == 2
    expect run_command("{site()}/#top out --budget 5").stderr.contains("#fragment")
    expect Peers.paths.is_empty()
  })
}

test "Ctrl-C in a pause sends nothing more, and leaves the reports" {
  with_tool(() => {
    serve_small_site()
    process = start_command("{site()}/ out --budget 50 --pause 1m")
    wait(90s)
    process.signal(:int)
    expect process.wait_for_exit(1s) == 130
    expect Peers.paths == ["/robots.txt", "/"]
    expect rows_of("addresses.csv")[1] == ["/a", "skipped", "the run was interrupted", "/"]
  })
}

test "the time limit ends the run" {
  with_tool(() => {
    serve_small_site()
    expect salvage("--budget 50 --pause 40s --time-limit 1m").exit_code == 0
    expect rows_of("addresses.csv")[1] == ["/a", "skipped", "the time limit was reached", "/"]
  })
}

test "whatever fails, the budget and the pauses are kept, and what's listed as saved is there" {
  with_tool(() => {
    serve_small_site()
    Peers.serve("/robots.txt", [FakeResponse { body: "Crawl-delay: 5" }])

    // Otherwise the fake site may see a request up to 30 s after it was sent.
    set_peer_deadline("forum", 0s)
    _ = simulate(() => salvage("--budget 5 --pause 0s"))
    expect Peers.paths.size <= 5
    for i, path in Peers.paths {
      if path != "/robots.txt" { expect Peers.times[i] - Peers.times[i - 1] >= 5s }
    }

    if read_file("out/addresses.csv") is none { return }
    for row in rows_of("addresses.csv") {
      if row[1] == "saved" {
        expect read_file("out/{row[2]}") == Peers.responses[row[0]][0].body
      }
    }
  })
}

test "of two runs into one folder, one is refused" {
  with_tool(() => {
    serve_small_site()
    codes = tasks.map_index(2, _ => salvage("--budget 50").exit_code)
    expect codes.count(code => code == 0) == 1 and Peers.paths.count(path => path == "/a") == 1
  })
}

// The body is shorter than the length that's given.
fn broken_off(status: Int, headers: [(Text, Text)]) -> FakeResponse {
  FakeResponse { status, headers: headers + [("content-length", "500")], body: "x".repeat(50) }
}

test "a Retry-After is honored when the page breaks off" {
  with_tool(() => {
    Peers.serve("/", [broken_off(200, [("retry-after", "10")]), html("Home")])
    expect salvage("--budget 50 --pause 0s").exit_code == 0
    expect Peers.gaps() == [0, 10] and read_file("out/pages/000000-.html") == "Home"
  })
}

test "whatever its status, a response that breaks off is followed by a pause, and isn't saved" {
  with_tool(() => {
    status = each(200, 203, 206, 301, 302, 307, 403, 404, 429, 500, 503)
    path = each("/robots.txt", "/")
    Peers.serve("/", [html("Home")])
    Peers.serve(path, [
      broken_off(status, [("retry-after", "10"), ("location", "/")]),
      html("Home"),
    ])
    _ = salvage("--budget 50 --pause 0s")

    // The client gives no headers of a redirect that breaks off, so it counts as no answer.
    pause = if 300 <= status < 400 { 2 } else { 10 }
    at = Peers.paths.find(path) else panic("it's always requested")
    if Peers.gaps().get(at) is some(gap) { expect gap == pause }
    expect (read_file("out/pages/000000-.html") else "Home") == "Home"
  })
}

test "a body that comes too slowly is given up at the timeout, and its Retry-After is honored" {
  with_tool(() => {
    Peers.serve("/robots.txt", [html("")])
    slow = scenarios.Behavior {
      headers: [("retry-after", "100")],
      body: "x".repeat(5000),
      send_duration: 60s,
    }

    scenarios.set_peer_behavior("forum", slow)
    run = salvage("--budget 50 --timeout 10s --time-limit 100s")
    expect run.exit_code == 1 and run.stderr.contains("the time limit was reached")
    expect Peers.paths == ["/robots.txt"]
  })
}

// The response with its body sent as `bytes`, in this Content-Encoding.
fn encoded(response: FakeResponse, coding: Str, bytes: [u8]) -> FakeResponse {
  headers = response.headers + [("content-encoding", copy coding)]
  FakeResponse { ..response, headers, binary_body: copy bytes }
}

fn gzipped(response: FakeResponse) -> FakeResponse {
  encoded(response, "gzip", gzip.compress(response.body))
}

test "a site that sends gzip unasked is read, and its crawl delay is kept" {
  with_tool(() => {
    Peers.serve("/robots.txt", [gzipped(FakeResponse { body: "User-agent: *\nCrawl-delay: 1" })])
    Peers.serve("/", [gzipped(html("<a href=/a>Link</a>"))])
    Peers.serve("/a", [gzipped(html("Apples"))])
    expect salvage("--budget 5 --pause 0s").exit_code == 0
    expect Peers.gaps() == [1, 1] and read_file("out/pages/000001-a.html") == "Apples"
  })
}

test "a page is saved unpacked, however its encoding is named" {
  with_tool(() => {
    (plain, once) = (copy "Apples".bytes, gzip.compress("Apples"))
    (coding, bytes): (Str, List<u8>) = each(
      ("gzip", once),
      ("X-GZip", once),
      ("identity, gzip", once),
      ("gzip, gzip", gzip.compress(once)),
      ("gzip", gzip.compress("App") + gzip.compress("les")),
      ("identity", plain),
      ("none", plain),
      ("UTF-8", plain),
    )

    Peers.serve("/", [encoded(html(""), coding, bytes)])
    expect salvage("--budget 5").exit_code == 0
    expect read_file("out/pages/000000-.html") == "Apples"
  })
}

test "a .gz file stays packed once, whatever the server calls it" {
  with_tool(() => {
    file = gzip.compress("Apples")
    (path, media_type): (Str, Text) = each(
      ("/a.gz", "application/gzip"),
      ("/a.tar.gz", "application/x-tar"),
      ("/get", "application/x-gzip"),
    )

    download = FakeResponse { headers: [("content-type", media_type)], binary_body: file }
    Peers.serve("/", [html("<a href={path}>Download</a>")])
    Peers.serve(path, [
      each(
        download,
        encoded(download, "gzip", file),
        encoded(download, "gzip", gzip.compress(file)),
      ),
    ])

    expect salvage("--budget 5").exit_code == 0
    expect read_file_bytes("out/{rows_of("addresses.csv")[1][2]}") == file
  })
}

// A response that can't be unpacked, and a word from the reason.
fn unreadable(text: Str) -> (FakeResponse, Str) {
  packed = gzip.compress(text)
  var flipped = copy packed
  flipped[packed.size - 6] ^= 1
  (coding, bytes, reason): (Str, List<u8>, Str) = each(
    ("gzip", copy packed[..packed.size - 10], "truncated"),
    ("gzip", flipped, "checksum"),
    ("gzip", copy text.bytes, "gzip"),
    ("br", packed, "br"),
    ("compress, gzip", packed, "compress"),
  )

  (encoded(html(""), coding, bytes), reason)
}

test "a page that can't be unpacked is failed with the reason, and its Retry-After is honored" {
  with_tool(() => {
    (response, reason) = unreadable("All about apples and pears")
    Peers.serve("/", [html("<a href=/a>One</a><a href=/b>Two</a>")])
    Peers.serve("/a", [
      FakeResponse { ..response, headers: response.headers + [("retry-after", "10")] },
    ])

    expect salvage("--budget 50").exit_code == 0
    row = rows_of("addresses.csv")[1]
    expect row[1] == "failed" and row[2].contains(reason) and Peers.gaps()[2] == 10
  })
}

test "a robots.txt that can't be unpacked counts as one that can't be fetched" {
  with_tool(() => {
    (response, reason) = unreadable("User-agent: *\nCrawl-delay: 1")
    Peers.serve("/robots.txt", [response])
    run = salvage("--budget 50")
    expect run.exit_code == 1 and run.stderr.contains(reason)
    expect Peers.paths.all(path => path == "/robots.txt")
  })
}

test "a robots.txt that comes as a .gz file isn't taken for an empty one" {
  with_tool(() => {
    file = FakeResponse { headers: [("content-type", "application/gzip")], body: "Crawl-delay: 1" }
    Peers.serve("/robots.txt", [gzipped(file)])
    expect salvage("--budget 50").exit_code == 1 and Peers.paths == ["/robots.txt"]
  })
}

// From its `first` request on, the site answers `length` of them with the notice.
fn serve_spell(notice: FakeResponse, first: Int, length: Int) {
  Peers.serve("/", [html("<a href=a>One</a><a href=b>Two</a><a href=c>Three</a>")])
  Peers.serve("/a", [html("Apples")])
  Peers.serve("/b", [html("Pears")])
  Peers.serve("/c", [html("Plums")])
  Peers.spell = Spell { notice, first, length }
}

test "a spell slows the run as a 503 does, and leaves nothing behind" {
  with_tool(() => {
    serve_spell(FakeResponse { ..html("Too busy"), status: each(200, 403, 500, 503) }, 4, 9)
    run = salvage("--budget 50 --pause 0s")
    expect run.stdout.ends_with("4 addresses: 4 saved, 0 aliased, 0 failed, 0 skipped.\n")
    expect run.stderr.count("the site has stopped showing its pages") == 1

    waits = Peers.gaps()[5..12]
    expect waits.is_sorted() and waits[0] >= 2 and waits[5..] == [60, 60]
    files = rows_of("index.csv").split_off(1).map(row => read_file("out/{row[1]}") else "")
    expect files.sorted() == ["Apples", "Pears", "Plums"]
  })
}

test "if the run ends in a spell, the notice isn't saved, and the report says why" {
  with_tool(() => {
    serve_spell(FakeResponse { ..html("Too busy"), status: each(200, 403, 500) }, 4, 1000)
    run = salvage(each("--budget 8", "--budget 50 --time-limit 1m"))
    expect run.exit_code == 0 and run.stdout.contains("The site had stopped showing its pages")
    expect read_file("out/report.txt")?.starts_with(run.stdout) == true
    expect rows_of("addresses.csv").map(row => row[1]) == ["saved", "saved", "skipped", "skipped"]
    expect rows_of("index.csv").size == 2 and read_file("out/pages/000002-b.html") is none
  })
}

test "whatever fails in a spell, what's listed as saved is there" {
  with_tool(() => {
    serve_spell(html("Too busy"), 4, 4)
    set_peer_deadline("forum", 0s)
    _ = simulate(() => salvage("--budget 14 --pause 0s"))
    expect Peers.paths.size <= 14
    if read_file("out/addresses.csv") is none { return }
    for row in rows_of("addresses.csv") {
      if row[1] == "saved" { expect read_file("out/{row[2]}") is not none }
    }
  })
}

fn serve_fruit() { serve_spell(html(""), 0, 0) }

fn statuses() -> List<Text> { rows_of("addresses.csv").map(row => row[1]) }

fn files() -> Map<Text, List<u8>> { main_host().edit_disk(disk => disk.files) }

test "a rescue carries on within one budget, and the message covers all of it" {
  with_tool(() => {
    serve_fruit()
    expect not salvage("--budget 3 --resume").stdout.contains("This run")
    tables = ["addresses.csv", "aliases.csv", "index.csv"].map(name => rows_of(name))
    expect salvage(each("--budget 3 --resume", "--budget 2 --resume")) == CommandResult {
      stdout: "Stopped after 3 requests: the request budget ran out.\n"
        + "4 addresses: 2 saved, 0 aliased, 0 failed, 2 skipped.\nThis run made 0 requests.\n",
    }

    expect ["addresses.csv", "aliases.csv", "index.csv"].map(name => rows_of(name)) == tables
    expect salvage("--budget 50 --resume") == CommandResult {
      stdout: "Stopped after 6 requests: nothing more was worth a request.\n"
        + "4 addresses: 4 saved, 0 aliased, 0 failed, 0 skipped.\nThis run made 3 requests.\n",
    }

    expect Peers.paths == ["/robots.txt", "/", "/a", "/robots.txt", "/b", "/c"]
  })
}

test "a rescue whose budget went on robots.txt writes its reports when it's resumed" {
  with_tool(() => {
    Peers.serve("/robots.txt", [FakeResponse { status: 500 }])
    expect salvage("--budget 2").exit_code == 1 and read_file("out/addresses.csv") is none
    expect salvage("--budget 2 --resume").exit_code == 1 and Peers.paths.size == 2
    expect rows_of("addresses.csv") == [["/", "skipped", "the request budget ran out", ""]]
  })
}

test "a pause holds into the next run, and the time in between counts" {
  with_tool(() => {
    serve_fruit()
    (asked, delay, pause) = each((100, 0, 0), (0, 100, 0), (0, 0, 100))
    Peers.serve("/", [FakeResponse { headers: [("retry-after", "{asked}")] }])
    Peers.serve("/robots.txt", [FakeResponse { body: "User-agent: *\nCrawl-delay: {delay}" }])

    _ = salvage("--budget 2")
    between = each(0, 60, 120)
    wait(1s * between)
    _ = salvage("--budget 3 --resume --pause {pause}s")
    expect Peers.paths[2] == "/robots.txt" and Peers.gaps()[1] == max(between, 100)
  })
}

test "a clock that's set back doesn't lengthen a pause beyond what was asked" {
  with_tool(() => {
    Peers.serve("/", [FakeResponse { headers: [("retry-after", "100")] }])
    _ = salvage("--budget 2")
    scenarios.move_clock(-24h)
    _ = salvage("--budget 3 --resume")
    expect Peers.gaps()[1] == 100
  })
}

test "a request that's under way at a stop is counted, paced and made again" {
  with_tool(() => {
    serve_fruit()
    Peers.serve("/robots.txt", [FakeResponse { body: "User-agent: *\nCrawl-delay: 10" }])
    Peers.serve("/a", [FakeResponse { ..html("Apples"), delay_ms: 20_000 }, html("Apples")])
    process = start_command("{site()}/ out --budget 6")
    wait(25.5s)
    process.signal(each(:kill, :int))
    _ = process.wait_for_exit(1s)
    expect salvage("--budget 6 --resume").stdout.starts_with("Stopped after 6 requests")
    expect Peers.paths == ["/robots.txt", "/", "/a", "/robots.txt", "/a", "/b"]
    expect Peers.gaps() == [10, 10, 15, 10, 10]
  })
}

test "a Retry-After is honored after Ctrl-C in its body" {
  with_tool(() => {
    Peers.serve("/robots.txt", [html("")])
    slow = scenarios.Behavior {
      headers: [("retry-after", "100")],
      body: "x".repeat(5000),
      send_duration: 30s,
    }

    scenarios.set_peer_behavior("forum", slow)
    process = start_command("{site()}/ out --budget 50")
    wait(15s)
    process.signal(:int)
    expect process.wait_for_exit(1s) == 130
    expect salvage("--budget 50 --resume --time-limit 90s").stdout.contains("made 0 requests")
  })
}

// Checks that the command is refused with these words, and does nothing.
fn expect_refusal(command: Str, words: Str) {
  (files_before, requests) = (files(), Peers.paths.size)
  run = run_command("{command} --budget 50")
  expect run.exit_code == 2 and run.stderr.contains(words)
  expect files() == files_before and Peers.paths.size == requests
}

test "a rescue is only carried on when that's asked for, and from its own start" {
  with_tool(() => {
    serve_fruit()
    _ = salvage("--budget 3")
    expect_refusal("{site()}/ out", "--resume")
    expect_refusal("{site()}/a out --resume", "started from {site()}/,")
  })
}

test "a folder with anything but a whole rescue is refused" {
  with_tool(() => {
    serve_fruit()
    _ = salvage("--budget 3")
    var record = read_file_bytes("out/rescue.record") else panic("every rescue has a record")
    record[record.size / 2] ^= 1
    scenarios.write_file("out/rescue.record", each(record, []))
    expect_refusal("{site()}/ out --resume", "damaged")
    scenarios.remove_file("out/rescue.record")
    expect_refusal(each("{site()}/ out --resume", "{site()}/ out"), "holds no rescue")
  })
}

test "a folder that another run is using is refused, and that run goes on unharmed" {
  with_tool(() => {
    serve_fruit()
    process = start_command("{site()}/ out --budget 50 --pause 1m")
    wait(90s)
    expect_refusal("{site()}/ out --resume", "another run")
    expect process.wait_for_exit(5m) == 0 and statuses() == ["saved", "saved", "saved", "saved"]
  })
}

test "the earlier robots.txt stays in force unless a new one has a User-agent line" {
  with_tool(() => {
    serve_fruit()
    Peers.serve("/robots.txt", [
      FakeResponse { body: "User-agent: *\nDisallow: /b\nCrawl-delay: 5" },
    ])
    _ = salvage("--budget 2")
    notice = FakeResponse { ..html("Too busy"), status: each(200, 403, 404, 500) }
    Peers.serve("/robots.txt", [each(notice, redirect("https://new.example/robots.txt"))])
    expect salvage("--budget 50 --resume").exit_code == 0
    expect statuses() == ["saved", "saved", "skipped", "saved"]
    expect Peers.gaps().all(gap => gap == 5)
  })
}

test "a spell's pauses go on doubling in the next run" {
  with_tool(() => {
    serve_spell(FakeResponse { ..html("Too busy"), status: each(200, 403) }, 4, 7)
    _ = salvage("--budget 50 --pause 0s --time-limit 10s")
    first_run = Peers.paths.size
    _ = salvage("--budget 50 --pause 0s --resume")
    expect Peers.paths[first_run] == "/robots.txt"
    expect Peers.gaps()[first_run - 3..first_run + 2] == [2, 4, 8, 0, 16]
    expect statuses() == ["saved", "saved", "saved", "saved"]
  })
}

// The folder's pages and copies, by their paths in it.
fn page_files() -> Map<Text, List<u8>> {
  var found = Map<Text, List<u8>>()
  for path, bytes in files() {
    file = path.cut_text("out/").1 else continue
    if file.contains("/") { found[file] = bytes }
  }

  found
}

fn expect_all_saved_and_listed() {
  saved = rows_of("addresses.csv").map(row => row[2])
  expect statuses().all(status => status == "saved")
  expect rows_of("index.csv").map(row => row[1]).sorted() == saved
  expect page_files().keys().sorted() == saved
}

test "whatever stops a run, the next keeps its pages, its pauses and its count, and finishes" {
  with_tool(() => {
    serve_fruit()
    Peers.serve("/robots.txt", [FakeResponse { body: "User-agent: *\nCrawl-delay: 5" }])
    Peers.serve("/a", [html("Apples"), html("Other apples")])
    set_peer_deadline("forum", 0s)
    _ = simulate(() => salvage("--budget 50 --pause 0s --resume"))
    (before, first_run) = (page_files(), Peers.paths.size)
    run = salvage("--budget 50 --pause 0s --resume")
    expect run.exit_code == 0 and Peers.paths.size - first_run <= 5
    expect_all_saved_and_listed()
    for file, bytes in before {
      if not file.contains("/.") { expect page_files()[file] == bytes }
    }

    counted = run.stdout.split(' ').get(2)?.to_int() else panic("the message gives the count")
    expect counted >= Peers.paths.size
    if Peers.paths.find("/") is some(at) { expect Peers.gaps()[at - 1..].all(gap => gap >= 5) }
  })
}

test "whatever stops a run in a spell, the next leaves no notice" {
  with_tool(() => {
    serve_spell(html("Too busy"), 5, 8)
    set_peer_deadline("forum", 0s)
    _ = salvage("--budget 3 --pause 0s")
    _ = simulate(only: [:crash], () => salvage("--budget 50 --pause 0s --resume"))
    expect salvage("--budget 50 --pause 0s --resume").exit_code == 0
    expect_all_saved_and_listed()
    expect page_files().all((_, bytes) => not bytes.contains("Too busy"))
  })
}

test "a record that has lost the entries of saved pages is refused" {
  with_tool(() => {
    serve_fruit()
    _ = salvage("--budget 50")
    record = read_file_bytes("out/rescue.record") else panic("every rescue has a record")
    scenarios.write_file("out/rescue.record", record[..record.size / 2])
    expect_refusal("{site()}/ out --resume", "damaged")
  })
}

test "a page whose file is missing or cut short isn't saved until it has been fetched again" {
  with_tool(() => {
    serve_fruit()
    _ = salvage("--budget 50")
    before = page_files()
    scenarios.remove_file(each("out/pages/000000-.html", "out/pages/000001-a.html"))
    scenarios.write_file("out/pages/000003-c.html", each("", "Plum"))
    expect salvage(each("--budget 5 --resume", "--budget 6 --resume")).stdout.contains("2 saved")
    expect statuses()[3] == "skipped" and rows_of("index.csv").size == 2
    expect salvage("--budget 50 --resume").stdout.contains("This run made 3 requests")
    expect_all_saved_and_listed()
    expect before.all((file, bytes) => page_files()[file] == bytes)
  })
}

test "a file that's put back before any request, or that's only been edited, isn't fetched again" {
  with_tool(() => {
    serve_fruit()
    _ = salvage("--budget 50")
    scenarios.remove_file("out/pages/000001-a.html")
    _ = salvage("--budget 5 --resume")
    scenarios.write_file("out/pages/000001-a.html", each("Apples", "Apples, with a note"))
    expect salvage("--budget 50 --resume").stdout.contains("This run made 1 request")
    expect_all_saved_and_listed()
  })
}

test "whatever stops the run, a lost page that comes back under another name has one file" {
  with_tool(() => {
    serve_fruit()
    Peers.serve("/a", [html("Apples"), FakeResponse { body: "Apples" }])
    _ = salvage("--budget 50")
    scenarios.write_file("out/pages/000001-a.html", "")
    _ = simulate(only: [:crash], () => salvage("--budget 50 --resume"))
    expect salvage("--budget 50 --resume").exit_code == 0
    expect_all_saved_and_listed()
    expect read_file("out/pages/000001-a.bin") == "Apples"
  })
}

test "each text gets one line, which counts the addresses that have its detail" {
  with_tool(() => {
    serve_small_site()
    run = salvage("--budget 50 --exclude /a --exclude -x --exclude d --exclude /pr --exclude /a")
    expect run == CommandResult {
      stdout: "Stopped after 2 requests: nothing more was worth a request.\n"
        + "7 addresses: 1 saved, 0 aliased, 0 failed, 6 skipped.\n"
        + "--exclude /a left out 1 address.\n--exclude -x left out 0 addresses.\n"
        + "--exclude d left out 2 addresses.\n--exclude /pr left out 0 addresses.\n",
    }

    expect read_file("out/report.txt")?.starts_with(run.stdout) == true
    expect rows_of("addresses.csv")[1] == ["/a", "skipped", "excluded by --exclude /a", "/"]
  })
}

test "a text that's empty or excludes the start is refused" {
  with_tool(() => {
    serve_fruit()
    if each(false, true) { _ = salvage("--budget 3") }
    expect_refusal("{site()}/ out --resume --exclude /a --exclude=", "empty")
    expect_refusal("{site()}/ out --resume --exclude /a --exclude /", "URL itself")
    expect_refusal("{site()} out --resume --exclude /", "URL itself")
    expect_refusal("{site()}/board?b=3 out --resume --exclude b=3", "--exclude b=3 would")
  })
}

test "the reports go by this run's texts, even if it can make no request" {
  with_tool(() => {
    serve_fruit()
    _ = salvage("--budget 3 --exclude /b")
    expect salvage("--budget 3 --resume --exclude /c").stdout
      .ends_with("2 skipped.\n--exclude /c left out 1 address.\nThis run made 0 requests.\n")
    expect rows_of("addresses.csv")[2..].map(row => row[2])
      == ["the request budget ran out", "excluded by --exclude /c"]
    expect not salvage("--budget 3 --resume").stdout.contains("--exclude")
    expect read_file("out/addresses.csv")?.contains("--exclude") == false
    expect salvage("--budget 50 --resume").exit_code == 0
    expect_all_saved_and_listed()
  })
}

test "robots.txt is read whatever is excluded, so that its pauses are honored" {
  with_tool(() => {
    Peers.serve("/robots.txt", [redirect("/rules.txt")])
    Peers.serve("/rules.txt", [FakeResponse { body: "Crawl-delay: 5" }])
    Peers.serve("/", [html("<a href=/rules.txt>Rules</a>")])
    expect salvage("--budget 50 --exclude .txt").stdout.contains("left out 1 address.")
    expect Peers.paths == ["/robots.txt", "/rules.txt", "/"] and Peers.gaps().last() == 5
  })
}

test "whatever stops a run, it requests nothing that's excluded, and the next can save that" {
  with_tool(() => {
    serve_fruit()
    _ = salvage("--budget 2")
    _ = simulate(only: [:crash], () => salvage("--budget 50 --resume --exclude /b"))
    expect not Peers.paths.has("/b")
    expect salvage("--budget 50 --resume").exit_code == 0
    expect_all_saved_and_listed()
  })
}

const usual_options = "--budget 4000 --pause 0s --resume"

test "a loop of redirects is followed twice, and then failed" {
  with_tool(() => {
    Peers.serve("/", [html(`<a href="/a">Apples</a>`)])
    Peers.serve("/a", [redirect("/b")])
    Peers.serve("/b", [redirect("/a")])
    expect salvage(usual_options).exit_code == 0
    expect Peers.paths == ["/robots.txt", "/", "/a", "/b", "/a", "/b"]
    expect statuses() == ["saved", "failed", "failed"]
    expect rows_of("addresses.csv")[1..].all(row => row[2] == "too many redirects")
  })
}

test "the page at the end of a chain is saved, and up to 20 hops are its aliases" {
  with_tool(() => {
    hops = each(20, 21)
    Peers.serve("/", [html("<a href=\"/hop?n={hops}\">Apples</a>")])
    for n in 1..=hops { Peers.serve("/hop?n={n}", [redirect("/hop?n={n - 1}")]) }
    Peers.serve("/hop?n=0", [html("<p>All about apples")])
    expect salvage(usual_options).exit_code == 0

    rows = rows_of("addresses.csv")
    expect rows.size == hops + 2 and rows[hops + 1][..2] == ["/hop?n=0", "saved"]
    expect rows_of("aliases.csv").map(row => "{row[0]} {row[2]}")
      == List.filled_by(20, i => "/hop?n={20 - i} /hop?n=0")
    if hops == 21 {
      expect rows[1][..3] == ["/hop?n=21", "failed", "too many redirects"]
    }
  })
}

test "robots.txt is read behind five redirects, and taken to be missing behind six" {
  with_tool(() => {
    (hops, requests, status, detail): (Int, Int, Text, Text) =
      each((5, 7, "skipped", "disallowed by robots.txt"), (6, 8, "saved", "pages/000001-a.html"))

    Peers.serve("/", [html(`<a href="/a">Apples</a>`)])
    Peers.serve("/a", [html("<p>All about apples")])
    Peers.serve("/robots.txt", [redirect("/r1")])
    for n in 1..hops { Peers.serve("/r{n}", [redirect("/r{n + 1}")]) }
    Peers.serve("/r{hops}", [FakeResponse { body: "User-agent: *\nDisallow: /a" }])
    expect salvage(usual_options).exit_code == 0
    expect Peers.paths.size == requests and not Peers.paths.has("/r6")
    expect rows_of("addresses.csv")[1] == ["/a", status, detail, "/"]
  })
}

test "a spell's pauses go on doubling across the redirects that renew a session code" {
  with_tool(() => {
    (home, busy) = (html("<a href=a>One</a><a href=b>Two</a>"), html("Too busy"))
    Peers.serve("/", [home, redirect("/?sid=1")])
    Peers.serve("/?sid=1", [busy, busy, busy, busy, home])
    Peers.serve("/a", [busy, html("Apples")])
    Peers.serve("/b", [busy, html("Pears")])
    expect salvage(usual_options).exit_code == 0
    expect Peers.paths[4..8] == ["/", "/?sid=1", "/", "/?sid=1"]
    expect Peers.gaps()[4..14] == [0, 2, 0, 4, 0, 8, 0, 16, 0, 0]
  })
}

test "what a run lets in is reported under its number, even if it can make no request" {
  with_tool(() => {
    serve_fruit()
    _ = salvage("--budget 50 --exclude /b")
    _ = salvage("--budget 4 --resume")
    expect read_file("out/report.txt")?.contains("/b (let in by run 2)") == true

    // That run didn't get as far as robots.txt, so the next has the same number.
    _ = salvage("--budget 50 --resume")
    expect read_file("out/report.txt")?.contains("/b (let in by run 2)") == true
  })
}
