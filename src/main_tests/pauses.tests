// The pauses that the site asks for, within a run and from one to the next.
import server/scenarios { FakeResponse, Peers, start_command, wait }
import ./fake_site { FakeSite, html, redirect, salvage, serve_fruit, site, with_tool }

with scenarios
with Peers = FakeSite {}

test "no option shortens the site's pauses" {
  with_tool(() => {
    busy = FakeResponse { status: 429, headers: [("retry-after", "600")] }
    Peers.serve("/robots.txt", [FakeResponse { body: "Crawl-delay: 10\nDisallow: /" }])
    Peers.serve("/", [busy, redirect("/a")])
    Peers.serve("/a", [html("Apples")])
    expect salvage("--budget 50 --pause 0s --ignore-disallow").exit_code == 0
    expect Peers.paths == ["/robots.txt", "/", "/", "/a"]
    expect Peers.gaps() == [10, 600, 10]
  })
}

test "a delay with a unit is kept, and one that can't be read is reported" {
  with_tool(() => {
    Peers.serve("/robots.txt", [FakeResponse { body: "Crawl-delay: 0,5 min\nRequest-rate: slow" }])
    Peers.serve("/", [html("Home")])
    expect salvage("--budget 50").stderr
      == `can't be sure what robots.txt means by "request-rate: slow", so check that --pause covers it`
        + "\n"
    expect Peers.gaps() == [30]
  })
}

test "a Retry-After that can't be read in full is reported, once" {
  with_tool(() => {
    (value, gap) = each(("soon", 2), ("5 Minuten", 300))
    busy = FakeResponse { status: 429, headers: [("retry-after", value)] }
    Peers.serve("/", [busy, busy, html("Home")])
    warning = salvage("--budget 50").stderr.lines().filter(line => line.contains("Retry-After"))
    expect warning.size == 1 and warning[0].contains(value) and Peers.gaps()[1] == gap
  })
}

test "a pause holds into the next run, and the time in between counts" {
  with_tool(() => {
    serve_fruit()
    (asked, delay, pause) = each((100, 0, 0), (0, 100, 0), (0, 0, 100))
    Peers.serve("/", [FakeResponse { headers: [("retry-after", "{asked}")] }])
    Peers.serve("/robots.txt", [FakeResponse { body: "User-agent: *\nCrawl-delay: {delay}" }])

    _ = salvage("--budget 2")
    between = each(0, 60, 120)
    wait(1s * between)
    _ = salvage("--budget 3 --resume --pause {pause}s")
    expect Peers.paths[2] == "/robots.txt" and Peers.gaps()[1] == max(between, 100)
  })
}

test "a clock that's set back doesn't lengthen a pause beyond what was asked" {
  with_tool(() => {
    Peers.serve("/", [FakeResponse { headers: [("retry-after", "100")] }])
    _ = salvage("--budget 2")
    scenarios.move_clock(-24h)
    _ = salvage("--budget 3 --resume")
    expect Peers.gaps()[1] == 100
  })
}

test "a request that's under way at a stop is counted, paced and made again" {
  with_tool(() => {
    serve_fruit()
    Peers.serve("/robots.txt", [FakeResponse { body: "User-agent: *\nCrawl-delay: 10" }])
    Peers.serve("/a", [FakeResponse { ..html("Apples"), delay_ms: 20_000 }, html("Apples")])
    process = start_command("{site()}/ out --budget 6")
    wait(25.5s)
    process.signal(each(:kill, :int))
    _ = process.wait_for_exit(1s)
    expect salvage("--budget 6 --resume").stdout.starts_with("Stopped after 6 requests")
    expect Peers.paths == ["/robots.txt", "/", "/a", "/robots.txt", "/a", "/b"]
    expect Peers.gaps() == [10, 10, 15, 10, 10]
  })
}

test "a Retry-After is honored after Ctrl-C in its body" {
  with_tool(() => {
    Peers.serve("/robots.txt", [html("")])
    slow = scenarios.Behavior {
      headers: [("retry-after", "100")],
      body: "x".repeat(5000),
      send_duration: 30s,
    }

    scenarios.set_peer_behavior("forum", slow)
    process = start_command("{site()}/ out --budget 50")
    wait(15s)
    process.signal(:int)
    expect process.wait_for_exit(1s) == 130
    expect salvage("--budget 50 --resume --time-limit 90s").stdout.contains("made 0 requests")
  })
}
