// How a run ends early: by its budget, its time limit, Ctrl-C or a fault.
import server/scenarios { FakeResponse, Peers, read_file, set_peer_deadline, start_command, wait }
import ./fake_site { FakeSite, rows_of, salvage, serve_small_site, site, with_tool }

with scenarios
with Peers = FakeSite {}

test "what the budget doesn't reach is skipped" {
  with_tool(() => {
    serve_small_site()
    expect salvage("--budget 2").exit_code == 0
    expect Peers.paths == ["/robots.txt", "/"]
    expect rows_of("addresses.csv")[1] == ["/a", "skipped", "the request budget ran out", "/"]
  })
}

test "the time limit ends the run" {
  with_tool(() => {
    serve_small_site()
    expect salvage("--budget 50 --pause 40s --time-limit 1m").exit_code == 0
    expect rows_of("addresses.csv")[1] == ["/a", "skipped", "the time limit was reached", "/"]
  })
}

test "Ctrl-C in a pause sends nothing more, and leaves the reports" {
  with_tool(() => {
    serve_small_site()
    process = start_command("{site()}/ out --budget 50 --pause 1m")
    wait(90s)
    process.signal(:int)
    expect process.wait_for_exit(1s) == 130
    expect Peers.paths == ["/robots.txt", "/"]
    expect rows_of("addresses.csv")[1] == ["/a", "skipped", "the run was interrupted", "/"]
  })
}

test "whatever fails, the budget and the pauses are kept, and what's listed as saved is there" {
  with_tool(() => {
    serve_small_site()
    Peers.serve("/robots.txt", [FakeResponse { body: "Crawl-delay: 5" }])

    // Otherwise the fake site may see a request up to 30 s after it was sent.
    set_peer_deadline("forum", 0s)
    _ = simulate(() => salvage("--budget 5 --pause 0s"))
    expect Peers.paths.size <= 5
    for i, path in Peers.paths {
      if path != "/robots.txt" { expect Peers.times[i] - Peers.times[i - 1] >= 5s }
    }

    if read_file("out/addresses.csv") is none { return }
    for row in rows_of("addresses.csv") {
      if row[1] == "saved" {
        expect read_file("out/{row[2]}") == Peers.responses[row[0]][0].body
      }
    }
  })
}
