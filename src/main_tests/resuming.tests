// Carrying a rescue on after a stop, or after its files have been lost.
import server/scenarios { CommandResult, FakeResponse, Peers, read_file, set_peer_deadline }
import ./fake_site {
  FakeSite, expect_all_saved_and_listed, html, page_files, rows_of, salvage, serve_fruit, statuses,
  with_tool,
}

with scenarios
with Peers = FakeSite {}

test "a rescue carries on within one budget, and the message covers all of it" {
  with_tool(() => {
    serve_fruit()
    expect not salvage("--budget 3 --resume").stdout.contains("This run")
    tables = ["addresses.csv", "aliases.csv", "index.csv"].map(name => rows_of(name))
    expect salvage(each("--budget 3 --resume", "--budget 2 --resume")) == CommandResult {
      stdout: "Stopped after 3 requests: the request budget ran out.\n"
        + "4 addresses: 2 saved, 0 aliased, 0 failed, 2 skipped.\nThis run made 0 requests.\n",
    }

    expect ["addresses.csv", "aliases.csv", "index.csv"].map(name => rows_of(name)) == tables
    expect salvage("--budget 50 --resume") == CommandResult {
      stdout: "Stopped after 6 requests: nothing more was worth a request.\n"
        + "4 addresses: 4 saved, 0 aliased, 0 failed, 0 skipped.\nThis run made 3 requests.\n",
    }

    expect Peers.paths == ["/robots.txt", "/", "/a", "/robots.txt", "/b", "/c"]
  })
}

test "a rescue whose budget went on robots.txt writes its reports when it's resumed" {
  with_tool(() => {
    Peers.serve("/robots.txt", [FakeResponse { status: 500 }])
    expect salvage("--budget 2").exit_code == 1 and read_file("out/addresses.csv") is none
    expect salvage("--budget 2 --resume").exit_code == 1 and Peers.paths.size == 2
    expect rows_of("addresses.csv") == [["/", "skipped", "the request budget ran out", ""]]
  })
}

test "whatever stops a run, the next keeps its pages, its pauses and its count, and finishes" {
  with_tool(() => {
    serve_fruit()
    Peers.serve("/robots.txt", [FakeResponse { body: "User-agent: *\nCrawl-delay: 5" }])
    Peers.serve("/a", [html("Apples"), html("Other apples")])
    set_peer_deadline("forum", 0s)
    _ = simulate(() => salvage("--budget 50 --pause 0s --resume"))
    (before, first_run) = (page_files(), Peers.paths.size)
    run = salvage("--budget 50 --pause 0s --resume")
    expect run.exit_code == 0 and Peers.paths.size - first_run <= 5
    expect_all_saved_and_listed()
    for file, bytes in before {
      if not file.contains("/.") { expect page_files()[file] == bytes }
    }

    counted = run.stdout.split(' ').get(2)?.to_int() else panic("the message gives the count")
    expect counted >= Peers.paths.size
    if Peers.paths.find("/") is some(at) { expect Peers.gaps()[at - 1..].all(gap => gap >= 5) }
  })
}

test "a page whose file is missing or cut short isn't saved until it has been fetched again" {
  with_tool(() => {
    serve_fruit()
    _ = salvage("--budget 50")
    before = page_files()
    scenarios.remove_file(each("out/pages/000000-.html", "out/pages/000001-a.html"))
    scenarios.write_file("out/pages/000003-c.html", each("", "Plum"))
    expect salvage(each("--budget 5 --resume", "--budget 6 --resume")).stdout.contains("2 saved")
    expect statuses()[3] == "skipped" and rows_of("index.csv").size == 2
    expect salvage("--budget 50 --resume").stdout.contains("This run made 3 requests")
    expect_all_saved_and_listed()
    expect before.all((file, bytes) => page_files()[file] == bytes)
  })
}

test "a file that's put back before any request, or that's only been edited, isn't fetched again" {
  with_tool(() => {
    serve_fruit()
    _ = salvage("--budget 50")
    scenarios.remove_file("out/pages/000001-a.html")
    _ = salvage("--budget 5 --resume")
    scenarios.write_file("out/pages/000001-a.html", each("Apples", "Apples, with a note"))
    expect salvage("--budget 50 --resume").stdout.contains("This run made 1 request")
    expect_all_saved_and_listed()
  })
}

test "whatever stops the run, a lost page that comes back under another name has one file" {
  with_tool(() => {
    serve_fruit()
    Peers.serve("/a", [html("Apples"), FakeResponse { body: "Apples" }])
    _ = salvage("--budget 50")
    scenarios.write_file("out/pages/000001-a.html", "")
    _ = simulate(only: [:crash], () => salvage("--budget 50 --resume"))
    expect salvage("--budget 50 --resume").exit_code == 0
    expect_all_saved_and_listed()
    expect read_file("out/pages/000001-a.bin") == "Apples"
  })
}
