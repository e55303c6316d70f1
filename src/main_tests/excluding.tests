// Runs with --exclude.
import server/scenarios { CommandResult, FakeResponse, Peers, read_file }
import ./fake_site {
  FakeSite, expect_all_saved_and_listed, expect_refusal, html, redirect, rows_of, salvage,
  serve_fruit, serve_small_site, site, with_tool,
}

with scenarios
with Peers = FakeSite {}

test "each text gets one line, which counts the addresses that have its detail" {
  with_tool(() => {
    serve_small_site()
    run = salvage("--budget 50 --exclude /a --exclude -x --exclude d --exclude /pr --exclude /a")
    expect run == CommandResult {
      stdout: "Stopped after 2 requests: nothing more was worth a request.\n"
        + "7 addresses: 1 saved, 0 aliased, 0 failed, 6 skipped.\n"
        + "--exclude /a left out 1 address.\n--exclude -x left out 0 addresses.\n"
        + "--exclude d left out 2 addresses.\n--exclude /pr left out 0 addresses.\n",
    }

    expect read_file("out/report.txt")?.starts_with(run.stdout) == true
    expect rows_of("addresses.csv")[1] == ["/a", "skipped", "excluded by --exclude /a", "/"]
  })
}

test "a text that's empty or excludes the start is refused" {
  with_tool(() => {
    serve_fruit()
    if each(false, true) { _ = salvage("--budget 3") }
    expect_refusal("{site()}/ out --resume --exclude /a --exclude=", "empty")
    expect_refusal("{site()}/ out --resume --exclude /a --exclude /", "URL itself")
    expect_refusal("{site()} out --resume --exclude /", "URL itself")
    expect_refusal("{site()}/board?b=3 out --resume --exclude b=3", "--exclude b=3 would")
  })
}

test "the reports go by this run's texts, even if it can make no request" {
  with_tool(() => {
    serve_fruit()
    _ = salvage("--budget 3 --exclude /b")
    expect salvage("--budget 3 --resume --exclude /c").stdout
      .ends_with("2 skipped.\n--exclude /c left out 1 address.\nThis run made 0 requests.\n")
    expect rows_of("addresses.csv")[2..].map(row => row[2])
      == ["the request budget ran out", "excluded by --exclude /c"]
    expect not salvage("--budget 3 --resume").stdout.contains("--exclude")
    expect read_file("out/addresses.csv")?.contains("--exclude") == false
    expect salvage("--budget 50 --resume").exit_code == 0
    expect_all_saved_and_listed()
  })
}

test "robots.txt is read whatever is excluded, so that its pauses are honored" {
  with_tool(() => {
    Peers.serve("/robots.txt", [redirect("/rules.txt")])
    Peers.serve("/rules.txt", [FakeResponse { body: "Crawl-delay: 5" }])
    Peers.serve("/", [html("<a href=/rules.txt>Rules</a>")])
    expect salvage("--budget 50 --exclude .txt").stdout.contains("left out 1 address.")
    expect Peers.paths == ["/robots.txt", "/rules.txt", "/"] and Peers.gaps().last() == 5
  })
}

test "whatever stops a run, it requests nothing that's excluded, and the next can save that" {
  with_tool(() => {
    serve_fruit()
    _ = salvage("--budget 2")
    _ = simulate(only: [:crash], () => salvage("--budget 50 --resume --exclude /b"))
    expect not Peers.paths.has("/b")
    expect salvage("--budget 50 --resume").exit_code == 0
    expect_all_saved_and_listed()
  })
}
