// Reading robots.txt when it fails, has moved or has changed.
import server/scenarios { CommandResult, FakeResponse, Peers }
import ./fake_site {
  FakeSite, html, redirect, rows_of, salvage, serve_fruit, statuses, usual_options, with_tool,
}

with scenarios
with Peers = FakeSite {}

test "nothing is requested while the pauses are unknown, and the run can be resumed" {
  with_tool(() => {
    down = FakeResponse { status: 503 }
    Peers.serve("/robots.txt", [down, down, down, redirect("/rules.txt")])
    Peers.serve("/rules.txt", [FakeResponse { body: "Crawl-delay: 5" }])
    Peers.serve("/", [html("Home")])
    expect salvage("--budget 50") == CommandResult {
      exit_code: 1,
      stderr: "salvage: can't learn the site's pauses from robots.txt: HTTP 503\n",
    }

    expect salvage("--budget 50").exit_code == 2
    expect salvage("--budget 50 --resume").exit_code == 0
    expect Peers.paths[3..] == ["/robots.txt", "/rules.txt", "/"] and Peers.gaps().last() == 5
  })
}

test "a site that has moved is named" {
  with_tool(() => {
    Peers.serve("/robots.txt", [redirect("https://new.example/robots.txt")])
    run = salvage("--budget 50")
    expect run.exit_code == 1 and run.stderr.contains("it has moved to https://new.example/")
  })
}

test "robots.txt isn't taken to be missing because its new address has a query" {
  with_tool(() => {
    Peers.serve("/robots.txt", [redirect("https://new.example/robots.txt?from=forum")])
    expect salvage("--budget 50").exit_code == 1 and Peers.paths == ["/robots.txt"]
  })
}

test "robots.txt is read behind five redirects, and taken to be missing behind six" {
  with_tool(() => {
    (hops, requests, status, detail): (Int, Int, Text, Text) =
      each((5, 7, "skipped", "disallowed by robots.txt"), (6, 8, "saved", "pages/000001-a.html"))

    Peers.serve("/", [html(`<a href="/a">Apples</a>`)])
    Peers.serve("/a", [html("<p>All about apples")])
    Peers.serve("/robots.txt", [redirect("/r1")])
    for n in 1..hops { Peers.serve("/r{n}", [redirect("/r{n + 1}")]) }
    Peers.serve("/r{hops}", [FakeResponse { body: "User-agent: *\nDisallow: /a" }])
    expect salvage(usual_options).exit_code == 0
    expect Peers.paths.size == requests and not Peers.paths.has("/r6")
    expect rows_of("addresses.csv")[1] == ["/a", status, detail, "/"]
  })
}

test "the earlier robots.txt stays in force unless a new one has a User-agent line" {
  with_tool(() => {
    serve_fruit()
    Peers.serve("/robots.txt", [
      FakeResponse { body: "User-agent: *\nDisallow: /b\nCrawl-delay: 5" },
    ])
    _ = salvage("--budget 2")
    notice = FakeResponse { ..html("Too busy"), status: each(200, 403, 404, 500) }
    Peers.serve("/robots.txt", [each(notice, redirect("https://new.example/robots.txt"))])
    expect salvage("--budget 50 --resume").exit_code == 0
    expect statuses() == ["saved", "saved", "skipped", "saved"]
    expect Peers.gaps().all(gap => gap == 5)
  })
}
