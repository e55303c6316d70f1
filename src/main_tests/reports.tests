// What the tables, the report and the closing message say.
import server/scenarios { CommandResult, FakeResponse, Peers, read_file }
import ./fake_site {
  FakeSite, html, rows_of, salvage, serve_fruit, serve_small_site, site, with_tool,
}

with scenarios
with Peers = FakeSite {}

test "every address is recorded as saved, aliased, failed or skipped" {
  with_tool(() => {
    serve_small_site()
    expect salvage("--budget 50") == CommandResult {
      stdout: "Stopped after 5 requests: nothing more was worth a request.\n"
        + "7 addresses: 2 saved, 1 aliased, 1 failed, 3 skipped.\n",
    }

    expect rows_of("addresses.csv").map(row => row.join("|")) == [
      "/|saved|pages/000000-.html|",
      "/a|saved|pages/000001-a.html|/",
      "/old|aliased|redirects to /a|/",
      "/dead|failed|HTTP 404|/",
      "/private|skipped|disallowed by robots.txt|/",
      "http://other.example/|skipped|on another site|/",
      "http://a b/|skipped|not a valid address|/",
    ]
    expect rows_of("aliases.csv").map(row => row.join("|"))
      == ["/old|redirects to|/a|pages/000001-a.html"]
    expect read_file("out/pages/000001-a.html") == "Apples"
  })
}

test "a copy is an alias, and is kept apart" {
  with_tool(() => {
    Peers.serve("/", [html("<a href=a>One</a><a href=b>Two</a>")])
    Peers.serve("/a", [html("<p>Apples<p>Pears")])
    Peers.serve("/b", [html("<li>Pears<li>Apples")])
    expect salvage("--budget 50").exit_code == 0
    expect rows_of("aliases.csv").map(row => row.join("|"))
      == ["/b|has the same text as|/a|pages/000001-a.html"]
    expect rows_of("index.csv")[2] == ["/b", "copies/000002-b.html"]
  })
}

test "the report accounts for an abandoned pattern" {
  with_tool(() => {
    Peers.serve("/", [html("<a href=/cal/2027>Calendar</a>")])
    for year in 2027..2099 {
      Peers.serve("/cal/{year}", [html("<h1>Events in {year}</h1><a href={year + 1}>Next</a>")])
    }

    expect salvage("--budget 50 --patience 3").exit_code == 0
    expect read_file("out/report.txt")?.replace(site(), "") == """
      Stopped after 14 requests: nothing more was worth a request.
      11 addresses: 10 saved, 0 aliased, 0 failed, 1 skipped.

      Abandoned patterns
        /cal/#
          Fetched 10: 1 with a little new material, 8 with only new dates or counters, 1 as a check.
          Skipped 1 address, such as /cal/2036
          The last 8 in a row had nothing new.

      Other patterns
        /
          Fetched 1: 1 with a little new material.

      Address parts
        /cal/#
          path segment 2 matters: /cal/2034 and /cal/2035 differ

      """
  })
}

test "a page that keeps failing is tried three times" {
  with_tool(() => {
    Peers.serve("/", [FakeResponse { status: 500 }])
    expect salvage("--budget 50").exit_code == 1
    expect Peers.paths == ["/robots.txt", "/", "/", "/"]
    expect rows_of("addresses.csv")[0][2] == "HTTP 500, on the last of 3 attempts"
    expect read_file("out/report.txt") is some(account)
      and account.contains("Fetched 3: 1 with an error, 2 with an error worth retrying.")
  })
}

test "what a run lets in is reported under its number, even if it can make no request" {
  with_tool(() => {
    serve_fruit()
    _ = salvage("--budget 50 --exclude /b")
    _ = salvage("--budget 4 --resume")
    expect read_file("out/report.txt")?.contains("/b (let in by run 2)") == true

    // That run didn't get as far as robots.txt, so the next has the same number.
    _ = salvage("--budget 50 --resume")
    expect read_file("out/report.txt")?.contains("/b (let in by run 2)") == true
  })
}
