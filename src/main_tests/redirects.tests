// Loops and long chains of redirects.
import server/scenarios { Peers }
import ./fake_site {
  FakeSite, html, redirect, rows_of, salvage, statuses, usual_options, with_tool,
}

with scenarios
with Peers = FakeSite {}

test "a loop of redirects is followed twice, and then failed" {
  with_tool(() => {
    Peers.serve("/", [html(`<a href="/a">Apples</a>`)])
    Peers.serve("/a", [redirect("/b")])
    Peers.serve("/b", [redirect("/a")])
    expect salvage(usual_options).exit_code == 0
    expect Peers.paths == ["/robots.txt", "/", "/a", "/b", "/a", "/b"]
    expect statuses() == ["saved", "failed", "failed"]
    expect rows_of("addresses.csv")[1..].all(row => row[2] == "too many redirects")
  })
}

test "the page at the end of a chain is saved, and up to 20 hops are its aliases" {
  with_tool(() => {
    hops = each(20, 21)
    Peers.serve("/", [html("<a href=\"/hop?n={hops}\">Apples</a>")])
    for n in 1..=hops { Peers.serve("/hop?n={n}", [redirect("/hop?n={n - 1}")]) }
    Peers.serve("/hop?n=0", [html("<p>All about apples")])
    expect salvage(usual_options).exit_code == 0

    rows = rows_of("addresses.csv")
    expect rows.size == hops + 2 and rows[hops + 1][..2] == ["/hop?n=0", "saved"]
    expect rows_of("aliases.csv").map(row => "{row[0]} {row[2]}")
      == List.filled_by(20, i => "/hop?n={20 - i} /hop?n=0")
    if hops == 21 {
      expect rows[1][..3] == ["/hop?n=21", "failed", "too many redirects"]
    }
  })
}
