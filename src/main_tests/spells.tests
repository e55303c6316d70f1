// Spells in which the whole site shows a notice, and the program's own pauses in them.
import server/scenarios { FakeResponse, Peers, read_file, set_peer_deadline }
import ./fake_site {
  FakeSite, expect_all_saved_and_listed, html, page_files, redirect, rows_of, salvage, serve_spell,
  statuses, usual_options, with_tool,
}

with scenarios
with Peers = FakeSite {}

test "a spell slows the run as a 503 does, and leaves nothing behind" {
  with_tool(() => {
    serve_spell(FakeResponse { ..html("Too busy"), status: each(200, 403, 500, 503) }, 4, 9)
    run = salvage("--budget 50 --pause 0s")
    expect run.stdout.ends_with("4 addresses: 4 saved, 0 aliased, 0 failed, 0 skipped.\n")
    expect run.stderr.count("the site has stopped showing its pages") == 1

    waits = Peers.gaps()[5..12]
    expect waits.is_sorted() and waits[0] >= 2 and waits[5..] == [60, 60]
    files = rows_of("index.csv").split_off(1).map(row => read_file("out/{row[1]}") else "")
    expect files.sorted() == ["Apples", "Pears", "Plums"]
  })
}

test "a spell's pauses go on doubling across the redirects that renew a session code" {
  with_tool(() => {
    (home, busy) = (html("<a href=a>One</a><a href=b>Two</a>"), html("Too busy"))
    Peers.serve("/", [home, redirect("/?sid=1")])
    Peers.serve("/?sid=1", [busy, busy, busy, busy, home])
    Peers.serve("/a", [busy, html("Apples")])
    Peers.serve("/b", [busy, html("Pears")])
    expect salvage(usual_options).exit_code == 0
    expect Peers.paths[4..8] == ["/", "/?sid=1", "/", "/?sid=1"]
    expect Peers.gaps()[4..14] == [0, 2, 0, 4, 0, 8, 0, 16, 0, 0]
  })
}

test "a spell's pauses go on doubling in the next run" {
  with_tool(() => {
    serve_spell(FakeResponse { ..html("Too busy"), status: each(200, 403) }, 4, 7)
    _ = salvage("--budget 50 --pause 0s --time-limit 10s")
    first_run = Peers.paths.size
    _ = salvage("--budget 50 --pause 0s --resume")
    expect Peers.paths[first_run] == "/robots.txt"
    expect Peers.gaps()[first_run - 3..first_run + 2] == [2, 4, 8, 0, 16]
    expect statuses() == ["saved", "saved", "saved", "saved"]
  })
}

test "if the run ends in a spell, the notice isn't saved, and the report says why" {
  with_tool(() => {
    serve_spell(FakeResponse { ..html("Too busy"), status: each(200, 403, 500) }, 4, 1000)
    run = salvage(each("--budget 8", "--budget 50 --time-limit 1m"))
    expect run.exit_code == 0 and run.stdout.contains("The site had stopped showing its pages")
    expect read_file("out/report.txt")?.starts_with(run.stdout) == true
    expect rows_of("addresses.csv").map(row => row[1]) == ["saved", "saved", "skipped", "skipped"]
    expect rows_of("index.csv").size == 2 and read_file("out/pages/000002-b.html") is none
  })
}

test "whatever fails in a spell, what's listed as saved is there" {
  with_tool(() => {
    serve_spell(html("Too busy"), 4, 4)
    set_peer_deadline("forum", 0s)
    _ = simulate(() => salvage("--budget 14 --pause 0s"))
    expect Peers.paths.size <= 14
    if read_file("out/addresses.csv") is none { return }
    for row in rows_of("addresses.csv") {
      if row[1] == "saved" { expect read_file("out/{row[2]}") is not none }
    }
  })
}

test "whatever stops a run in a spell, the next leaves no notice" {
  with_tool(() => {
    serve_spell(html("Too busy"), 5, 8)
    set_peer_deadline("forum", 0s)
    _ = salvage("--budget 3 --pause 0s")
    _ = simulate(only: [:crash], () => salvage("--budget 50 --pause 0s --resume"))
    expect salvage("--budget 50 --pause 0s --resume").exit_code == 0
    expect_all_saved_and_listed()
    expect page_files().all((_, bytes) => not bytes.contains("Too busy"))
  })
}
