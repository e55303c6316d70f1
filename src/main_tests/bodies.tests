// Responses whose bodies break off, come slowly or are packed.
import gzip
import server/scenarios { FakeResponse, Peers, read_file, read_file_bytes }
import ./fake_site { FakeSite, html, rows_of, salvage, with_tool }

with scenarios
with Peers = FakeSite {}

// The body is shorter than the length that's given.
fn broken_off(status: Int, headers: [(Text, Text)]) -> FakeResponse {
  FakeResponse { status, headers: headers + [("content-length", "500")], body: "x".repeat(50) }
}

test "a Retry-After is honored when the page breaks off" {
  with_tool(() => {
    Peers.serve("/", [broken_off(200, [("retry-after", "10")]), html("Home")])
    expect salvage("--budget 50 --pause 0s").exit_code == 0
    expect Peers.gaps() == [0, 10] and read_file("out/pages/000000-.html") == "Home"
  })
}

test "whatever its status, a response that breaks off is followed by a pause, and isn't saved" {
  with_tool(() => {
    status = each(200, 203, 206, 301, 302, 307, 403, 404, 429, 500, 503)
    path = each("/robots.txt", "/")
    Peers.serve("/", [html("Home")])
    Peers.serve(path, [
      broken_off(status, [("retry-after", "10"), ("location", "/")]),
      html("Home"),
    ])
    _ = salvage("--budget 50 --pause 0s")

    // The client gives no headers of a redirect that breaks off, so it counts as no answer.
    pause = if 300 <= status < 400 { 2 } else { 10 }
    at = Peers.paths.find(path) else panic("it's always requested")
    if Peers.gaps().get(at) is some(gap) { expect gap == pause }
    expect (read_file("out/pages/000000-.html") else "Home") == "Home"
  })
}

test "a body that comes too slowly is given up at the timeout, and its Retry-After is honored" {
  with_tool(() => {
    Peers.serve("/robots.txt", [html("")])
    slow = scenarios.Behavior {
      headers: [("retry-after", "100")],
      body: "x".repeat(5000),
      send_duration: 60s,
    }

    scenarios.set_peer_behavior("forum", slow)
    run = salvage("--budget 50 --timeout 10s --time-limit 100s")
    expect run.exit_code == 1 and run.stderr.contains("the time limit was reached")
    expect Peers.paths == ["/robots.txt"]
  })
}

// The response with its body sent as `bytes`, in this Content-Encoding.
fn encoded(response: FakeResponse, coding: Str, bytes: [u8]) -> FakeResponse {
  headers = response.headers + [("content-encoding", copy coding)]
  FakeResponse { ..response, headers, binary_body: copy bytes }
}

fn gzipped(response: FakeResponse) -> FakeResponse {
  encoded(response, "gzip", gzip.compress(response.body))
}

test "a site that sends gzip unasked is read, and its crawl delay is kept" {
  with_tool(() => {
    Peers.serve("/robots.txt", [gzipped(FakeResponse { body: "User-agent: *\nCrawl-delay: 1" })])
    Peers.serve("/", [gzipped(html("<a href=/a>Link</a>"))])
    Peers.serve("/a", [gzipped(html("Apples"))])
    expect salvage("--budget 5 --pause 0s").exit_code == 0
    expect Peers.gaps() == [1, 1] and read_file("out/pages/000001-a.html") == "Apples"
  })
}

test "a page is saved unpacked, however its encoding is named" {
  with_tool(() => {
    (plain, once) = (copy "Apples".bytes, gzip.compress("Apples"))
    (coding, bytes): (Str, List<u8>) = each(
      ("gzip", once),
      ("X-GZip", once),
      ("identity, gzip", once),
      ("gzip, gzip", gzip.compress(once)),
      ("gzip", gzip.compress("App") + gzip.compress("les")),
      ("identity", plain),
      ("none", plain),
      ("UTF-8", plain),
    )

    Peers.serve("/", [encoded(html(""), coding, bytes)])
    expect salvage("--budget 5").exit_code == 0
    expect read_file("out/pages/000000-.html") == "Apples"
  })
}

test "a .gz file stays packed once, whatever the server calls it" {
  with_tool(() => {
    file = gzip.compress("Apples")
    (path, media_type): (Str, Text) = each(
      ("/a.gz", "application/gzip"),
      ("/a.tar.gz", "application/x-tar"),
      ("/get", "application/x-gzip"),
    )

    download = FakeResponse { headers: [("content-type", media_type)], binary_body: file }
    Peers.serve("/", [html("<a href={path}>Download</a>")])
    Peers.serve(path, [
      each(
        download,
        encoded(download, "gzip", file),
        encoded(download, "gzip", gzip.compress(file)),
      ),
    ])

    expect salvage("--budget 5").exit_code == 0
    expect read_file_bytes("out/{rows_of("addresses.csv")[1][2]}") == file
  })
}

// A response that can't be unpacked, and a word from the reason.
fn unreadable(text: Str) -> (FakeResponse, Str) {
  packed = gzip.compress(text)
  var flipped = copy packed
  flipped[packed.size - 6] ^= 1
  (coding, bytes, reason): (Str, List<u8>, Str) = each(
    ("gzip", copy packed[..packed.size - 10], "truncated"),
    ("gzip", flipped, "checksum"),
    ("gzip", copy text.bytes, "gzip"),
    ("br", packed, "br"),
    ("compress, gzip", packed, "compress"),
  )

  (encoded(html(""), coding, bytes), reason)
}

test "a page that can't be unpacked is failed with the reason, and its Retry-After is honored" {
  with_tool(() => {
    (response, reason) = unreadable("All about apples and pears")
    Peers.serve("/", [html("<a href=/a>One</a><a href=/b>Two</a>")])
    Peers.serve("/a", [
      FakeResponse { ..response, headers: response.headers + [("retry-after", "10")] },
    ])

    expect salvage("--budget 50").exit_code == 0
    row = rows_of("addresses.csv")[1]
    expect row[1] == "failed" and row[2].contains(reason) and Peers.gaps()[2] == 10
  })
}

test "a robots.txt that can't be unpacked counts as one that can't be fetched" {
  with_tool(() => {
    (response, reason) = unreadable("User-agent: *\nCrawl-delay: 1")
    Peers.serve("/robots.txt", [response])
    run = salvage("--budget 50")
    expect run.exit_code == 1 and run.stderr.contains(reason)
    expect Peers.paths.all(path => path == "/robots.txt")
  })
}

test "a robots.txt that comes as a .gz file isn't taken for an empty one" {
  with_tool(() => {
    file = FakeResponse { headers: [("content-type", "application/gzip")], body: "Crawl-delay: 1" }
    Peers.serve("/robots.txt", [gzipped(file)])
    expect salvage("--budget 50").exit_code == 1 and Peers.paths == ["/robots.txt"]
  })
}
