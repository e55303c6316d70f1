// Helpers for the tests in this folder, which run the real main against a fake site, on a simulated
// network, disk and clock.
import csv
import server/scenarios {
  CommandResult, FakeResponse, PeerRequest, Peers, main_host, peer_address, read_file, run_command,
}
import /src/main

with scenarios

pub data Spell { notice: FakeResponse, first: Int, length: Int }

// Each path gets its responses in turn, and then the last one again. Any other path gets a 404.
pub shared type FakeSite {
  pub responses: Map<Text, List<FakeResponse>> = Map(),
  pub paths: List<Text> = [],
  pub times: List<MonotonicTime> = [],
  pub spell: Spell? = none,
}

pub FakeSite is Peers {
  fn respond(edit self, request: PeerRequest) -> FakeResponse {
    query = request.query.map((name, value) => "{name}={value}").join("&")
    path = "/" + request.route[1..].join("/") + if query.is_empty() { "" } else { "?{query}" }
    earlier = @paths.count(other => other == path)
    @paths.push(path)
    @times.push(Clock.monotonic())
    if @spell is some(spell) and 0 <= @paths.size - spell.first < spell.length {
      return spell.notice
    }

    turns = @responses.get(path) else return FakeResponse { status: 404 }
    turns[min(earlier, turns.size - 1)]
  }
}

pub fn FakeSite.serve(edit self, path: Str, turns: [FakeResponse]) { @responses[path] = copy turns }

// The whole seconds between each request and the next.
pub fn FakeSite.gaps(self) -> List<Int> {
  List.filled_by(@times.size - 1, i => (@times[i + 1] - @times[i]).seconds())
}

with Peers = FakeSite {}

pub fn html(body: Str) -> FakeResponse {
  FakeResponse { headers: [("content-type", "text/html")], body }
}

pub fn redirect(to: Str) -> FakeResponse {
  FakeResponse { status: 302, headers: [("location", to)] }
}

pub fn site() -> Text { "{peer_address("forum")}" }

pub fn with_tool(story: fn()) {
  _ = site()
  scenarios.run(main.main, autostart: false, story)
}

pub fn salvage(options: Str) -> CommandResult { run_command("{site()}/ out {options}") }

pub const usual_options = "--budget 4000 --pause 0s --resume"

// The rows below a table's header, without the site's origin.
pub fn rows_of(file: Str) -> List<List<Text>> {
  text = read_file("out/{file}") else panic("{file} wasn't written")
  csv.rows(text.replace(site(), ""), ',').split_off(1)
}

pub fn statuses() -> List<Text> { rows_of("addresses.csv").map(row => row[1]) }

fn files() -> Map<Text, List<u8>> { main_host().edit_disk(disk => disk.files) }

// The folder's pages and copies, by their paths in it.
pub fn page_files() -> Map<Text, List<u8>> {
  var found = Map<Text, List<u8>>()
  for path, bytes in files() {
    file = path.cut_text("out/").1 else continue
    if file.contains("/") { found[file] = bytes }
  }

  found
}

pub fn expect_all_saved_and_listed() {
  saved = rows_of("addresses.csv").map(row => row[2])
  expect statuses().all(status => status == "saved")
  expect rows_of("index.csv").map(row => row[1]).sorted() == saved
  expect page_files().keys().sorted() == saved
}

// Checks that the command is refused with these words, and does nothing.
pub fn expect_refusal(command: Str, words: Str) {
  (files_before, requests) = (files(), Peers.paths.size)
  run = run_command("{command} --budget 50")
  expect run.exit_code == 2 and run.stderr.contains(words)
  expect files() == files_before and Peers.paths.size == requests
}

pub fn serve_small_site() {
  links = ["/a", "/old", "/dead", "/private", "http://other.example/", "http://a b/", "/a#end"]
  Peers.serve("/robots.txt", [FakeResponse { body: "User-agent: *\nDisallow: /private" }])
  Peers.serve("/", [html(links.map(link => "<a href='{link}'>Link</a>").join(""))])
  Peers.serve("/a", [html("Apples")])
  Peers.serve("/old", [redirect("/a")])
  Peers.serve("/private", [html("Secrets")])
}

pub fn serve_fruit() {
  Peers.serve("/", [html("<a href=a>One</a><a href=b>Two</a><a href=c>Three</a>")])
  Peers.serve("/a", [html("Apples")])
  Peers.serve("/b", [html("Pears")])
  Peers.serve("/c", [html("Plums")])
}

// From its `first` request on, the site answers `length` of them with the notice.
pub fn serve_spell(notice: FakeResponse, first: Int, length: Int) {
  serve_fruit()
  Peers.spell = Spell { notice, first, length }
}
