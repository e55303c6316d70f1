import codec
import ./crawl_tests/sites { html }
import ./robots

test "a finding for another address than the crawl would request is refused" {
  var history = History { start: "http://forum.example/" }
  terms = Terms { robots: robots.absent(), ignore_disallow: false, patience: 30 }
  finding = Crawl(history.start, terms.robots, 30).read(0, html("Home"))
  expect history.add(:finding(0, finding)) fails Refusal.other_version
  history.add(:terms(terms))
  expect history.add(:finding(1, finding)) fails Refusal.other_requests
}

test "terms that were recorded before there was --exclude are read with no exclusions" {
  payload = codec.from_hex("c156d283e3880c8b64f5181e842f27cd52a39809bf606000e001") else panic("hex")
  terms = Terms { robots: robots.absent(), ignore_disallow: true, patience: 30, exclusions: [] }
  expect journal.decode(payload) is some(:terms(decoded)) and decoded == terms
}
