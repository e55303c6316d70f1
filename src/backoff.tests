// Takes in a response, and what it then turns out to be. Returns the seconds that it's followed by.
fn Backoff.pause_after(edit self, news: [News]) -> Int {
  for item in [News.response] + news { @hear(item) }
  @pause.seconds()
}

test "the pause doubles up to a minute, however often each overload is heard of, and then ends" {
  var backoff = Backoff(), pauses = List<Int>()
  news = List.filled(each(1, 2), News.overload)
  for _ in 0..7 { pauses.push(backoff.pause_after(news)) }
  expect pauses == [2, 4, 8, 16, 32, 60, 60]
  expect backoff.pause_after([]) == 0 and backoff.pause_after(news) == 2
}

test "a renewal gets no pause, and doesn't stop the doubling" {
  var backoff = Backoff()
  expect backoff.pause_after([:overload]) == 2
  for _ in 0..each(1, 3) { expect backoff.pause_after([:renewal]) == 0 }
  expect backoff.pause_after([:overload]) == 4
}

test "a run waits out the last one's pause, and doubles it after robots.txt" {
  var backoff = each(Backoff(8s, base: 4s), Backoff(0s, base: 4s, is_site_down: true))
  expect backoff.pause == 8s
  expect backoff.pause_after([]) == 0 and backoff.pause_after([:crawl_begins]) == 0
  expect backoff.pause_after([:overload]) == 16
}
