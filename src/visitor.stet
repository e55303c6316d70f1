// Makes every request to the site, one at a time, within the budget and after each pause.
import tasks
import time
import web
import zone
import ./backoff { Backoff }
import ./encoding
import ./journal { Journal }
import ./packing
import ./period
import ./robots

// A response is held in memory, and a trap may send one that never ends, or unpacks without end.
const max_body_bytes = 256 << 20

const too_large = "the response is too large"

// A longer wait than any of this program's own is announced.
const max_silent_wait = backoff.max_pause

pub data Document { media_type: Text, body: List<u8>, charset: Text? = none }

pub type Answer =
  | document(Document)
  | redirect(location: Text)
  | gone(why: Text)        // The site says that nothing is at this address.
  | refused(why: Text)     // Asking again wouldn't help.
  | unreadable(why: Text)  // Something came, but it's too large or can't be unpacked.
  | trouble(why: Text)     // Asking again might help.

// Why no more requests can be made.
pub table Stop | text: Str {
  budget       | "the request budget ran out"
  time_limit   | "the time limit was reached"
  interrupted  | "the run was interrupted"
}

pub type Budget = Int where it >= 2  // One is for robots.txt.

pub data Limits { budget: Budget, pause: Duration, timeout: Duration, time_limit: Duration }

// What follows from a response. It goes by the date, since a later run may be on another machine.
pub data Pauses {
  answered: Moment,
  retry_after: Duration = 0s,
  backoff: Duration = 0s,          // Backoff.pause
  earlier_backoff: Duration = 0s,  // Backoff.base
}

// What a run takes over from those before it.
pub data Past {
  requests: Size = 0,
  pauses: Pauses? = none,
  crawl_delay: Duration = 0s,
  is_site_down: Bool = false,
}

// It can't be copied, since a copy would know nothing of the other's requests.
pub unique type Visitor {
  site: web.Site,
  pub readonly limits: Limits,
  pub readonly spent: Size,  // By all the runs.
  pub readonly spent_earlier: Size,
  deadline: MonotonicTime,
  pub readonly crawl_delay: Duration,
  last_answered: MonotonicTime = MonotonicTime.distant_past(),
  retry_after: Duration = 0s,  // What the last response asked for.
  backoff: Backoff = Backoff(),
  has_warned: Bool = false,
}
  // Earlier runs may have had a larger budget, and this one then makes no request.
  claim @spent <= @limits.budget or @spent == @spent_earlier

pub fn Visitor.new(take site: web.Site, limits: Limits, past: Past = Past {}) -> Visitor {
  claim result.spent == past.requests and result.crawl_delay == past.crawl_delay

  // No more of a pause counts as over than the time since the last run's last response.
  claim if past.pauses is some(pauses) {
    result.retry_after == pauses.retry_after
      and last Clock.now returned date
      and last Clock.monotonic returned now
      and result.last_answered >= now - max(date - pauses.answered, 0s)
  }

  // The date is read first, so any time between the two readings only lengthens a pause.
  (date, now) = (Clock.now(), Clock.monotonic())
  var visitor = Visitor {
    site,
    limits,
    spent: past.requests,
    spent_earlier: past.requests,
    deadline: now + limits.time_limit,
    crawl_delay: past.crawl_delay,
  }

  if past.pauses is some(pauses) {
    visitor.last_answered = now - max(date - pauses.answered, 0s)
    visitor.retry_after = pauses.retry_after
    visitor.backoff = Backoff(pauses.backoff, pauses.earlier_backoff, past.is_site_down)
  }

  visitor
}

pub fn Visitor.obey_crawl_delay(edit self, delay: Duration) {
  claim identical(self, Visitor { ..old self, crawl_delay: delay })

  @crawl_delay = delay
}

// For what the responses' statuses don't show.
pub fn Visitor.tell_backoff(edit self, news: backoff.News) {
  claim identical(self, Visitor { ..old self, backoff: @backoff })

  @backoff.hear(news)
}

// Waits for its turn, and makes at most one request. Fails with a Stop if it may not, and with
// an io.Error if the request or its pauses can't be recorded.
pub fn Visitor.get(edit self, target: Str, edit record: Journal) -> Answer {
  // Every request is counted, so the type's claim keeps them within the budget.
  claim web.Http.send.calls.size <= @spent - old @spent <= 1
  claim @limits == old @limits and @crawl_delay == old @crawl_delay
  claim if old @spent >= @limits.budget { web.Http.send never called }

  // No request goes out until each of the pauses has passed.
  claim before web.Http.send(_, _, _) {
    last wait_until(ready, _) returned _
      and ready >= old @last_answered + old @crawl_delay
      and ready >= old @last_answered + old @retry_after
      and ready >= old @last_answered + old @limits.pause
  }

  // The next pause is counted from the end of this response, and includes what it asks for.
  claim after send_once returned sent {
    last read_clocks returned now
      and @last_answered == now.0
      and @retry_after == requested_wait(sent, now.1)
  }

  // The record has each request before it's sent, and its pause before the answer is used.
  claim before web.Http.send(_, _, _) {
    last Journal.add(_, entry) returned _ and entry is :request(_)
  }

  claim if succeeds {
    after send_once returned _ {
      last Journal.add(_, entry) returned _
        and entry is :response(pauses)
        and pauses.retry_after == @retry_after
    }
  }

  claim if send_once never called {
    @last_answered == old @last_answered and @retry_after == old @retry_after
  }

  if @spent >= @limits.budget { fail Stop.budget }
  path = @site.path_to(target) else return :refused("the address can't be requested")
  pause = max(max(@crawl_delay, @retry_after), max(@limits.pause, @backoff.pause))
  wait_until(@last_answered + pause, @deadline)

  record.add(:request(Clock.now() + @limits.timeout))
  @spent += 1
  sent = send_once(@site, path, @limits.timeout)
  (answered, date) = read_clocks()
  @last_answered = answered
  @retry_after = requested_wait(sent, date)
  @backoff.hear(:response)
  if seems_overloaded(sent) and sent is not :canceled(_) { @backoff.hear(:overload) }
  record.add(:response(Pauses {
    answered: date,
    retry_after: @retry_after,
    backoff: @backoff.pause,
    earlier_backoff: @backoff.base,
  }))

  if not @has_warned and unclear_wait(sent, date) is some(value) {
    Log.line("can't be sure what Retry-After means by {value}, so check that --pause covers it")
    @has_warned = true
  }

  if was_interrupted(sent) { fail Stop.interrupted }
  answer_of(sent, target)
}

// Ctrl-C in a body leaves its headers, since the next run has to honor their Retry-After.
fn was_interrupted(sent: web.SendResult) -> Bool {
  sent is :canceled(_)
    or (sent is :response(response) and response.truncated and tasks.is_canceled())
}

fn read_clocks() -> (MonotonicTime, Moment) {
  claim last Clock.monotonic returned now and result.0 == now

  (Clock.monotonic(), Clock.now())
}

// Stops at once if `ready` is past the deadline, since a pause is never cut short.
fn wait_until(ready: MonotonicTime, deadline: MonotonicTime) {
  claim if succeeds { last Clock.monotonic returned now and now >= ready }

  loop {
    if tasks.is_canceled() { fail Stop.interrupted }
    now = Clock.monotonic()
    if max(now, ready) > deadline { fail Stop.time_limit }
    if now >= ready { return }

    if ready - now > max_silent_wait {
      Log.line("waiting {(ready - now).round_up(1s)} for the site")
    }

    if tasks.sleep(ready - now) is not :woke { fail Stop.interrupted }
  }
}

// The client mustn't send anything by itself, since that would be neither counted nor paced. So it
// follows no redirect, and reuses no connection, on which it would resend a request that was lost.
fn send_once(site: web.Site, path: Url, timeout: Duration) -> web.SendResult {
  client = web.Client { site, timeout, network: web.Network { reuse: :never } }

  request = web.Request {
    headers: [("user-agent", robots.agent)],
    max_body: max_body_bytes,
    truncate_body: true,          // This keeps the Retry-After of an error whose body breaks off.
    allow_close_delimited: true,  // Old https servers end a body by just hanging up.
  }

  // A 2xx is read in pieces, since its headers would otherwise be lost if its body broke off.
  var call = web.open(request, timeout, it => client.send(path, it)) catch sent { return sent }
  var body = List<u8>(), piece = List<u8>()
  while call.next(edit piece) catch failure { return cut_short(call.response, failure) } {
    body.extend(piece)
  }

  :response(web.Response { ..call.response, body })
}

// The response whose headers came, and whose body then failed.
fn cut_short(head: web.Response, failure: web.SendResult) -> web.SendResult {
  end: web.BodyEnd = match failure {
    :too_large(_, limit) => :over_limit(limit)
    :truncated(_, :out_of_time) => :broke_off(:timed_out)
    :truncated(_, cause) => :broke_off(cause)
    else => :broke_off(:ended_early)
  }

  :response(web.Response { ..head, truncated: true, end })
}

fn requested_wait(sent: web.SendResult, now: Moment) -> Duration {
  // Whatever the status, it's as long as each Retry-After that has a standard form.
  claim if sent is :response(reply) {
    every value in reply.headers.all("retry-after") {
      if time.parse_retry_after(value, site_time(reply, now), limit: forever) is some(wait) {
        result >= wait
      }
    }
  }

  :response(response) = sent else return 0s
  site_now = site_time(response, now)
  response.headers.all("retry-after").filter_map(value => read_wait(value, site_now)).max() else 0s
}

// A date is on the site's clock, which may differ from this machine's.
fn site_time(response: web.Response, now: Moment) -> Moment {
  time.parse_http(response.header("date") else "", now) else now
}

// The standard allows a number of seconds or a date in GMT, but "2 minutes" is a request too.
fn read_wait(value: [u8], site_now: Moment) -> Duration? {
  if time.parse_retry_after(value, site_now, limit: forever) is some(wait) { return wait }
  text = value.utf8_lossy()
  if read_date(text) is some(date) { return max(date - site_now, 0s) }
  period.read(text)?.length
}

fn read_date(text: Str) -> Moment? { time.parse(text) else zone.parse_email_date(text)?.moment() }

// A Retry-After that can't be read in full, and so may ask for more than is waited.
fn unclear_wait(sent: web.SendResult, now: Moment) -> Text? {
  :response(response) = sent else return none
  response.headers.all("retry-after").map(value => value.utf8_lossy()).first_where(text => {
    time.parse_retry_after(text, now) is none
      and read_date(text) is none
      and (period.read(text)?.is_partial() else true)
  })
}

// A status that came without its headers counts as no answer, since they may have asked for a
// pause.
fn seems_overloaded(sent: web.SendResult) -> Bool {
  :response(response) = sent else return true
  response.status is 429 | 502 | 503 | 504
}

fn answer_of(take sent: web.SendResult, target: Str) -> Answer {
  match take sent {
    :response(response) => answer_to(response, target)
    :too_large(_, _) => :unreadable(too_large)
    :invalid(why) => :refused(why)
    other => :trouble(other.describe())
  }
}

fn answer_to(take response: web.Response, target: Str) -> Answer {
  status = "HTTP {response.status}"
  match response.status {
    200..=299 if response.end is :broke_off(cause) => {
      :trouble(web.SendResult.truncated(response.status, cause).describe())
    }
    200..=299 if response.truncated => :unreadable(too_large)
    206 => :refused(status)  // Only a part of the page came.
    200..=299 => :document(document_in(response, target) catch problem {
      return match problem {
        :too_large => :unreadable(too_large)
        :cut_off => :trouble("the gzip data is truncated")
        :unreadable(why) => :unreadable(why)
      }
    })
    301 | 302 | 303 | 307 | 308 => {
      location = response.headers.bytes("location") else return :refused("{status} to nowhere")
      :redirect(web.escape_reference(location) else return :refused("{status} to nowhere"))
    }
    404 | 410 => :gone(status)
    408 | 429 | 500..=599 => :trouble(status)
    else => :refused(status)
  }
}

fn document_in(take response: web.Response, target: Str) -> Document {
  content_type = response.header("content-type") else ""
  media_type = content_type.cut(';').0.trim().lower_ascii()
  charset = encoding.named_in(content_type)
  codings = response.headers.all("content-encoding")
  body = if packing.is_gz_file(target, media_type) {
    packing.unpack_gz_file(response.body, codings, max_body_bytes)
  } else {
    packing.unpack(take response.body, codings, max_body_bytes)
  }

  Document { media_type, body, charset }
}
