// What a site's robots.txt asks of this program (RFC 9309, with Crawl-delay and Request-rate).
import bytes { Bytes }
import extra/mime
import ./period { Period }

pub const agent = "salvage"

data PathRule { pattern: Text, is_allowed: Bool }

pub type Robots {
  pub readonly delay: Duration? = none,
  pub readonly unclear: List<Text> = [],  // The lines about pauses that couldn't be read in full.
  rules: List<PathRule> = [],
  has_agent: Bool = false,  // Whether the file has a User-agent line, which a notice lacks.
}

pub Robots is Bytes

// What a site with no robots.txt asks.
pub fn absent() -> Robots { Robots {} }

pub fn parse(file: [u8]) -> Robots {
  var for_us = Robots {}, for_anyone = Robots {}, is_named = false

  // A group is a run of User-agent lines and the lines that follow it. Lines that come before any
  // group are taken to be for everyone.
  var agents: List<Text> = ["*"], is_naming_agents = false
  text = mime.decode_web_page_lossy(file, "text/plain")
  for line in text.replace("\r", "\n").replace("\u{a0}", " ").lines() {
    (field, value) = read_line(line.cut('#').0) else continue
    if field is :user_agent {
      if not is_naming_agents { agents.clear() }
      agents.extend(value.split(',').map(name => name.trim().cut(' ').0.cut('/').0.lower_ascii()))
      is_named = is_named or agents.has(agent)
      is_naming_agents = true
      (for_us.has_agent, for_anyone.has_agent) = (true, true)
    } else {
      if agents.has(agent) { for_us.add(field, value) }
      if agents.has("*") { for_anyone.add(field, value) }
      is_naming_agents = false
    }
  }

  if not is_named { return for_anyone }
  if for_us.delay is not none { return for_us }
  Robots { ..for_us, delay: for_anyone.delay, unclear: for_us.unclear + for_anyone.unclear }
}

// Any other line, such as Sitemap, is passed over, and doesn't end a run of User-agent lines.
table Field    | label: Str {
  user_agent   | "user-agent"
  allow        | "allow"
  disallow     | "disallow"
  crawl_delay  | "crawl-delay"
  request_rate | "request-rate"
}

const word_gaps = ascii_set("-_ \t")
const value_gaps = ascii_set(":= \t")

// The file is written by hand, so "Crawl delay 10" is read as "Crawl-delay: 10".
fn read_line(line: Str) -> (Field, Str)? {
  for field in Field.all {
    if after_label(line, field.label) is some(rest) {
      return (field, rest[rest.skip(0, value_gaps)..].trim_end())
    }
  }

  none
}

fn after_label(line: Str, label: Str) -> Str? {
  var rest = line
  for word in label.split('-') {
    rest = rest[rest.skip(0, word_gaps)..]
    if not rest.first_bytes(word.size).equals_no_case_ascii(word) { return none }
    rest = rest[word.size..]
  }

  if rest.get(0)?.is_letter() else false { none } else { rest }
}

fn Robots.add(edit self, field: Field, value: Str) {
  match field {
    :allow | :disallow if not value.is_empty() => {
      @rules.push(PathRule { pattern: encode_non_ascii(value), is_allowed: field is :allow })
    }
    :crawl_delay | :request_rate => {
      asked = if field is :crawl_delay { period.read(value) } else { parse_request_rate(value) }
      if asked is some(delay) { @slow_to(delay.length) }
      if asked?.is_partial() else true { @unclear.push("{field.label}: {value}") }
    }
    else => {}
  }
}

fn Robots.slow_to(edit self, delay: Duration) { @delay = max(delay, @delay else 0s) }

// Addresses are compared in their percent-encoded form.
fn encode_non_ascii(pattern: Str) -> Text {
  var encoded = ""
  for c in pattern.chars {
    if Int(c) < 128 { encoded.push_char(c) } else { encoded.add("{c}".percent_encode()) }
  }

  encoded
}

// Reads "1/10s", which means one request in ten seconds. Hours of the day may follow, and the rate
// is then kept at all hours.
fn parse_request_rate(text: Str) -> Period? {
  (count, time) = text.cut('/')
  requests = try count.trim().to_int()
  if requests < 1 { return none }
  whole = try period.read(without_hours((try time).trim()))
  share = whole.length / requests
  Period { ..whole, length: if share * requests < whole.length { share + 1us } else { share } }
}

// Hours of the day are written as in 0900-1700.
fn without_hours(time: Str) -> Str {
  (before, some(last)) = time.cut_last(' ') else return time
  is_hours = last.size == 9 and last.split('-').all(hour => hour.parse_digits(10) is not none)
  if is_hours { before } else { time }
}

// What's in force once a later run has read `newer`.
pub fn Robots.updated_by(self, newer: Robots) -> Robots {
  // A pause that the site asks for now is always honored, and a notice lifts nothing.
  claim if newer.delay is some(asked) { result.delay is some(delay) and delay >= asked }
  claim if not newer.has_agent {
    result.rules == @rules and (result.delay else 0s) >= (@delay else 0s)
  }

  if newer.has_agent { return newer }
  var kept = Robots { ..self, unclear: Set.of(@unclear + newer.unclear).keys() }
  if newer.delay is some(delay) { kept.slow_to(delay) }
  kept
}

pub fn Robots.without_disallow(self) -> Robots { Robots { delay: @delay } }

// The longest rule that matches decides, and Allow wins a tie.
pub fn Robots.allows(self, path_and_query: Str) -> Bool {
  matching = @rules.filter(rule => matches(rule.pattern, path_and_query))
  matching.max_by(rule => (rule.pattern.size, rule.is_allowed))?.is_allowed else true
}

// A pattern matches the start of a path. `*` stands for any text, and a final `$` for the end.
fn matches(pattern: Str, path: Str) -> Bool {
  whole: Text = pattern.strip_suffix("$") else "{pattern}*"
  pieces = whole.split('*').list()
  if pieces.size == 1 { return path == whole }

  var rest = path.strip_prefix(pieces[0]) else return false
  for piece in pieces[1..pieces.size - 1] {
    if not piece.is_empty() { rest = rest.cut_text(piece).1 else return false }
  }

  rest.ends_with(pieces[pieces.size - 1])
}
