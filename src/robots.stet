// What a site's robots.txt asks of this program (RFC 9309, with Crawl-delay and Request-rate).
import ./period

pub const agent = "salvage"

data PathRule { pattern: Text, is_allowed: Bool }

pub type Robots {
  pub readonly delay: Duration? = none,
  pub readonly unclear: List<Text> = [],  // The lines about pauses that couldn't be read in full.
  rules: List<PathRule> = [],
}

// What a site with no robots.txt asks.
pub fn absent() -> Robots { Robots {} }

pub fn parse(file: [u8]) -> Robots {
  var for_us = Robots {}, for_anyone = Robots {}, is_named = false

  // A group is a run of User-agent lines and the lines that follow it. Lines that come before any
  // group are taken to be for everyone.
  var agents: List<Text> = ["*"], is_naming_agents = false
  for line in file.utf8_lossy().trim_prefix("\u{feff}").replace("\r", "\n").lines() {
    (written_field, some(written_value)) = line.cut('#').0.cut(':') else continue
    field = written_field.trim().lower_ascii()
    value = written_value.trim()
    if field == "user-agent" {
      if not is_naming_agents { agents.clear() }
      agents.push(value.cut('/').0.lower_ascii())
      is_named = is_named or agents.has(agent)
      is_naming_agents = true
    } else {
      if agents.has(agent) { for_us.add(field, value) }
      if agents.has("*") { for_anyone.add(field, value) }
      is_naming_agents = false
    }
  }

  if not is_named { return for_anyone }
  if for_us.delay is not none { return for_us }
  Robots { ..for_us, delay: for_anyone.delay, unclear: for_us.unclear + for_anyone.unclear }
}

fn Robots.add(edit self, field: Str, value: Str) {
  match field {
    "allow" | "disallow" if not value.is_empty() => {
      @rules.push(PathRule { pattern: encode_non_ascii(value), is_allowed: field == "allow" })
    }
    "crawl-delay" => {
      asked = period.read(value)
      if asked is some(delay) { @slow_to(delay.length) }
      if asked?.is_partial() else true { @unclear.push("{field}: {value}") }
    }
    "request-rate" => match parse_request_rate(value) {
      some(delay) => @slow_to(delay)
      none => @unclear.push("{field}: {value}")
    }
    else => {}
  }
}

fn Robots.slow_to(edit self, delay: Duration) { @delay = max(delay, @delay else 0s) }

// Addresses are compared in their percent-encoded form.
fn encode_non_ascii(pattern: Str) -> Text {
  var encoded = ""
  for c in pattern.chars {
    if Int(c) < 128 { encoded.push_char(c) } else { encoded.add("{c}".percent_encode()) }
  }

  encoded
}

// Reads "1/10s", which means one request in ten seconds. Hours of the day may follow, and the rate
// is then kept at all hours.
fn parse_request_rate(text: Str) -> Duration? {
  (count, time) = text.cut('/')
  requests = try count.trim().to_int()
  if requests < 1 { return none }
  whole = (try period.read((try time).trim())).length
  share = whole / requests
  if share * requests < whole { share + 1us } else { share }
}

pub fn Robots.without_disallow(self) -> Robots { Robots { delay: @delay } }

// The longest rule that matches decides, and Allow wins a tie.
pub fn Robots.allows(self, path_and_query: Str) -> Bool {
  matching = @rules.filter(rule => matches(rule.pattern, path_and_query))
  matching.max_by(rule => (rule.pattern.size, rule.is_allowed))?.is_allowed else true
}

// A pattern matches the start of a path. `*` stands for any text, and a final `$` for the end.
fn matches(pattern: Str, path: Str) -> Bool {
  whole: Text = pattern.strip_suffix("$") else "{pattern}*"
  pieces = whole.split('*').list()
  if pieces.size == 1 { return path == whole }

  var rest = path.strip_prefix(pieces[0]) else return false
  for piece in pieces[1..pieces.size - 1] {
    if not piece.is_empty() { rest = rest.cut_text(piece).1 else return false }
  }

  rest.ends_with(pieces[pieces.size - 1])
}
