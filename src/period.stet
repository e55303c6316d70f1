// Reads a length of time as a site's owner may write it. No standard says how.

// `rest` is whatever follows the last number and its unit. It includes a unit that isn't known.
pub data Period { length: Duration, has_unit: Bool, rest: Str }

const number_bytes = ascii_set("0123456789.,+e")
const digits = ascii_set("0123456789")
const letters = ascii_set_where(c => c.is_letter())
const joiners = ascii_set(" ,-")
const punctuation = ascii_set(" \t.,;")

// Each may be shortened, as in "sec" or "h".
const units: [Str] = [
  "msecs", "milliseconds", "secs", "seconds", "mins", "minutes", "hrs", "hours", "days",
]

// Reads "10", "0,5", "500ms", "2 minutes" or "1m30s" from the start of the text. Of a range or a
// list, as in "5-10" or "10, 5", it takes the longest.
pub fn read(text: Str) -> Period? {
  var period = try read_term(text)
  loop {
    joint_size = period.rest.skip(0, joiners)
    joint = period.rest[..joint_size]
    next = read_term(period.rest[joint_size..]) else return period
    if period.has_unit and next.has_unit and not joint.has('-') {
      period = Period { ..next, length: period.length + next.length }
    } else if joint.is_blank() {
      return period
    } else {
      period = Period { ..next, length: max(period.length, next.length) }
    }
  }
}

// One number and its unit. A unit that isn't known is guessed by its first letter.
fn read_term(text: Str) -> Period? {
  written = text[..text.skip(0, number_bytes)].trim_chars("e")
  number = written.trim_suffix(",")
  count = try with_decimal_point(number).to_float()
  after = (try text.strip_prefix(number)).trim_start()
  unit = after[..after.skip(0, letters)].lower_ascii()
  has_unit = not unit.is_empty() and units.any(name => name.starts_with(unit))
  length = Duration.from_float_seconds(count * seconds_in(unit)) else forever
  Period { length, has_unit, rest: if has_unit { after[unit.size..] } else { after } }
}

// Whether more follows, as in "1:30" or "2 weeks", so that it may be longer than it was read.
pub fn Period.is_partial(self) -> Bool { not @rest.trim_chars(punctuation).is_empty() }

// "1,500" may mean either, and is given the longer reading.
fn with_decimal_point(number: Str) -> Text {
  (whole, some(rest)) = number.cut(',') else return number
  is_thousands = rest.skip(0, digits) == 3 and not whole.trim_chars("0").is_empty()
  number.replace(",", if is_thousands { "" } else { "." })
}

fn seconds_in(unit: Str) -> F64 {
  if unit.starts_with("ms") or unit.starts_with("milli") { return 0.001 }
  match unit.first_bytes(1) {
    "m" => 60.0
    "h" => 3600.0
    "d" => 86_400.0
    else => 1.0
  }
}
