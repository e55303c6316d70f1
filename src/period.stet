// Reads a length of time as a site's owner may write it. No standard says how.

// `rest` is whatever follows the number and its unit.
pub data Period { length: Duration, rest: Str }

const number_bytes = ascii_set("0123456789.,+e")
const digits = ascii_set("0123456789")
const letters = ascii_set_where(c => c.is_letter())

// Reads "10", "0.5", "0,5", "500ms", "2 minutes" or "1h" from the start of the text.
pub fn read(text: Str) -> Period? {
  number = text[..text.skip(0, number_bytes)].trim_chars("e")
  count = try with_decimal_point(number).to_float()
  after = (try text.strip_prefix(number)).trim_start()
  unit_end = after.skip(0, letters)
  seconds = count * seconds_in(after[..unit_end].lower_ascii())
  Period { length: Duration.from_float_seconds(seconds) else forever, rest: after[unit_end..] }
}

// Whether more numbers follow, as in "1m30s" or "5-10", so that it may be longer than it was read.
pub fn Period.is_partial(self) -> Bool { @rest.find_in(digits) is not none }

// "1,500" may mean either, and is given the longer reading.
fn with_decimal_point(number: Str) -> Text {
  (whole, some(rest)) = number.cut(',') else return number
  is_thousands = rest.skip(0, digits) == 3 and not whole.trim_chars("0").is_empty()
  number.replace(",", if is_thousands { "" } else { "." })
}

fn seconds_in(unit: Str) -> F64 {
  if unit.starts_with("ms") or unit.starts_with("milli") { return 0.001 }
  match unit.first_bytes(1) {
    "m" => 60.0
    "h" => 3600.0
    "d" => 86_400.0
    else => 1.0
  }
}
