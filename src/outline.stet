// The outline of a text is the text with each number, code and date word replaced by `#`. Texts
// that a program stamps out from one template, such as a calendar's headings, share an outline.

// A word this long that has a digit is a code, even if it starts with letters.
const min_code_size = 16

const alphanumeric = ascii_set_where(c => c.is_letter() or c.is_digit())
const digits = ascii_set("0123456789")

const date_names: [Str] = [
  "january", "february", "march", "april", "may", "june", "july", "august", "september", "october",
  "november", "december", "monday", "tuesday", "wednesday", "thursday", "friday", "saturday",
  "sunday",
]

pub data Outline { text: Text, has_date: Bool }

pub fn of(text: Str) -> Outline {
  var outline = Outline { text: "", has_date: false }
  var rest = text
  while rest.find_in(alphanumeric) is some(start) {
    end = rest.skip(start, alphanumeric)
    word = rest[start..end]
    outline.text.add(rest[..start])
    outline.text.add(if is_date_name(word) { "#" } else { mask_digits(word) })
    outline.has_date = outline.has_date or is_date_name(word) or is_year(word)
    rest = rest[end..]
  }

  outline.text.add(rest)
  outline
}

// "page12" becomes "page#", but all of "3rd" or "a9f3" is masked.
fn mask_digits(word: Str) -> Text {
  first_digit = word.find_in(digits) else return word
  is_numbered_name = word.size < min_code_size and word.skip(first_digit, digits) == word.size
  if is_numbered_name { "{word[..first_digit]}#" } else { "#" }
}

// A month or a weekday in English, in full or in three letters.
fn is_date_name(word: Str) -> Bool {
  date_names.any(name => name.equals_no_case_ascii(word) or name[..3].equals_no_case_ascii(word))
}

fn is_year(word: Str) -> Bool { word.parse_digits(10) is some(year) and 1900 <= year < 2200 }
