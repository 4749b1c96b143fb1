// Reads the numbers and texts in comparisons.

import scan { ParseError, Scanner }
import ../core/number { Number, from_digits }

const digits = ascii_set("0123456789")
const text_ends = ascii_set("\"\r\n")

pub fn parse_number(text: Str) -> Number fails ParseError {
  var input = scan.new(text)
  _ = input.skip_to_token()
  found = read_number(edit input)
  input.expect_end()
  found
}

pub fn read_number(edit input: Scanner) -> Number {
  has_minus = input.eat("-")
  whole = read_digits(edit input)
  fraction = if input.eat(".") { read_digits(edit input) } else { "" }
  from_digits(has_minus, whole, fraction)
}

fn read_digits(edit input: Scanner) -> Text {
  found = input.eat_while(digits)
  if found.is_empty() { fail input.error("expected a digit") }
  found
}

// A text is on one line in double quotes, inside which two stand for one.
pub fn read_text(edit input: Scanner) -> Text {
  start = input.offset()
  _ = input.eat(`"`)
  var text = ""
  loop {
    text.add(input.eat_until_one_of(text_ends))
    if not input.eat(`"`) {
      fail input.error_at(start, "this text has no closing quote on its line")
    }

    if not input.eat(`"`) { return text }
    text.push('"')
  }
}
