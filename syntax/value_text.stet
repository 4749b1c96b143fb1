// Reads the numbers in comparisons.

import scan { ParseError, Scanner }
import ../core/number { Number, from_digits }

const digits = ascii_set("0123456789")

pub fn parse_number(text: Str) -> Number fails ParseError {
  var input = scan.new(text)
  _ = input.skip_to_token()
  found = read_number(edit input)
  input.expect_end()
  found
}

pub fn read_number(edit input: Scanner) -> Number {
  has_minus = input.eat("-")
  whole = read_digits(edit input)
  fraction = if input.eat(".") { read_digits(edit input) } else { "" }
  from_digits(has_minus, whole, fraction)
}

fn read_digits(edit input: Scanner) -> Text {
  found = input.eat_while(digits)
  if found.is_empty() { fail input.error("expected a digit") }
  found
}
