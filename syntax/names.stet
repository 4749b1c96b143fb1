// How a variable's name is spelled, in formulas, tables and printed rules. A name that isn't a
// plain word or a comparison goes in backticks, where two backticks stand for one.

import scan { ParseError, Scanner }
import unicode
import ../core/comparison { Comparison, Operator, Value, opposite }
import ./value_text { read_number, read_text }

// These are recognized in any case, so that a `TRUE` from SQL isn't taken for a variable.
const keywords: List<Text> = ["and", "or", "not", "true", "false", "null"]

// Reads a name, or returns none and reads nothing if something else comes next.
pub fn read_name(edit input: Scanner) -> Text? {
  _ = input.skip_to_token()
  if input.peek() == '`' { return read_quoted(edit input) }

  var ahead = input
  word = ahead.eat_chars_while(is_word_char)
  if not is_plain(word) { return none }
  input = ahead
  if read_comparison(edit input, word) is some(found) { found.name } else { word }
}

// Returns the comparison that a name's whole text reads as, if it does.
pub fn comparison_in(name: Str) -> Comparison? { (try parse_comparison(name)).comparison }

// Reads the next word if it's this keyword, which is in lower case, and returns whether it was.
pub fn eat_keyword(edit input: Scanner, keyword: Str) -> Bool {
  _ = input.skip_to_token()
  var ahead = input
  if not ahead.eat_chars_while(is_word_char).equals_no_case_ascii(keyword) { return false }
  input = ahead
  true
}

// The opposite of `read_name`.
pub fn spelled(name: Str) -> Text {
  if is_plain(name) or is_plain_comparison(name) { name } else { "`{name.replace("`", "``")}`" }
}

// Like `spelled`, but for a name beside an operator, where a comparison is clearer in parentheses.
pub fn spelled_as_operand(name: Str) -> Text {
  if is_plain_comparison(name) { "({name})" } else { spelled(name) }
}

// Returns a comparison's name with the opposite operator, or none for any other name and for one
// that prints in backticks.
pub fn opposite_name(name: Str) -> Text? {
  found = try parse_comparison(name)
  if found.name != name { return none }

  Comparison { subject, operator, .. } = found.comparison
  constant = name["{subject} {operator.symbol} ".size..]
  "{subject} {opposite(operator).symbol} {constant}"
}

// A comparison's name is as it was written, but with one space on each side of its operator.
data Named { name: Text, comparison: Comparison }

fn parse_comparison(text: Str) -> Named? {
  if text.find_in(operator_starts) is none { return none }

  var input = scan.new(text)
  _ = input.skip_to_token()
  subject = input.eat_chars_while(is_word_char)
  found = read_comparison(edit input, subject) catch ParseError(_) { return none }
  if is_plain(subject) and input.skip_to_token() is none { found } else { none }
}

// Looking for these first keeps plain names quick.
const operator_starts = ascii_set("=!<>")

// Reads what follows a subject, or returns none and reads nothing if that isn't a comparison.
fn read_comparison(edit input: Scanner, subject: Str) -> Named? {
  var ahead = input
  if not operator_starts.has(try ahead.skip_to_token()) { return none }
  operator = try Operator.all.first_where(each => ahead.rest.starts_with(each.symbol))
  _ = ahead.eat(operator.symbol)
  _ = ahead.skip_to_token()

  start = ahead.offset()
  constant = read_constant(edit ahead)
  if operator is not :equal | :unequal and constant is not some(:number(_)) {
    fail ahead.error_at(start, "expected a number after {operator.symbol}")
  }

  comparison = Comparison { subject, operator, constant: try constant }
  input = ahead
  Named { name: "{subject} {operator.symbol} {input.text_since(start)}", comparison }
}

fn read_constant(edit input: Scanner) -> Value? {
  next = try input.peek()
  if next == '"' { return :text(read_text(edit input)) }
  if eat_keyword(edit input, "null") { return :null }
  if next != '-' and not next.is_digit() { return none }

  // Otherwise a heading would take `n > 1e3` for two columns.
  number = read_number(edit input)
  if input.peek() is some(c) and is_word_char(c) {
    fail input.error("expected the end of the number")
  }

  :number(number)
}

fn is_plain_comparison(name: Str) -> Bool {
  parse_comparison(name) is some(found) and found.name == name
}

fn read_quoted(edit input: Scanner) -> Text {
  start = input.offset()
  _ = input.eat("`")
  var name = ""
  loop {
    name.add(input.eat_until('`'))
    if not input.eat("`") {
      fail input.error_at(start, "this name has no closing backtick")
    }

    if not input.eat("`") { return name }
    name.push('`')
  }
}

// A name can't start with a digit, or `age == 18` would be taken to compare two variables.
fn is_plain(name: Str) -> Bool {
  chars = name.char_list()
  first = chars.first() else return false
  (unicode.is_letter(first) or first == '_')
    and chars.all(is_word_char)
    and not keywords.any(keyword => name.equals_no_case_ascii(keyword))
}

fn is_word_char(c: Char) -> Bool { unicode.is_letter(c) or c.is_digit() or c is '_' | '.' }
