// How a variable's name is spelled, in formulas, tables and printed rules. A name that isn't a
// plain word goes in backticks, where two backticks stand for one.

import scan { Scanner }
import unicode

// These are recognized in any case, so that a `TRUE` from SQL isn't taken for a variable.
const keywords: List<Text> = ["and", "or", "not", "true", "false"]

// Reads a name, or returns none and reads nothing if something else comes next.
pub fn read_name(edit input: Scanner) -> Text? {
  _ = input.skip_to_token()
  if input.peek() == '`' { return read_quoted(edit input) }

  var ahead = input
  word = ahead.eat_chars_while(is_word_char)
  if not is_plain(word) { return none }
  input = ahead
  word
}

// Reads the next word if it's this keyword, which is in lower case, and returns whether it was.
pub fn eat_keyword(edit input: Scanner, keyword: Str) -> Bool {
  _ = input.skip_to_token()
  var ahead = input
  if not ahead.eat_chars_while(is_word_char).equals_no_case_ascii(keyword) { return false }
  input = ahead
  true
}

// The opposite of `read_name`.
pub fn spelled(name: Str) -> Text {
  if is_plain(name) { name } else { "`{name.replace("`", "``")}`" }
}

fn read_quoted(edit input: Scanner) -> Text {
  start = input.offset()
  _ = input.eat("`")
  var name = ""
  loop {
    name.add(input.eat_until('`'))
    if not input.eat("`") {
      fail input.error_at(start, "this name has no closing backtick")
    }

    if not input.eat("`") { return name }
    name.push('`')
  }
}

// A name can't start with a digit, or `age == 18` would be taken to compare two variables.
fn is_plain(name: Str) -> Bool {
  chars = name.char_list()
  first = chars.first() else return false
  (unicode.is_letter(first) or first == '_')
    and chars.all(is_word_char)
    and not keywords.any(keyword => name.equals_no_case_ascii(keyword))
}

fn is_word_char(c: Char) -> Bool { unicode.is_letter(c) or c.is_digit() or c is '_' | '.' }
