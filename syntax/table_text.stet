// Reads a table such as this one, in which a dash is "either" in a cell and "doesn't matter" in a
// result.
//
//     member coupon | discount
//     1      -      | 1
//     0      1      | -   # This never happens.
//     else          | 0

import scan { Comments, ParseError, Scanner }
import ../core/truth_table { Cell, Outcome, Row, Table }
import ./names { eat_keyword, read_name }

pub fn parse(text: Str) -> Table fails ParseError {
  var input = scan.new(text, Comments { line: "#" })
  refuse_underline(input)
  variables = read_heading(edit input)

  var rows = List<Row>()
  while input.skip_to_token() is not none {
    refuse_underline(input)
    if eat_keyword(edit input, "else") {
      expect_more(input, "a |")
      input.expect_token("|")
      otherwise = read_outcome(edit input)
      refuse_underline(input)
      if input.skip_to_token() is not none { fail input.error("the else row has to come last") }
      return Table { variables, rows, otherwise }
    }

    rows.push(read_row(edit input, variables.size))
  }

  Table { variables, rows }
}

// Fails if the next line is all dashes on both sides of its bar. It looks like an underline, but as
// a row it would say that no unlisted case matters, whatever the `else` gives.
fn refuse_underline(input: Scanner) {
  var ahead = input
  _ = ahead.skip_to_token()
  start = ahead.offset()
  while ahead.eat_token("-") {}
  if not ahead.eat_token("|") { return }
  loop {
    if not ahead.eat_token("-") { return }
    if is_at_line_end(ahead) { break }
  }

  if ahead.text_since(start).has('\n') { return }
  fail input.error_at(
    start,
    "a row can't be all dashes, so remove this line, or end the table with `else | -`",
  )
}

// The result's name is only there for people to read.
fn read_heading(edit input: Scanner) -> List<Text> {
  var variables = List<Text>()
  while not input.eat_token("|") {
    variables.push(read_column(edit input) else fail input.error("expected a variable or a |"))
    expect_more(input, "a variable or a |")
  }

  expect_more(input, "a name for the result")
  if read_column(edit input) is none { fail input.error("expected a name for the result") }
  expect_line_end(input)
  variables
}

fn read_column(edit input: Scanner) -> Text? {
  _ = input.skip_to_token()
  start = input.offset()
  name = try read_name(edit input)

  // A line break in backticks is part of the name.
  if input.text_since(start).has('\n') and not name.has('\n') {
    fail input.error_at(start, "a comparison in a heading has to be on one line")
  }

  name
}

fn read_row(edit input: Scanner, width: Size) -> Row {
  start = input.offset()
  var cells = List<Cell>()
  while not input.eat_token("|") {
    cells.push(read_cell(edit input))
    expect_more(input, "a cell or a |")
  }

  if cells.size != width {
    fail input.error_at(
      start,
      "expected {width.with_noun("cell", "cells")}, and found {cells.size}",
    )
  }

  Row { cells, outcome: read_outcome(edit input) }
}

const cell_words = "1, 0, yes, no, true, false or a dash"

fn read_outcome(edit input: Scanner) -> Outcome {
  expect_more(input, cell_words)
  cell = read_cell(edit input)
  expect_line_end(input)
  match cell {
    :no => :no
    :yes => :yes
    :either => :dont_care
  }
}

fn read_cell(edit input: Scanner) -> Cell {
  if input.eat_token("0") { return :no }
  if input.eat_token("1") { return :yes }
  if input.eat_token("-") { return :either }
  if eat_keyword(edit input, "no") or eat_keyword(edit input, "false") { return :no }
  if eat_keyword(edit input, "yes") or eat_keyword(edit input, "true") { return :yes }
  fail input.error("expected {cell_words}")
}

// The heading and each row are one line, or a row that's too short could borrow from the next one.
fn expect_more(input: Scanner, expected: Str) {
  if is_at_line_end(input) { fail input.error("expected {expected}") }
}

fn expect_line_end(input: Scanner) {
  if not is_at_line_end(input) { fail input.error("expected the end of the line") }
}

fn is_at_line_end(input: Scanner) -> Bool {
  var ahead = input
  ahead.skip_to_token() is none or ahead.text_since(input.offset()).has('\n')
}
