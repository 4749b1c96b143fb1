// A line of dashes could be an underline, or a row which says that no unlisted case matters.

import shortrule { ParseError, Row, Table, parse_table, simplify_table }

fn refusal_place(text: Str) -> (Int, Int)? {
  _ = parse_table(text) catch e {
    expect e.message.contains("remove") and e.message.contains("else | -")
    return (e.line, e.column)
  }

  none
}

test "an underlined heading is refused" {
  underline = each("- - - | -", "---|-", "------|---")
  ending = each("\nelse | 0", "")
  expect refusal_place("a b c | r\n{underline}\n1 1 1 | 1{ending}") == (2, 1)
}

test "a row of dashes is refused wherever it stands" {
  expect refusal_place("a b c | r\n1 1 1 | 1\n0 0 0 | 0\n  - - - | -  # the rest") == (4, 3)
  expect refusal_place("a b c | r\nelse | 0\n- - - | -") == (3, 1)
  expect refusal_place("- - - | -\na b c | r\nelse | 0") == (1, 1)
}

test "a table with no variables needs `else` to say that its one case doesn't matter" {
  expect refusal_place("| r\n| -") == (2, 1)

  source = parse_table("| r\nelse | -")
  expect simplify_table(source).text() == "false"
  expect simplify_table(source, :and_of_ors).text() == "true"
}

test "a row of dashes with no result doesn't take one from the next line" {
  expect parse_table("a b | r\n- - |\n-") fails ParseError { line: 2, column: 6, .. }
}

test "a row with anything but a dash in it is still read" {
  expect simplify_table(parse_table("a b c | r\n- - - | 1")).text() == "true"
  expect simplify_table(parse_table("a b c | r\n1 1 1 | 1\n0 - - | -\nelse | 0")).text()
    == "b and c"
}

test "a table that a program builds may have a row of dashes" {
  rows: List<Row> = [
    Row { cells: [:either, :either, :either], outcome: :dont_care },
    Row { cells: [:yes, :yes, :yes], outcome: :yes },
  ]

  expect simplify_table(Table { variables: ["a", "b", "c"], rows, otherwise: :no }).text() == "true"
}
