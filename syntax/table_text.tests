import ./helpers { problem_with }

test "a table has a heading, rows, comments and an else row" {
  text = """
    member `spent > 50` | discount
    yes    -            | TRUE

    0      1            | -   # This never happens.
    else                | no
    """

  rows: List<Row> = [
    Row { cells: [:yes, :either], outcome: :yes },
    Row { cells: [:no, :yes], outcome: :dont_care },
  ]

  expect parse(text) == Table { variables: ["member", "spent > 50"], rows, otherwise: :no }
}

test "a heading can have comparisons" {
  expect parse(
    `age<18  plan == "a | b # c" member t != -1 n == null | cost > 0 # A note.`
  ).variables == ["age < 18", `plan == "a | b # c"`, "member", "t != -1", "n == null"]
  expect problem_with(parse, "n > 1e3 | x") == "1:6 expected the end of the number"
  expect problem_with(parse, each("a n >\n1 | 1", "a n # A note.\n> 1 | x"))
    == "1:3 a comparison in a heading has to be on one line"
}

test "digits and dashes need no spaces between them" {
  expect parse("a b c|x\r\n1-0|1\r\n") == parse("a b c | x\n1 - 0 | 1")
}

test "the heading and each row are one line" {
  expect problem_with(parse, "a\nb | x\n1 0 | 1") == "1:2 expected a variable or a |"
  expect problem_with(parse, "a b | x 1 0 | 1") == "1:8 expected the end of the line"
  expect problem_with(parse, "a b | x\n1 0 | 1 0 1 | 0") == "2:8 expected the end of the line"
  expect problem_with(parse, "a b | x\n0 # 1 | 1\n1 | 0") == "2:2 expected a cell or a |"
  expect problem_with(parse, "a b | x\nelse\n| 0") == "2:5 expected a |"
}

test "a row with no result doesn't take one from the next line" {
  expect parse("a b | x\n1 0 |\n0 1 1 | 1\nelse | 0") fails _
}

test "a comment doesn't hide the rows after it in text whose lines end with a bare CR" {
  expect parse("a b | x\r- - | -\r1 1 | 1 # both\r1 0 | 0\r") fails _
}

test "without an else row, nothing is assumed about unlisted cases" {
  expect parse("a | x\n1 | 1").otherwise is none
}

test "a mistake is reported with its place" {
  expect problem_with(parse, "") == "1:1 expected a variable or a |"
  expect problem_with(parse, "1 0 | 1") == "1:1 expected a variable or a |"
  expect problem_with(parse, "a b |\n1 0 | 1") == "1:6 expected a name for the result"
  expect problem_with(parse, "a b | x\n1 0 | 1\n1 | 0") == "3:1 expected 2 cells, and found 1"
  expect problem_with(parse, "a b | x\n1 2 | 1")
    == "2:3 expected 1, 0, yes, no, true, false or a dash"
  expect problem_with(parse, "a b | x\n1 0 |")
    == "2:6 expected 1, 0, yes, no, true, false or a dash"
  expect problem_with(parse, "a | x\nelse | 0\n1 | 1") == "3:1 the else row has to come last"
}

test "no text makes the parser panic" (text: Text) {
  _ = problem_with(parse, each("", "a b | x\n") + text)
}
