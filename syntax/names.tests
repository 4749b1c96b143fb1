import ./value_text { parse_number }

test "a name is a comparison if its whole text reads as one" {
  expect comparison_in(each("age >= 18", "age>=18.0", " age\t>= 018 "))
    == Comparison { subject: "age", operator: :at_least, constant: :number(parse_number("18")) }
  expect comparison_in(`s != "a""b"`)
    == Comparison { subject: "s", operator: :unequal, constant: :text(`a"b`) }
}

test "any other name is a plain variable" {
  name = each(
    "",
    "age",
    "a == b",
    "a < b",
    "> 1",
    "1 < 2",
    "not > 1",
    "null == null",
    "my age > 1",
    "(n > 1)",
    "`n` > 1",
    "n > 1 or a",
    "n > 1 # note",
    "n > 1e3",
    `s == "a`,
    `s < "a"`,
  )

  expect comparison_in(name) is none
}

test "a name that's nearly a comparison reads back as it was spelled" {
  name = each("", " ")
    + each("n", "or", "`n`")
    + each("==", " == ", "  < ", " <= ", " = ")
    + each("1", "-1.", "NULL", "b", "\"`\"", "\"\n\"")
    + each("", " ", "x")
  text = spelled(name)
  var input = scan.new(text)
  expect read_name(edit input) == name and input.is_at_end()
}
