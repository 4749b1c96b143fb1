// A subject with more than 32 limits is sorted in the diagram, which a caller mustn't notice.

import shortrule {
  Value, parse_formula, parse_number, parse_table, simplify_formula, simplify_table,
}

test "falling bands join into one, beside a null and a text" {
  bands = List.filled_by(40, n => "x >= {39 - n} and x < {40 - n}").join(" or ")
  formula = parse_formula(bands + ` or x == null or x == "n/a"`)
  rule = simplify_formula(formula, effort: each(none, 0))
  expect rule.text() == `x == null or x == "n/a" or (x < 40 and x >= 0)`
  expect rule.variables.size == 82 and rule.irrelevant().size == 78

  answers: List<(Value, Bool)> = [
    (:null, true),
    (:text("n/a"), true),
    (:number(parse_number("39.5")), true),
    (:text("N/A"), false),
    (:number(parse_number("40")), false),
  ]

  for (value, answer) in answers {
    expect rule.holds_for(Map.of_pairs([("x", value)])) == answer
  }
}

const falling_limits: List<Text> = List.filled_by(40, n => "x < {40 - n}")
const top_row_only = "{falling_limits.join("  ")} | r\n0{" -".repeat(39)} | 1"

test "a table of falling limits shows its first missing case, in the order of its columns" {
  _ = simplify_table(parse_table(top_row_only)) catch :missing_case(case) {
    expect case.variables == falling_limits and case.values == [true] + List.filled(39, false)
    return
  }

  panic("the table wasn't refused")
}

test "a table of falling limits needs only the one that its row has" {
  expect simplify_table(parse_table("{top_row_only}\nelse | 0")).text() == "x >= 40"
}
