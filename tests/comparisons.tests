// Examples of formulas and tables with comparisons.

import shortrule { Form, parse_formula, parse_table, simplify_formula, simplify_table }
import ./shorthands { simplified }

test "comparisons of one subject simplify each other, also in backticks" {
  rule = simplify_formula(
    parse_formula(
      each(
        "age >= 18 and age>=65 or age < 18 and age >= 65"
          + " or age >= 18 and member or age < 18 and member",
        "`age >= 18` and `age >= 65` or `age < 18` and `age >= 65`"
          + " or `age >= 18` and `member` or `age < 18` and `member`",
      )
    )
  )

  expect rule.text() == "age >= 65 or member" and rule.is_shortest
  expect rule.variables == ["age >= 18", "age >= 65", "age < 18", "member"]
  expect rule.irrelevant() == ["age >= 18", "age < 18"]
}

test "a subject holds one text, which may be one that's never mentioned" {
  expect simplified(
    `plan == "free" and not plan == "pro" and trial or plan == "pro" and not plan == "free"`
  ) == `plan == "pro" or (plan == "free" and trial)`
  expect simplified(`plan == "pro" and plan == "Pro"`) == "false"
  kept = each(`plan != "free" and plan != "pro"`, `s != "" and s != "x" and s != "xx"`)
  expect simplified(kept) == kept
}

test "numbers are compared by their values" {
  expect simplified("n >= 3 and n <= 3.0 and n != 3", each(Form.all)) == "false"
  expect simplified("n >= 3 and n <= 3.0 and n != 3", effort: 0) == "false"
  expect simplified("t < -5 or t < -4.5") == "t < -4.5"
}

test "there's a number between any two" {
  kept = each(
    "n > 3 and n < 4",
    "n > 0.1 and n < 0.10000000000000000001",
    "n > -0.01 and n < 0",
    "n > -10 and n < -9.99",
  )

  expect simplified(kept) == kept
}

test "a subject only holds the kinds of value that it's compared with" {
  expect simplified("age < 18 or age >= 18") == "true"
  expect simplified("(age < 18 or age >= 18) and (age != null or vip)") == "age != null"
  expect simplified("age != null") == "age != null"
}

test "a comparison that's only in `dont_care` adds to what its subject can hold" {
  rule = simplify_formula(parse_formula("n < 1 or n >= 1"), parse_formula("n == null and a"))
  expect rule.text() == "n != null"
}

test "different subjects are unrelated, and so is a subject's name alone" {
  kept = each("a < 1 and A > 2", "age and age == null", "not age and age == 1")
  expect simplified(kept) == kept
}

test "two spellings of a comparison are two variables with one answer" {
  rule = simplify_formula(parse_formula("`n>1` and not n > 1"))
  expect rule.variables == ["n>1", "n > 1"] and rule.text() == "false"
}

test "null in another case makes another variable with the same answer" {
  rule = simplify_formula(parse_formula("a == NULL and not a == null"))
  expect rule.variables == ["a == NULL", "a == null"] and rule.text() == "false"
}

test "a rule is the shortest among the comparisons that were written" {
  rule = simplify_formula(parse_formula("age == 18 or age > 18"))
  expect rule.text() == "age == 18 or age > 18" and rule.is_shortest
}

// Returns a table's rule, or the reason that it's refused.
fn outcome_of(lines: [Text], form: Form = :or_of_ands) -> Text {
  source = parse_table(lines.join("\n"))
  rule = simplify_table(source, form) catch e { return e.text() }
  rule.text()
}

test "rows may disagree about an impossible case" {
  lines: List<Text> = [
    "age < 18  age >= 65  member | discount",
    "1 - - | 0",
    "- 1 - | 1",
    "0 0 1 | 1",
    "0 0 0 | 0",
  ]

  expect outcome_of(lines) == "age >= 65 or (age >= 18 and member)"
  expect outcome_of(lines, :and_of_ors) == "age >= 18 and (age >= 65 or member)"
}

const ages = "age >= 18  age >= 65 | r"

test "a table needn't list an impossible case, and `else` doesn't reach it" {
  expect outcome_of([ages, "0 0 | 0", "1 1 | 1", "1 0 | 0"]) == "age >= 65"
  expect outcome_of([ages, "1 1 | 1", "else | 0"]) == "age >= 65"
  expect outcome_of([ages, "- 0 | 0", "1 1 | 0", "else | 1"]) == "false"
}

test "a refusal shows the first bad case that's possible" {
  expect outcome_of([ages, "0 0 | 0", "1 1 | 1"])
    == "the table doesn't say what the case [(age >= 18)=1 (age >= 65)=0] gives"
  expect outcome_of([ages, "- 1 | 1", "- - | 0"])
    == "the case [(age >= 18)=1 (age >= 65)=1] is true in row 1 and false in row 2"
}

test "a heading can't have one comparison twice" {
  expect outcome_of(["n>1  n > 1 | r", "else | 0"]) == "two columns are named n > 1"
}
