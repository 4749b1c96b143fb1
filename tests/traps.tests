// Answers that are right by README.md, but could surprise someone who pastes conditions from code.

import shortrule { parse_formula, parse_table, simplify_formula, simplify_table }
import ./shorthands { simplified }

test "a named constant is read as a yes-or-no variable, unless it's in quotes" {
  bare = simplify_formula(parse_formula("status == ACTIVE"))
  expect bare.text() == "(not status and not ACTIVE) or (status and ACTIVE)"
  expect bare.variables == ["status", "ACTIVE"]

  quoted = simplify_formula(parse_formula(`status == "ACTIVE"`))
  expect quoted.text() == `status == "ACTIVE"` and quoted.variables.size == 1
}

test "`None` and `false` aren't values that a subject is compared with" {
  expect simplified("x == None") == "(not x and not None) or (x and None)"
  expect simplified("flag == false or flag == null and z") == "not flag or (flag == null and z)"
  expect simplified(`flag == "false" or flag == null and z`)
    == `flag == "false" or (flag == null and z)`
}

test "a null check can be dropped" {
  rule = simplify_formula(parse_formula("age != null and age < 18"))
  expect rule.text() == "age < 18" and rule.irrelevant() == ["age != null"]
}

test "a null check can stop guarding what follows it" {
  expect simplified("user != null and user.age > 18 or guest", :and_of_ors)
    == "(user != null or guest) and (user.age > 18 or guest)"
}

test "simplifying a printed rule again can forget a null, unless it's mentioned again" {
  printed = simplified("not (age < 18) or age == null")
  expect printed == "not (age < 18)" and simplified(printed) == "age >= 18"
  expect simplified(printed, dont_care: "age == null and false") == printed
}

test "a version is read as a decimal" {
  expect simplified("v >= 1.10 and v >= 1.9") == "v >= 1.9"
  expect simplified("v >= 1.10 and v >= 1.09") == "v >= 1.10"
}

test "a row that no values can give is dropped" {
  source = parse_table("age >= 65  age >= 18 | r\n1 0 | 1\nelse | 0")
  expect simplify_table(source).text() == "false"
}

test "a rule can rest on a variable that's only in `dont_care`" {
  rule = simplify_formula(parse_formula("a and b"), parse_formula("c != (a and b)"))
  expect rule.text() == "c" and rule.variables == ["a", "b", "c"]
  expect rule.irrelevant() == ["a", "b"]
}
