// Answers that are right by README.md, but could surprise someone who pastes conditions from code.

import shortrule { parse_formula, parse_table, simplify_formula, simplify_table }

test "a named constant is read as a yes-or-no variable, unless it's in quotes" {
  bare = simplify_formula(parse_formula("status == ACTIVE"))
  expect bare.text() == "(not status and not ACTIVE) or (status and ACTIVE)"
  expect bare.variables == ["status", "ACTIVE"]

  quoted = simplify_formula(parse_formula(`status == "ACTIVE"`))
  expect quoted.text() == `status == "ACTIVE"` and quoted.variables.size == 1
}

test "a null check can be dropped" {
  rule = simplify_formula(parse_formula("age != null and age < 18"))
  expect rule.text() == "age < 18" and rule.irrelevant() == ["age != null"]
}

test "a null check can stop guarding what follows it" {
  formula = parse_formula("user != null and user.age > 18 or guest")
  expect simplify_formula(formula, form: :and_of_ors).text()
    == "(user != null or guest) and (user.age > 18 or guest)"
}

test "a version is read as a decimal" {
  expect simplify_formula(parse_formula("v >= 1.10 and v >= 1.9")).text() == "v >= 1.9"
}

test "a row that no values can give is dropped" {
  source = parse_table("age >= 65  age >= 18 | r\n1 0 | 1\nelse | 0")
  expect simplify_table(source).text() == "false"
}

test "a rule can rest on a variable that's only in `dont_care`" {
  rule = simplify_formula(parse_formula("a and b"), parse_formula("c != (a and b)"))
  expect rule.text() == "c" and rule.variables == ["a", "b", "c"]
  expect rule.irrelevant() == ["a", "b"]
}
