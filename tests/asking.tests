// Examples of asking a rule with real values.

import shortrule { Rule, Value, parse_formula, parse_number, simplify_formula }

fn rule_for(formula: Str) -> Rule { simplify_formula(parse_formula(formula)) }

fn number(text: Str) -> Value { :number(parse_number(text)) }

fn age(value: Value) -> Map<Text, Value> { Map.of_pairs([("age", value)]) }

const discount =
  "age >= 18 and age>=65 or age < 18 and age >= 65 or age >= 18 and member or age < 18 and member"

const no_member: Map<Text, Bool> = Map.of_pairs([("member", false)])

test "a rule answers for real values, and ignores names that it doesn't know" {
  (text, expected) = each(("65", true), ("64.5", false), ("64.99999999999999999999999", false))
  var values = age(number(text))
  if each(false, true) { values["height"] = number("180") }
  expect rule_for(discount).holds_for(values, no_member) == expected
}

test "a value that the terms use is needed, even if the others settle the answer" {
  expect rule_for(discount).holds_for(age(number("70"))) fails :missing_answer("member")
  expect rule_for(discount).holds_for(answers: no_member) fails :missing_value("age")
}

test "a subject that the terms don't use may be left out, but can't be given just anything" {
  rule = rule_for("age < 18 or age >= 18")
  expect rule.holds_for()
  expect rule.holds_for(age(each(Value.null, Value.text("18")))) fails :wrong_kind("age")
}

test "a subject that's compared with null can be null" {
  rule = rule_for("(age < 18 or age >= 18) and (age != null or vip)")
  expect not rule.holds_for(age(:null)) and rule.holds_for(age(number("0")))
  expect rule.holds_for(age(:text(""))) fails :wrong_kind("age")
}

test "a subject that's only compared with null can hold anything" {
  expect rule_for("age != null").holds_for(age(each(number("0"), Value.text("null"))))
}

test "one name can be both a subject and a plain variable" {
  rule = rule_for("age and age > 1")
  answer = each(false, true)
  expect rule.holds_for(age(number("2")), Map.of_pairs([("age", answer)])) == answer
  expect rule.holds_for(age(number("2"))) fails :missing_answer("age")
}

fn problem_with(formula: Str, values: Map<Text, Value>) -> Text {
  rule = rule_for(formula)
  _ = rule.holds_for(values) catch e { return e.text() }
  "none"
}

test "the error names the first subject or variable that has a problem" {
  expect problem_with("member and age > 1", age(:null)) == "the rule needs a yes or no for member"
  expect problem_with("age > 1 and member", age(:null))
    == "age was given a kind of value that it's never compared with"
  expect problem_with("age > 0 and member and age > 1", Map()) == "the rule needs a value for age"
}
