// Examples of how a negated comparison prints.

import shortrule { Form, Formula, parse_formula, simplify_formula }
import ./shorthands { simplified }

test "a negated comparison prints with the opposite operator, and only the text changes" {
  formula = parse_formula(`not (age < 18 or age >= 65 or country != "US") and not banned`)
  rule = simplify_formula(formula, form: each(Form.all))
  expect rule.text() == `age >= 18 and age < 65 and country == "US" and not banned`
  expect rule.variables == ["age < 18", "age >= 65", `country != "US"`, "banned"]
  expect rule.irrelevant().is_empty()
  if rule.form == :or_of_ands {
    expect rule.terms.map(term => term.map(literal => literal.value))
      == [[false, false, false, false]]
  }
}

test "the subject and the constant stay as they were spelled" {
  expect simplified("not (t <= -4.50 or t > 100)", effort: each(none, 0))
    == "t > -4.50 and t <= 100"
  expect simplified(`not (user == NULL) and not (title == "a >= ""b""")`)
    == `user != NULL and title != "a >= ""b"""`
  expect simplified("not (owner != null)") == "owner == null"
  expect simplified("not größe.cm<007") == "größe.cm >= 007"
}

test "a name that prints in backticks keeps its `not`" {
  expect simplified(each("not age>=65", "not `age >= 65`")) == "age < 65"
  kept = each("not `age>=65`", "not `first order`", "not ` age >= 65 `", "not `(age >= 65)`")
  expect simplified(kept) == kept
}

test "an opposite that's listed as irrelevant isn't printed" {
  rule = simplify_formula(parse_formula("not (age >= 65) or age < 65"))
  expect rule.text() == "not (age >= 65)" and rule.irrelevant() == ["age < 65"]
}

test "an opposite is printed if only another spelling of it is irrelevant" {
  other = each("age < 65.0", "age<65")
  rule = simplify_formula(parse_formula("not (age >= 65) or `{other}`"))
  expect rule.text() == "age < 65" and rule.irrelevant() == [other]
}

test "a comparison keeps its `not` if the opposite would turn away a null or a text" {
  operator = each("<", "<=", ">", ">=")
  constant = each("null", `"unknown"`)
  formula = "not (age {operator} 18) or age == {constant}"
  expect simplified(formula, each(Form.all)) == "not (age {operator} 18)"
}

test "a null doesn't hold back `==`, `!=` or another subject" {
  expect simplified("(not (age == 18) or age == null) and not (height < 150)", each(Form.all))
    == "age != 18 and height >= 150"
}

test "the opposite is printed if the rule has already turned away a null" {
  form = each(Form.all)
  expect simplified("age != null and not age < 18", form) == "age != null and age >= 18"
  expect simplified("(age != null or a) and not age < 18 and age < 65", form)
    == "age >= 18 and age < 65"
  expect simplified("vip or age != null and not age < 18", :and_of_ors)
    == "(vip or age != null) and (vip or age >= 18)"
}

test "the opposite is printed if another term lets a null in" {
  expect simplified("age == null or not age < 18 and member")
    == "age == null or (age >= 18 and member)"
  expect simplified("age == null and vip or not age < 18 and member")
    == "(age == null and vip) or (not (age < 18) and member)"
}

test "every null and text has to be settled" {
  expect simplified(`age != null and not age < 18 or age == "n/a"`, each(Form.all))
    == "age != null and not (age < 18)"
}

test "two comparisons can't each leave a null to the other" {
  expect simplified("not age < 65 or not age >= 18 or age == null", each(Form.all))
    == "not (age < 65) or not (age >= 18)"
}

test "each term is judged by itself" {
  expect simplified("a and not age < 18 or b and age != null and not age < 18")
    == "(a and not (age < 18)) or (age >= 18 and b and age != null)"
}

test "the text gives the rule's answer for a null, even if that case doesn't matter" {
  rule = simplify_formula(parse_formula("not age < 18"), dont_care: parse_formula("age == null"))
  expect rule.text() == "not (age < 18)"
}
