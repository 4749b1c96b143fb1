// Times the printing of large rules whose subjects can be null or a text, in a built program.
import shortrule { Form, parse_formula, simplify_formula }
import ./support/checks { check, timed }
import ./support/inputs { any_of, pairs }

fn check_largest() {
  formula = parse_formula("not (age < 18) and member or {pairs(16)}")
  rule = simplify_formula(formula, parse_formula("age == null"), :and_of_ors)
  check("the largest rule", rule, rule.terms.size == 131_072)
  text = timed("printing it", 2s, () => rule.text())
  if text.count("not (age < 18)") != 65_536 or text.contains("age >= 18") {
    panic("that isn't the expected text")
  }
}

// Finding a rule takes time in proportion to its size, and several times more than printing it.
fn check_in_proportion(name: Str, part: Str, dont_care: Str) {
  for form in Form.all {
    large = if form == :and_of_ors {
      "{part} or {pairs(14)}"
    } else {
      "({part}) and not ({pairs(14)})"
    }

    start = Clock.monotonic()
    rule = simplify_formula(parse_formula(large), parse_formula(dont_care), form)
    found = Clock.monotonic()
    size = rule.text().size
    printing = Clock.monotonic() - found
    Console.print("{name}, as an {form.name}: {size} bytes in {printing}")
    if printing > found - start { panic("printing took longer than finding the rule") }
  }
}

fn main() {
  check_in_proportion("a settled null", "age == null and b or not age < 18 and (b or c)", "false")
  check_in_proportion("an unsettled null", "not age < 18 and b or age == null and c", "false")
  check_in_proportion("two subjects", "not x < 1 and b or not y > 2", "x == null or y == null")

  texts = any_of(100, n => "age == \"t{n}\"")
  check_in_proportion("many texts", "not age < 18 and b or c", texts)
  check_largest()
}
