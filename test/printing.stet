// Times the printing of large rules whose subjects can be null or a text, in a built program.
import shortrule { parse_formula, simplify_formula }

fn pairs(count: Size) -> Text { List.filled_by(count, n => "a{n} and b{n}").join(" or ") }

fn check_largest() {
  formula = parse_formula("not (age < 18) and member or {pairs(16)}")
  rule = simplify_formula(formula, parse_formula("age == null"), :and_of_ors)
  start = Clock.monotonic()
  text = rule.text()
  elapsed = Clock.monotonic() - start
  Console.print("{rule.terms.size} terms: {elapsed}")
  if rule.terms.size != 131_072 { panic("that isn't the expected rule") }
  if text.count("not (age < 18)") != 65_536 or text.contains("age >= 18") {
    panic("that isn't the expected text")
  }

  if elapsed >= 2s { panic("that took too long") }
}

fn main() { check_largest() }
