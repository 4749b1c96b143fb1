// Times inputs with many comparisons in a built program, from their text.
import shortrule { Form }

fn any_of(count: Size, term: fn(Size) -> Text) -> Text { List.filled_by(count, term).join(" or ") }

fn check(name: Str, formula: Str, expected: Str) {
  for form in Form.all {
    start = Clock.monotonic()
    rule = shortrule.simplify_formula(shortrule.parse_formula(formula), form: form)
    elapsed = Clock.monotonic() - start
    Console.print("{name}, as an {form.name}: {elapsed}")
    if rule.text() != expected { panic("that isn't the expected rule") }
    if elapsed >= 2s { panic("that took too long") }
  }
}

fn code(n: Size) -> Text { "code == \"c{n % 200 + 1}\"" }

fn main() {
  check("100 bands", any_of(100, n => "x >= {n} and x < {n + 1}"), "x >= 0 and x < 100")
  check("200 codes", any_of(200, n => "{code(n)} and not {code(n + 1)}"), any_of(200, code))
}
