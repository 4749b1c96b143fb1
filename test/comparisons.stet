// Times inputs with many comparisons in a built program, from their text.
import shortrule { Form, parse_formula, simplify_formula }
import ./support/checks { check, timed }
import ./support/inputs { any_of }

fn code(n: Size) -> Text { "code == \"c{n % 200 + 1}\"" }

fn main() {
  cases: List<(Text, Text, Text)> = [
    ("100 bands", any_of(100, n => "x >= {n} and x < {n + 1}"), "x >= 0 and x < 100"),
    ("200 codes", any_of(200, n => "{code(n)} and not {code(n + 1)}"), any_of(200, code)),
  ]

  for (title, formula, expected) in cases {
    for form in Form.all {
      name = "{title}, as an {form.name}"
      rule = timed(name, 2s, () => simplify_formula(parse_formula(formula), form: form))
      check(name, rule, rule.text() == expected)
    }
  }
}
