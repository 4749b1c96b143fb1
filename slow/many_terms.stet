// Checks that a huge rule takes time in proportion to its size. It compares two times, so run it on
// a quiet machine: `stet build slow/many_terms.stet -o tmp/many_terms && tmp/many_terms`.
import shortrule { Formula }

// "An odd number of these" needs a term for half of all the cases.
fn nanoseconds_per_literal(variable_count: Size) -> Int {
  var formula = Formula.constant(false)
  for n in 0..variable_count { formula = :negation(:same(formula, :variable("v{n}"))) }

  start = Clock.monotonic()
  rule = shortrule.simplify_formula(formula, effort: 0)
  elapsed = Clock.monotonic() - start
  if rule.terms.size != 1 << (variable_count - 1) { panic("that isn't the expected rule") }

  each = elapsed.micros() * 1000 / (rule.terms.size * variable_count)
  Console.print("{rule.terms.size} terms: {each} ns for each literal")
  each
}

fn main() {
  small = nanoseconds_per_literal(16)
  large = nanoseconds_per_literal(20)

  // The larger diagram fits the processor's cache less well.
  if large > 4 * small { panic("the time grows faster than the rule") }
}
