// Shorthands for tests that call the package as a user would.

import random { Rng }
import shortrule { Form, parse_formula, simplify_formula }

// Returns the printed rule for a formula's text.
pub fn simplified(
  formula: Str,
  form: Form = :or_of_ands,
  effort: Size? = none,
  dont_care: Str = "false",
) -> Text {
  simplify_formula(parse_formula(formula), parse_formula(dont_care), form, effort).text()
}

pub fn pick<T: Copy>(edit rng: Rng, choices: [T]) -> T { choices[rng.below(choices.size)] }
