// Conditions over named variables, and what they mean. The folder formula/ simplifies them.

import ./subjects { can_occur }
import ./terms { value_in }

pub type Formula =
  | constant(Bool)
  | variable(Text)
  | negation(Formula)
  | all_of(List<Formula>)
  | any_of(List<Formula>)
  | same(Formula, Formula)

// The claims about formulas are written in terms of these definitions.

// The answer that a case has to get, or none if it doesn't matter.
pub spec fn required(
  formula: Formula,
  dont_care: Formula,
  variables: [Text],
  case: [Bool],
) -> Bool? {
  if not can_occur(variables, case) { return none }
  if is_true(dont_care, variables, case) { none } else { is_true(formula, variables, case) }
}

pub spec fn is_true(formula: Formula, variables: [Text], case: [Bool]) -> Bool {
  match formula {
    :constant(value) => value
    :variable(name) => variables.find(name) is some(variable) and value_in(case, variable)
    :negation(inner) => not is_true(inner, variables, case)
    :all_of(parts) => every part in parts { is_true(part, variables, case) }
    :any_of(parts) => any part in parts { is_true(part, variables, case) }
    :same(left, right) => is_true(left, variables, case) == is_true(right, variables, case)
  }
}
