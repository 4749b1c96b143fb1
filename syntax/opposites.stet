// Chooses the negated comparisons that print with the opposite operator, as `age < 65` does for
// `not (age >= 65)`.

import ../core/comparison { Comparison, Value, sample_values }
import ../core/rule { Rule }
import ../core/subjects { subjects_of }
import ../core/terms { Literal }
import ./names { comparison_in, opposite_name }

pub type Opposites {
  // These have an item for each of the rule's variables.
  comparisons: List<Comparison?>,
  names: List<Text?>,

  // For each subject, samples of the nulls and texts that it can hold.
  non_numbers: Map<Text, List<Value>>,
}

pub fn Opposites.new(rule: Rule) -> Opposites {
  irrelevant = Set.of(rule.irrelevant())
  names = rule.variables.map(name => {
    opposite = try opposite_name(name)
    if irrelevant.has(opposite) { none } else { opposite }
  })

  var non_numbers = Map<Text, List<Value>>()
  for subject, own in subjects_of(rule.variables) {
    samples = sample_values(own.map(each => each.comparison.constant)).keys()
    non_numbers[subject] = samples.filter(value => value is not :number(_))
  }

  Opposites { comparisons: rule.variables.map(comparison_in), names, non_numbers }
}

// Returns the comparison to print in place of a literal, or none if it prints as it is.
pub fn Opposites.name_for(self, literal: Literal) -> Text? {
  if literal.value or @is_inexact(literal) { none } else { @names[literal.variable] }
}

// Returns whether the opposite would answer differently for some value. If `age` is null,
// `not (age < 18)` is true, but `age >= 18` is false.
fn Opposites.is_inexact(self, literal: Literal) -> Bool {
  if literal.value or @names[literal.variable] is none { return false }
  @comparisons[literal.variable] is some(own)
    and own.operator is not :equal | :unequal
    and not @non_numbers[own.subject].is_empty()
}
