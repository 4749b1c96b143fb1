// The nulls and texts that a subject can hold, as far as a rule can tell them apart.

import ../core/comparison { sample_values }
import ../core/rule { Form }
import ../core/subjects { Compared }
import ../core/terms { Literal }

// A null or a text, known by those of a rule's literals that it meets. A term decides the rule's
// answer when all of its literals are met, so in an and-of-ors a literal is met when it's false.
pub data NonNumber { met: List<Literal> }

// `own` has a subject's variables, and `used` the literals of a rule's terms. Values that meet the
// same ones count once, and those that meet the fewest come first, as the hardest to settle.
pub fn non_numbers_of(own: [Compared], used: Set<Literal>, form: Form) -> List<NonNumber> {
  var literals = List<(Literal, Compared)>()
  for each in own {
    for value in [false, true] {
      literal = Literal { variable: each.variable, value }
      if used.has(literal) { literals.push((literal, each)) }
    }
  }

  var found = Set<NonNumber>()
  for value in sample_values(own.map(each => each.comparison.constant)) {
    if value is :number(_) { continue }
    met = literals.filter_map(((literal, each)) => {
      is_true = each.comparison.holds(value) == literal.value
      if is_true == (form == :or_of_ands) { literal } else { none }
    })

    found.add(NonNumber { met })
  }

  found.keys().sorted_by(value => value.met.size)
}
