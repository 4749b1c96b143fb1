// Chooses the negated comparisons that print with the opposite operator, as `age < 65` does for
// `not (age >= 65)`.
//
// A literal is inexact if its opposite would answer differently for some value. If `age` is null,
// `not (age < 18)` is true, but `age >= 18` is false. It keeps its `not` unless each such value is
// settled, which means that the rule's answer is the same either way.

import ../core/rule { Rule }
import ../core/subjects { Compared, subjects_of }
import ../core/terms { Literal, Term }
import ./names { opposite_name }
import ./non_numbers { NonNumber, non_numbers_of }
import ./sorted_terms { SortedTerms }

// How a comparison prints when it's negated. It has no `opposite` if it always keeps its `not`.
data Negation { subject: Text, opposite: Text?, is_inexact: Bool }

pub type Opposites {
  negations: List<Negation?>,               // For each variable, or none for a plain one.
  non_numbers: Map<Text, List<NonNumber>>,  // For each subject that has an inexact literal.
  exact_terms: SortedTerms,                 // No opposite can change what these terms mean.
}

pub fn Opposites.new(rule: Rule) -> Opposites {
  subjects = subjects_of(rule.variables)
  negations = negations_of(rule, subjects)

  var used = Set<Literal>(), non_numbers = Map<Text, List<NonNumber>>()
  for term in rule.terms { used.extend(term) }
  for subject, own in subjects {
    negated = own.map(each => Literal { variable: each.variable, value: false })
    if negated.any(literal => used.has(literal) and is_inexact(negations, literal)) {
      non_numbers[subject] = non_numbers_of(own, used, rule.form)
    }
  }

  // Most rules have nothing to settle, and needn't pay for an index.
  terms: [Term] = if non_numbers.is_empty() { [] } else { rule.terms }
  exact_terms = terms.filter(term => not term.any(each => is_inexact(negations, each)))
  Opposites { negations, non_numbers, exact_terms: SortedTerms.new(exact_terms) }
}

// Returns the comparison to print in place of a term's literal, or none if it prints as it is.
pub fn Opposites.name_for(self, literal: Literal, term: [Literal]) -> Text? {
  if literal.value { return none }
  negation = try @negations[literal.variable]
  if negation.is_inexact and not @is_settled(negation.subject, term) { return none }
  negation.opposite
}

// Returns true if each null or text of a subject either fails one of the term's exact literals, or
// lets one exact term decide whenever the rest of this term would. Looking at several terms
// together could take as long as a new search.
fn Opposites.is_settled(self, subject: Str, term: [Literal]) -> Bool {
  exact = term.filter(each => {
    @negations[each.variable]?.subject == subject and not is_inexact(@negations, each)
  })

  @non_numbers[subject].all(value => {
    exact.any(each => not value.met.has(each)) or @exact_terms.has_one_within(term + value.met)
  })
}

fn negations_of(rule: Rule, subjects: Map<Text, List<Compared>>) -> List<Negation?> {
  irrelevant = Set.of(rule.irrelevant())
  var negations = List<Negation?>.filled(rule.variables.size, none)
  for subject, own in subjects {
    holds_non_numbers = own.any(each => each.comparison.constant is not :number(_))
    for each in own {
      name = opposite_name(rule.variables[each.variable])
      opposite = if name is some(text) and irrelevant.has(text) { none } else { name }
      is_limit = each.comparison.operator is not :equal | :unequal
      is_inexact = opposite is not none and is_limit and holds_non_numbers
      negations[each.variable] = Negation { subject, opposite, is_inexact }
    }
  }

  negations
}

fn is_inexact(negations: [Negation?], literal: Literal) -> Bool {
  not literal.value and negations[literal.variable]?.is_inexact == true
}
