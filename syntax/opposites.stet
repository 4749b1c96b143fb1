// Chooses the negated comparisons that print with the opposite operator, as `age < 65` does for
// `not (age >= 65)`.

import ../core/comparison { Comparison, Value, sample_values }
import ../core/rule { Rule }
import ../core/subjects { subjects_of }
import ../core/terms { Literal, Term }
import ./names { comparison_in, opposite_name }

pub type Opposites {
  // These have an item for each of the rule's variables.
  comparisons: List<Comparison?>,
  names: List<Text?>,

  // For each subject, samples of the nulls and texts that it can hold.
  non_numbers: Map<Text, List<Value>>,

  // A term decides the rule's answer when all of its literals have this truth value.
  deciding: Bool,

  // The terms whose meaning no opposite can change, so that others can rely on them.
  exact_terms: List<Term> = [],
}

pub fn Opposites.new(rule: Rule) -> Opposites {
  irrelevant = Set.of(rule.irrelevant())
  names = rule.variables.map(name => {
    opposite = try opposite_name(name)
    if irrelevant.has(opposite) { none } else { opposite }
  })

  var non_numbers = Map<Text, List<Value>>()
  for subject, own in subjects_of(rule.variables) {
    samples = sample_values(own.map(each => each.comparison.constant)).keys()
    non_numbers[subject] = samples.filter(value => value is not :number(_))
  }

  comparisons = rule.variables.map(comparison_in)
  var found = Opposites { comparisons, names, non_numbers, deciding: rule.form == :or_of_ands }
  found.exact_terms = rule.terms.filter(term => not term.any(each => found.is_inexact(each)))
  found
}

// Returns the comparison to print in place of a term's literal, or none if it prints as it is.
pub fn Opposites.name_for(self, literal: Literal, term: [Literal]) -> Text? {
  if literal.value { return none }
  name = try @names[literal.variable]
  if not @is_inexact(literal) { return name }

  subject = (try @comparisons[literal.variable]).subject
  if @non_numbers[subject].all(value => @is_settled(term, subject, value)) { name } else { none }
}

// Returns whether the opposite would answer differently for some value. If `age` is null,
// `not (age < 18)` is true, but `age >= 18` is false.
fn Opposites.is_inexact(self, literal: Literal) -> Bool {
  if literal.value or @names[literal.variable] is none { return false }
  @comparisons[literal.variable] is some(own)
    and own.operator is not :equal | :unequal
    and not @non_numbers[own.subject].is_empty()
}

// Returns true if a subject's inexact literals in this term make no difference when it has this
// value. Either another literal stops the term from deciding, or an exact term decides whenever the
// rest of this one would. Looking at several terms together could take as long as a new search.
fn Opposites.is_settled(self, term: [Literal], subject: Str, value: Value) -> Bool {
  term.any(each => not @is_inexact(each) and @truth_of(each, subject, value) == (not @deciding))
    or @exact_terms.any(other => {
      other.all(each => {
        if @truth_of(each, subject, value) is some(truth) {
          truth == @deciding
        } else {
          term.has(each)
        }
      })
    })
}

// Returns none if the literal isn't about this subject.
fn Opposites.truth_of(self, literal: Literal, subject: Str, value: Value) -> Bool? {
  own = try @comparisons[literal.variable]
  if own.subject == subject { own.holds(value) == literal.value } else { none }
}
