// Chooses the negated comparisons that print with the opposite operator, as `age < 65` does for
// `not (age >= 65)`.

import ../core/comparison { Comparison, Value, sample_values }
import ../core/rule { Form, Rule }
import ../core/subjects { subjects_of }
import ../core/terms { Literal, Term }
import ./names { comparison_in, opposite_name }

pub type Opposites {
  // These have an item for each of the rule's variables.
  comparisons: List<Comparison?>,
  names: List<Text?>,

  // For each subject, samples of the nulls and texts that it can hold.
  non_numbers: Map<Text, List<Value>>,

  // A term decides the rule's answer when all of its literals are met. For each subject that has an
  // inexact literal, this has the rule's literals that each of its nulls and texts meets.
  met: Map<Text, List<Term>> = Map(),

  // The terms whose meaning no opposite can change, so that others can rely on them, in order.
  exact_terms: List<Term> = [],
}

pub fn Opposites.new(rule: Rule) -> Opposites {
  irrelevant = Set.of(rule.irrelevant())
  names = rule.variables.map(name => {
    opposite = try opposite_name(name)
    if irrelevant.has(opposite) { none } else { opposite }
  })

  var non_numbers = Map<Text, List<Value>>()
  for subject, own in subjects_of(rule.variables) {
    samples = sample_values(own.map(each => each.comparison.constant)).keys()
    non_numbers[subject] = samples.filter(value => value is not :number(_))
  }

  comparisons = rule.variables.map(comparison_in)
  var found = Opposites { comparisons, names, non_numbers }
  var used = Set<Literal>(), met = Map<Text, List<Term>>()
  for term in rule.terms { used.extend(term) }
  for subject, own in used.keys().sorted().group_by(each => found.subject_of(each)) {
    if subject is some(name) and own.any(each => found.is_inexact(each)) {
      met[name] = found.literals_met(name, own, rule.form)
    }
  }

  found.met = met
  if not found.met.is_empty() {
    found.exact_terms = rule.terms.filter(term => not term.any(each => found.is_inexact(each)))
    found.exact_terms.sort()
  }

  found
}

// Returns those of a subject's literals that each of its nulls and texts meets. Values that meet
// the same ones count once, and those that meet the fewest come first, as the hardest to settle.
fn Opposites.literals_met(self, subject: Str, own: [Literal], form: Form) -> List<Term> {
  by_value = @non_numbers[subject].map(value => {
    own.filter(each => {
      @comparisons[each.variable] is some(comparison)
        and (comparison.holds(value) == each.value) == (form == :or_of_ands)
    })
  })

  Set.of(by_value).keys().sorted_by(literals => literals.size)
}

fn Opposites.subject_of(self, literal: Literal) -> Str? { @comparisons[literal.variable]?.subject }

// Returns the comparison to print in place of a term's literal, or none if it prints as it is.
pub fn Opposites.name_for(self, literal: Literal, term: [Literal]) -> Text? {
  if literal.value { return none }
  name = try @names[literal.variable]
  if not @is_inexact(literal) { return name }

  subject = try @subject_of(literal)
  exact = term.filter(each => @subject_of(each) == subject and not @is_inexact(each))
  if @met[subject].all(met => @is_settled(term, exact, met)) { name } else { none }
}

// Returns whether the opposite would answer differently for some value. If `age` is null,
// `not (age < 18)` is true, but `age >= 18` is false.
fn Opposites.is_inexact(self, literal: Literal) -> Bool {
  if literal.value or @names[literal.variable] is none { return false }
  @comparisons[literal.variable] is some(own)
    and own.operator is not :equal | :unequal
    and not @non_numbers[own.subject].is_empty()
}

// Returns true if a subject's inexact literals in this term make no difference when its value meets
// these literals. Either one of its `exact` ones stops the term from deciding, or an exact term
// decides whenever the rest of this one would. Looking at several terms together could take as long
// as a new search.
fn Opposites.is_settled(self, term: [Literal], exact: [Literal], met: [Literal]) -> Bool {
  exact.any(each => not met.has(each)) or has_term_within(@exact_terms, 0, (term + met).sorted())
}

// Returns whether some term has only these literals after its first `depth`, which all of the terms
// share. Everything is sorted, so the terms that go on with any other literal are skipped together.
fn has_term_within(terms: [Term], depth: Size, literals: [Literal]) -> Bool {
  var rest = terms, allowed = literals
  while rest.first() is some(term) {
    next = term.get(depth) else return true
    allowed = allowed[allowed.partition_point(each => each < next)..]
    literal = allowed.first() else return false
    end = rest.partition_point(each => each[depth] <= literal)
    start = rest[..end].partition_point(each => each[depth] < literal)

    // allow(may-not-terminate): Each level has fewer literals.
    if has_term_within(rest[start..end], depth + 1, allowed[1..]) { return true }
    rest = rest[end..]
  }

  false
}
