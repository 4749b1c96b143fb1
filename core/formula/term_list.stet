// Recognizes a formula that's already a list of terms, since its rule must never be longer.

import ../formula { Formula, is_true }
import ../rule { Form }
import ../terms { Literal, Term, covers, literal_count, matches }
import ./variables { names_in, position }

// If a formula is already a list of terms in this form, returns the cases that each one decides.
pub fn written_terms(formula: Formula, form: Form, variables: [Text]) -> List<Term>? {
  var terms = List<Term>()
  if add_terms(formula, form, variables, edit terms) { terms } else { none }
}

// Returns false if the formula isn't a list of terms.
fn add_terms(formula: Formula, form: Form, variables: [Text], edit terms: List<Term>) -> Bool {
  claim result == is_term_list(formula, form)
  claim if result { terms.size == (old terms).size + term_count(formula, form) }
  claim if result {
    literal_count(terms) <= literal_count(old terms) + names_in(formula).size
  }

  claim if result {
    every case: [Bool] {
      covers(terms, case) == (covers(old terms, case) or decides(formula, form, variables, case))
    }
  }

  match formula {
    :any_of(parts) | :all_of(parts) if (formula is :any_of(_)) == (form == :or_of_ands) => {
      for at, part in parts {
        invariant every done in 0..at { is_term_list(parts[done], form) }
        invariant terms.size == (old terms).size + parts[..at].sum(each => term_count(each, form))
        invariant literal_count(terms)
          <= literal_count(old terms) + parts[..at].flat_map(each => names_in(each)).size
        invariant every case: [Bool] {
          covers(terms, case)
            == (covers(old terms, case)
              or any done in 0..at { decides(parts[done], form, variables, case) })
        }

        if not add_terms(part, form, variables, edit terms) { return false }
      }
    }
    else => {
      var term = Term()
      if not add_literals(formula, form, variables, edit term) { return false }
      terms.push(term)
    }
  }

  true
}

// Returns false if the formula isn't one term.
fn add_literals(formula: Formula, form: Form, variables: [Text], edit term: Term) -> Bool {
  claim result == is_term(formula, form)
  claim if result { term.size <= (old term).size + names_in(formula).size }
  claim if result {
    every case: [Bool] {
      matches(term, case) == (matches(old term, case) and decides(formula, form, variables, case))
    }
  }

  value = form == :or_of_ands
  match formula {
    :variable(name) => term.push_unique(Literal { variable: position(variables, name), value })
    :negation(:variable(name)) => {
      term.push_unique(Literal { variable: position(variables, name), value: not value })
    }
    :all_of(parts) | :any_of(parts) if (formula is :all_of(_)) == (form == :or_of_ands) => {
      for at, part in parts {
        invariant term.size <= (old term).size + parts[..at].flat_map(each => names_in(each)).size
        invariant every case: [Bool] {
          matches(term, case)
            == (matches(old term, case)
              and every done in 0..at { decides(parts[done], form, variables, case) })
        }

        if not add_literals(part, form, variables, edit term) { return false }
      }
    }
    else => return false
  }

  true
}

// The claims above are written in terms of these definitions.

// A term of an or-of-ands decides the cases that make it true, and one of an and-of-ors the others.
spec fn decides(formula: Formula, form: Form, variables: [Text], case: [Bool]) -> Bool {
  is_true(formula, variables, case) == (form == :or_of_ands)
}

// For an or-of-ands, that's an or of ands of names and negated names, however they're grouped.
pub spec fn is_term_list(formula: Formula, form: Form) -> Bool {
  match formula {
    :any_of(parts) if form == :or_of_ands => every part in parts { is_term_list(part, form) }
    :all_of(parts) if form == :and_of_ors => every part in parts { is_term_list(part, form) }
    else => is_term(formula, form)
  }
}

spec fn is_term(formula: Formula, form: Form) -> Bool {
  match formula {
    :variable(_) => true
    :negation(inner) => inner is :variable(_)
    :all_of(parts) => form == :or_of_ands and every part in parts { is_term(part, form) }
    :any_of(parts) => form == :and_of_ors and every part in parts { is_term(part, form) }
    :constant(_) | :same(_, _) => false
  }
}

// How many terms such a list has.
pub spec fn term_count(formula: Formula, form: Form) -> Int {
  match formula {
    :any_of(parts) if form == :or_of_ands => parts.sum(part => term_count(part, form))
    :all_of(parts) if form == :and_of_ors => parts.sum(part => term_count(part, form))
    else => 1
  }
}
