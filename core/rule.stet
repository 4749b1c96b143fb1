// The package's answer, in either of its forms.

part proofs/reorder, proofs/rule

import ../search/propose { no_cover_is_shorter, propose }
import ../syntax/formula_text
import ./asking { ValueError, are_acceptable, case_for, is_case_for, is_first_problem }
import ./comparison { Value }
import ./diagram { Diagram }
import ./goal { Goal, covers_wanted, is_consistent, is_cover, is_valid }
import ./order { Order }
import ./terms {
  Literal, Term, covers, fits, has_no_more_than, is_shorter, is_shortest_first, literal_count,
  matches, value_in,
}
import ./tighten { is_broadest, is_needed, tighten, tighten_or_reuse }

pub type Form = or_of_ands | and_of_ors

// In an or-of-ands, a term is true if all of its literals hold, and the rule is true if any term
// is. In an and-of-ors it's the other way around. A literal's variable is a position in
// `variables`.
pub type Rule {
  pub readonly variables: List<Text>,
  pub readonly form: Form,
  pub readonly terms: List<Term>,

  // True if the search showed that no rule of this form has fewer terms, or as many terms and fewer
  // literals. If it's false the search ran out of effort, and there may be a shorter rule.
  pub readonly is_shortest: Bool,
}
  claim is_shortest_first(@terms)
  claim every term in @terms { fits(term, @variables.size) }

// A rule prints as a formula, such as "(a and not b) or c".
pub Rule is Shown {
  fn text(self) -> Text { formula_text.write(self) }
}

// Returns the rule's answer for a case, which has a value for each of its `variables`, in order.
pub fn Rule.holds(self, case: [Bool]) -> Bool {
  require case.size == @variables.size
  claim result == answer(@form, @terms, case)
  claim never panics

  match @form {
    :or_of_ands => @terms.any(term => term.all(literal => case[literal.variable] == literal.value))
    :and_of_ors => @terms.all(term => term.any(literal => case[literal.variable] == literal.value))
  }
}

// Returns the rule's answer, given `values` for its subjects and `answers` for its plain variables.
// Those that its terms don't use may be left out, and other names are ignored. It fails for the
// first one that's missing, or that has a value which it can't hold.
pub fn Rule.holds_for(
  self,
  values: Map<Text, Value> = Map(),
  answers: Map<Text, Bool> = Map(),
) -> Bool fails ValueError {
  spec is_used = range_list(0, @variables.size).map(variable => mentions(@terms, variable))

  claim succeeds == are_acceptable(@variables, is_used, values, answers)
  claim if fails problem {
    is_first_problem(problem, @variables, is_used, values, answers)
  }

  claim if succeeds {
    every case: [Bool] {
      if is_case_for(@variables, values, answers, case) { result == answer(@form, @terms, case) }
    }
  }

  @holds(case_for(@variables, @used_variables(), values, answers))
}

// Returns the names of the variables that the rule doesn't use, in order.
pub fn Rule.irrelevant(self) -> List<Text> {
  claim result == unused(@terms, @variables.size).map(variable => @variables[variable])

  is_used = @used_variables()
  var names = List<Text>()
  for variable, name in @variables {
    if not is_used[variable] { names.push(name) }
  }

  names
}

// Returns, for each variable, whether a term uses it.
fn Rule.used_variables(self) -> List<Bool> {
  claim result == range_list(0, @variables.size).map(variable => mentions(@terms, variable))

  var is_used = List.filled(@variables.size, false)
  for at, term in @terms {
    for done, literal in term {
      invariant every variable, is_seen in is_used {
        is_seen
          == (mentions(@terms[..at], variable)
            or any each in term[..done] { each.variable == variable })
      }

      is_used[literal.variable] = true
    }
  }

  is_used
}

// Finds a rule that's true in the goal's wanted cases, and false in its unwanted ones. If the input
// is already a list of terms, `written` has them, each as the cases that it decides.
pub fn find_rule(
  take diagram: Diagram,
  goal: Goal,
  written: List<Term>?,
  variables: [Text],
  form: Form,
  effort: Size,
) -> Rule {
  proved require is_consistent(diagram, goal) and diagram.variable_count == variables.size
  claim result.variables == variables and result.form == form
  claim result.agrees_with(case => required_by(old diagram, goal, case))
  claim result.has_nothing_to_spare(case => required_by(old diagram, goal, case))
  claim if result.is_shortest {
    result.has_no_shorter_rival(case => required_by(old diagram, goal, case))
  }

  claim if written is some(own) and is_cover(old diagram, goal_of_terms(goal, form), own) {
    not is_shorter(own, result.terms)
  }

  to_cover = goal_of_terms(goal, form)
  proposal = propose(diagram, to_cover, effort)
  cover = if written is some(own) {
    tighten_or_reuse(edit diagram, to_cover, proposal.terms, own)
  } else {
    tighten(edit diagram, to_cover, proposal.terms)
  }

  terms = cover.map(term => if form == :or_of_ands { term } else { negated(term) })

  prove every at in 0..terms.size {
    not agree(form, terms.without(at), case => required_by(diagram, goal, case))
  } by {
    term_is_needed(diagram, goal, to_cover, form, cover, terms, at)
  }

  prove every at, term in terms {
    every dropped in 0..term.size {
      not agree(
        form,
        terms.with_item_at(at, term.without(dropped)),
        case => required_by(diagram, goal, case),
      )
    }
  } by {
    literals_are_needed(diagram, goal, to_cover, form, cover, terms, at)
  }

  is_shortest = proposal.shows_shortest(cover)
  prove every rival: [Term] {
    if is_shortest and agree(form, rival, case => required_by(old diagram, goal, case)) {
      not is_shorter(rival, terms)
    }
  } by {
    rival_is_no_shorter(old diagram, goal, to_cover, form, proposal.terms, rival)
  }

  Rule { variables, form, terms, is_shortest }
}

// Turns a rule about an order's levels into one about the variables as they were given.
pub fn restore_order(found: Rule, order: Order, variables: [Text]) -> Rule {
  proved require order.variables.size == variables.size
  claim result.variables == variables and result.is_shortest == found.is_shortest
  claim is_restored(order, found, result)
  claim has_no_more_than(result.terms, found.terms)

  form = found.form
  var terms = found.terms.map(term => order.restore(term))
  spec unsorted = terms
  prove are_restored(order, found.terms, unsorted)
  prove literal_count(unsorted) == literal_count(found.terms)

  // Sorts are stable, so this is the order that `tighten` would have given them.
  terms.sort_by(term => if form == :or_of_ands { copy term } else { negated(term) })
  terms.sort_by(term => term.size)
  Rule { variables, form, terms, is_shortest: found.is_shortest }
}

// An and-of-ors is the negation of an or-of-ands for the cases that should be false.
pub fn goal_of_terms(goal: Goal, form: Form) -> Goal {
  match form {
    :or_of_ands => goal
    :and_of_ors => Goal { ..goal, wanted: goal.unwanted, unwanted: goal.wanted }
  }
}

fn negated(term: [Literal]) -> Term {
  term.map(literal => Literal { ..literal, value: not literal.value })
}

// The package's claims are written in terms of these definitions. In them, `required` returns the
// answer that a case has to get, or none if it doesn't matter.

pub spec fn Rule.agrees_with(self, required: fn([Bool]) -> Bool?) -> Bool {
  agree(@form, @terms, required)
}

// Dropping any term, or any literal of a term, changes a case that matters.
pub spec fn Rule.has_nothing_to_spare(self, required: fn([Bool]) -> Bool?) -> Bool {
  is_tight(@form, @terms, required)
}

spec fn is_tight(form: Form, terms: [Term], required: fn([Bool]) -> Bool?) -> Bool {
  every at, term in terms {
    not agree(form, terms.without(at), required) and every dropped in 0..term.size {
      not agree(form, terms.with_item_at(at, term.without(dropped)), required)
    }
  }
}

// No list of terms that's right in this form is shorter than the rule's.
pub spec fn Rule.has_no_shorter_rival(self, required: fn([Bool]) -> Bool?) -> Bool {
  every rival: [Term] {
    if agree(@form, rival, required) { not is_shorter(rival, @terms) }
  }
}

// The rule has fewer terms than this, or as many terms and no more literals.
pub spec fn Rule.is_no_longer_than(self, term_count: Int, literals: Int) -> Bool {
  @terms.size < term_count or @terms.size == term_count and literal_count(@terms) <= literals
}

spec fn agree(form: Form, terms: [Term], required: fn([Bool]) -> Bool?) -> Bool {
  every case: [Bool] {
    if required(case) is some(value) { answer(form, terms, case) == value }
  }
}

spec fn answer(form: Form, terms: [Term], case: [Bool]) -> Bool {
  match form {
    :or_of_ands => covers(terms, case)
    :and_of_ors => every term in terms {
      any literal in term { value_in(case, literal.variable) == literal.value }
    }
  }
}

pub spec fn required_by(diagram: Diagram, goal: Goal, case: [Bool]) -> Bool? {
  if diagram.has(goal.wanted, case) { return true }
  if diagram.has(goal.unwanted, case) { false } else { none }
}

spec fn mentions(terms: [Term], variable: Int) -> Bool {
  any term in terms {
    any literal in term { literal.variable == variable }
  }
}

spec fn unused(terms: [Term], variable_count: Int) -> [Int] {
  range_list(0, variable_count).filter(variable => not mentions(terms, variable))
}

// Whatever values the unused variables take, the answer is the same.
pub proof fn unused_variables_are_irrelevant(rule: Rule, a: [Bool], b: [Bool]) {
  require a.size == rule.variables.size, b.size == rule.variables.size
  require every variable in 0..a.size {
    a[variable] == b[variable] or unused(rule.terms, a.size).has(variable)
  }

  claim answer(rule.form, rule.terms, a) == answer(rule.form, rule.terms, b)
}
