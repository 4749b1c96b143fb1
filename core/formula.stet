// Conditions over named variables.

part proofs/formula

import ../search/budget { Budget }
import ../search/gather { Group }
import ./diagram { Cases, Diagram, no_cases }
import ./goal { Goal, is_consistent }
import ./order { Order }
import ./pipeline { prepare, rules_carry_over }
import ./rule { Form, Rule, required_by }
import ./subjects { can_occur, possible_cases, same_answers_occur_alike }
import ./terms { Literal, Term, covers, literal_count, matches, value_in }

pub type Formula =
  | constant(Bool)
  | variable(Text)
  | negation(Formula)
  | all_of(List<Formula>)
  | any_of(List<Formula>)
  | same(Formula, Formula)

// The rule's variables are those of both formulas, in the order of their first appearance.
pub fn simplify(formula: Formula, dont_care: Formula, form: Form, effort: Size) -> Rule {
  claim lists_in_order(result.variables, names_in(formula) + names_in(dont_care))
  claim result.form == form
  claim result.agrees_with(case => required(formula, dont_care, result.variables, case))
  claim result.has_nothing_to_spare(case => required(formula, dont_care, result.variables, case))
  claim if result.is_shortest {
    result.has_no_shorter_rival(case => required(formula, dont_care, result.variables, case))
  }

  claim if is_term_list(formula, form) {
    result.is_no_longer_than(term_count(formula, form), names_in(formula).size)
  }

  var variables = List<Text>()
  add_names(formula, edit variables)
  add_names(dont_care, edit variables)
  proof additions_join([], names_in(formula), names_in(dont_care))
  proof additions_are_in_order(names_in(formula) + names_in(dont_care))

  prepared = prepare(
    variables,
    name_count(formula) + name_count(dont_care),
    () => groups_of(formula, dont_care, variables),
    (edit diagram, order, edit budget) => {
      goal_of(edit diagram, formula, dont_care, variables, order, edit budget)
    },
  )

  names = prepared.order.arrange(variables)
  proof same_case_is_required_alike(formula, dont_care, variables, names, prepared.order)
  proof rules_carry_over(prepared, case => required(formula, dont_care, variables, case))
  written = written_terms(formula, form, names)
  prepared.simplify(variables, written, form, effort)
}

// Returns the possible cases that matter, as those that make the formula true and the rest.
fn goal_of(
  edit diagram: Diagram,
  formula: Formula,
  dont_care: Formula,
  variables: [Text],
  order: Order,
  edit budget: Budget,
) -> Goal {
  proved require order.variables.size == variables.size and are_distinct(variables)
  claim diagram.extends(old diagram)
  claim if succeeds {
    is_consistent(diagram, result) and every case: [Bool] {
      required_by(diagram, result, case)
        == required(formula, dont_care, variables, order.by_variable(case))
    }
  }

  names = order.arrange(variables)
  proof same_case_is_required_alike(formula, dont_care, variables, names, order)
  possible = possible_cases(edit diagram, variables, order, edit budget)
  true_cases = cases_of(edit diagram, formula, names, possible, edit budget)
  ignored = cases_of(edit diagram, dont_care, names, possible, edit budget)
  relevant = budget.difference(edit diagram, possible, ignored)
  wanted = budget.intersection(edit diagram, relevant, true_cases)
  unwanted = budget.difference(edit diagram, relevant, true_cases)
  Goal { wanted, unwanted, bound: possible }
}

fn groups_of(formula: Formula, dont_care: Formula, variables: [Text]) -> List<Group> {
  var groups = List<Group>(), times_seen = List.filled(variables.size, 0)
  _ = add_groups(formula, variables, edit times_seen, edit groups)
  _ = add_groups(dont_care, variables, edit times_seen, edit groups)
  groups
}

// How many names a part of a formula has, and the variable that stands for it in a larger group.
// That's its rarest one so far, since a common one belongs to other parts as much.
data Summary { size: Size, rarest: Size? }

// Adds a group for each operator that joins parts of a formula.
fn add_groups(
  formula: Formula,
  variables: [Text],
  edit times_seen: [Int],
  edit groups: List<Group>,
) -> Summary {
  var joined = List<Summary>()
  match formula {
    :constant(_) => return Summary { size: 0, rarest: none }
    :variable(name) => {
      variable = position(variables, name)
      times_seen[variable] += 1
      return Summary { size: 1, rarest: variable }
    }
    :negation(inner) => return add_groups(inner, variables, edit times_seen, edit groups)
    :all_of(parts) | :any_of(parts) => for part in parts {
      joined.push(add_groups(part, variables, edit times_seen, edit groups))
    }
    :same(left, right) => {
      joined.push(add_groups(left, variables, edit times_seen, edit groups))
      joined.push(add_groups(right, variables, edit times_seen, edit groups))
    }
  }

  size = joined.sum(part => part.size)
  members = joined.filter_map(part => part.rarest)
  rarest = members.min_by(member => times_seen[member])
  groups.push(Group { size, members })
  Summary { size, rarest }
}

// Returns how many names are written in a formula, with their repeats.
pub fn name_count(formula: Formula) -> Size {
  match formula {
    :constant(_) => 0
    :variable(_) => 1
    :negation(inner) => name_count(inner)
    :all_of(parts) | :any_of(parts) => parts.sum(part => name_count(part))
    :same(left, right) => name_count(left) + name_count(right)
  }
}

fn add_names(formula: Formula, edit names: List<Text>) {
  claim names == with_new(old names, names_in(formula))

  match formula {
    :constant(_) => {}
    :variable(name) => names.push_unique(name)
    :negation(inner) => add_names(inner, edit names)
    :all_of(parts) | :any_of(parts) => for at, part in parts {
      invariant names == with_new(old names, parts[..at].flat_map(each => names_in(each)))

      add_names(part, edit names)
      proof additions_join(old names, parts[..at].flat_map(each => names_in(each)), names_in(part))
    }
    :same(left, right) => {
      add_names(left, edit names)
      add_names(right, edit names)
      proof additions_join(old names, names_in(left), names_in(right))
    }
  }
}

// If a formula is already a list of terms in this form, returns the cases that each one decides.
fn written_terms(formula: Formula, form: Form, variables: [Text]) -> List<Term>? {
  var terms = List<Term>()
  if add_terms(formula, form, variables, edit terms) { terms } else { none }
}

// Returns false if the formula isn't a list of terms.
fn add_terms(formula: Formula, form: Form, variables: [Text], edit terms: List<Term>) -> Bool {
  claim result == is_term_list(formula, form)
  claim if result { terms.size == (old terms).size + term_count(formula, form) }
  claim if result {
    literal_count(terms) <= literal_count(old terms) + names_in(formula).size
  }

  claim if result {
    every case: [Bool] {
      covers(terms, case) == (covers(old terms, case) or decides(formula, form, variables, case))
    }
  }

  match formula {
    :any_of(parts) | :all_of(parts) if (formula is :any_of(_)) == (form == :or_of_ands) => {
      for at, part in parts {
        invariant every done in 0..at { is_term_list(parts[done], form) }
        invariant terms.size == (old terms).size + parts[..at].sum(each => term_count(each, form))
        invariant literal_count(terms)
          <= literal_count(old terms) + parts[..at].flat_map(each => names_in(each)).size
        invariant every case: [Bool] {
          covers(terms, case)
            == (covers(old terms, case)
              or any done in 0..at { decides(parts[done], form, variables, case) })
        }

        if not add_terms(part, form, variables, edit terms) { return false }
      }
    }
    else => {
      var term = Term()
      if not add_literals(formula, form, variables, edit term) { return false }
      terms.push(term)
    }
  }

  true
}

// Returns false if the formula isn't one term.
fn add_literals(formula: Formula, form: Form, variables: [Text], edit term: Term) -> Bool {
  claim result == is_term(formula, form)
  claim if result { term.size <= (old term).size + names_in(formula).size }
  claim if result {
    every case: [Bool] {
      matches(term, case) == (matches(old term, case) and decides(formula, form, variables, case))
    }
  }

  value = form == :or_of_ands
  match formula {
    :variable(name) => term.push_unique(Literal { variable: position(variables, name), value })
    :negation(:variable(name)) => {
      term.push_unique(Literal { variable: position(variables, name), value: not value })
    }
    :all_of(parts) | :any_of(parts) if (formula is :all_of(_)) == (form == :or_of_ands) => {
      for at, part in parts {
        invariant term.size <= (old term).size + parts[..at].flat_map(each => names_in(each)).size
        invariant every case: [Bool] {
          matches(term, case)
            == (matches(old term, case)
              and every done in 0..at { decides(parts[done], form, variables, case) })
        }

        if not add_literals(part, form, variables, edit term) { return false }
      }
    }
    else => return false
  }

  true
}

fn position(variables: [Text], name: Text) -> Size {
  variables.find(name) else panic("every name was collected")
}

// Returns the possible cases in which a formula is true. Leaving the others out at every step keeps
// the sets small, since n comparisons of one subject have 2^n cases and few of them are possible.
fn cases_of(
  edit diagram: Diagram,
  formula: Formula,
  variables: [Text],
  possible: Cases,
  edit budget: Budget,
) -> Cases {
  require possible < diagram.nodes.size
  claim diagram.extends(old diagram)
  claim if succeeds {
    diagram.knows(result) and every case: [Bool] {
      diagram.has(result, case)
        == (diagram.has(possible, case) and is_true(formula, variables, case))
    }
  }

  match formula {
    :constant(value) => if value { possible } else { no_cases }
    :variable(name) => {
      single = diagram.of_literal(Literal { variable: position(variables, name), value: true })
      budget.intersection(edit diagram, single, possible)
    }
    :negation(inner) => {
      opposite = cases_of(edit diagram, inner, variables, possible, edit budget)
      budget.difference(edit diagram, possible, opposite)
    }

    // Later parts tend to have later variables, so going backward rebuilds fewer nodes.
    :all_of(parts) => {
      var set = possible
      for at, part in reverse parts {
        invariant diagram.extends(old diagram) and diagram.knows(set)
        invariant every case: [Bool] {
          diagram.has(set, case)
            == (diagram.has(possible, case)
              and every done in at..parts.size { is_true(parts[done], variables, case) })
        }

        next = cases_of(edit diagram, part, variables, possible, edit budget)
        set = budget.intersection(edit diagram, next, set)
      }

      set
    }
    :any_of(parts) => {
      var set = no_cases
      for at, part in reverse parts {
        invariant diagram.extends(old diagram) and diagram.knows(set)
        invariant every case: [Bool] {
          diagram.has(set, case)
            == (diagram.has(possible, case)
              and any done in at..parts.size { is_true(parts[done], variables, case) })
        }

        next = cases_of(edit diagram, part, variables, possible, edit budget)
        set = budget.union(edit diagram, next, set)
      }

      set
    }
    :same(left, right) => {
      left_true = cases_of(edit diagram, left, variables, possible, edit budget)
      right_true = cases_of(edit diagram, right, variables, possible, edit budget)
      right_false = budget.difference(edit diagram, possible, right_true)
      budget.choose(edit diagram, left_true, right_true, right_false)
    }
  }
}

// The claims above are written in terms of these definitions.

// The answer that a case has to get, or none if it doesn't matter.
pub spec fn required(
  formula: Formula,
  dont_care: Formula,
  variables: [Text],
  case: [Bool],
) -> Bool? {
  if not can_occur(variables, case) { return none }
  if is_true(dont_care, variables, case) { none } else { is_true(formula, variables, case) }
}

spec fn is_true(formula: Formula, variables: [Text], case: [Bool]) -> Bool {
  match formula {
    :constant(value) => value
    :variable(name) => variables.find(name) is some(variable) and value_in(case, variable)
    :negation(inner) => not is_true(inner, variables, case)
    :all_of(parts) => every part in parts { is_true(part, variables, case) }
    :any_of(parts) => any part in parts { is_true(part, variables, case) }
    :same(left, right) => is_true(left, variables, case) == is_true(right, variables, case)
  }
}

// A term of an or-of-ands decides the cases that make it true, and one of an and-of-ors the others.
spec fn decides(formula: Formula, form: Form, variables: [Text], case: [Bool]) -> Bool {
  is_true(formula, variables, case) == (form == :or_of_ands)
}

// For an or-of-ands, that's an or of ands of names and negated names, however they're grouped.
pub spec fn is_term_list(formula: Formula, form: Form) -> Bool {
  match formula {
    :any_of(parts) if form == :or_of_ands => every part in parts { is_term_list(part, form) }
    :all_of(parts) if form == :and_of_ors => every part in parts { is_term_list(part, form) }
    else => is_term(formula, form)
  }
}

spec fn is_term(formula: Formula, form: Form) -> Bool {
  match formula {
    :variable(_) => true
    :negation(inner) => inner is :variable(_)
    :all_of(parts) => form == :or_of_ands and every part in parts { is_term(part, form) }
    :any_of(parts) => form == :and_of_ors and every part in parts { is_term(part, form) }
    :constant(_) | :same(_, _) => false
  }
}

// How many terms such a list has.
pub spec fn term_count(formula: Formula, form: Form) -> Int {
  match formula {
    :any_of(parts) if form == :or_of_ands => parts.sum(part => term_count(part, form))
    :all_of(parts) if form == :and_of_ors => parts.sum(part => term_count(part, form))
    else => 1
  }
}

// The names in a formula from left to right, with their repeats.
pub spec fn names_in(formula: Formula) -> [Text] {
  match formula {
    :constant(_) => []
    :variable(name) => [name]
    :negation(inner) => names_in(inner)
    :all_of(parts) | :any_of(parts) => parts.flat_map(part => names_in(part))
    :same(left, right) => names_in(left) + names_in(right)
  }
}

// The variables are just these names, each of them once, in the order of their first appearance.
pub spec fn lists_in_order(variables: [Text], names: [Text]) -> Bool {
  (every name in names { variables.has(name) })
    and (every name in variables { names.has(name) })
    and every later in 0..variables.size {
      every earlier in 0..later {
        first_place(names, variables[earlier]) < first_place(names, variables[later])
      }
    }
}

spec fn first_place(names: [Text], name: Text) -> Int { names.find(name) else names.size }
