// Turns formulas into sets of cases.

import ../../search/budget { Budget }
import ../diagram { Cases, Diagram, no_cases }
import ../formula { Formula, is_true, required }
import ../goal { Goal, is_consistent }
import ../order { Order }
import ../rule { required_by }
import ../subjects { can_occur, possible_cases, same_answers_occur_alike }
import ../terms { Literal, value_in }
import ./variables { are_distinct, position }

// Returns the possible cases that matter, as those that make the formula true and the rest.
pub fn goal_of(
  edit diagram: Diagram,
  formula: Formula,
  dont_care: Formula,
  variables: [Text],
  order: Order,
  edit budget: Budget,
) -> Goal {
  proved require order.variables.size == variables.size and are_distinct(variables)
  claim diagram.extends(old diagram)
  claim if succeeds {
    is_consistent(diagram, result) and every case: [Bool] {
      required_by(diagram, result, case)
        == required(formula, dont_care, variables, order.by_variable(case))
    }
  }

  names = order.arrange(variables)
  proof same_case_is_required_alike(formula, dont_care, variables, names, order)
  possible = possible_cases(edit diagram, variables, order, edit budget)
  true_cases = cases_of(edit diagram, formula, names, possible, edit budget)
  ignored = cases_of(edit diagram, dont_care, names, possible, edit budget)
  relevant = budget.difference(edit diagram, possible, ignored)
  wanted = budget.intersection(edit diagram, relevant, true_cases)
  unwanted = budget.difference(edit diagram, relevant, true_cases)
  Goal { wanted, unwanted, bound: possible }
}

// Returns the possible cases in which a formula is true. Leaving the others out at every step keeps
// the sets small, since n comparisons of one subject have 2^n cases and few of them are possible.
fn cases_of(
  edit diagram: Diagram,
  formula: Formula,
  variables: [Text],
  possible: Cases,
  edit budget: Budget,
) -> Cases {
  require possible < diagram.nodes.size
  claim diagram.extends(old diagram)
  claim if succeeds {
    diagram.knows(result) and every case: [Bool] {
      diagram.has(result, case)
        == (diagram.has(possible, case) and is_true(formula, variables, case))
    }
  }

  match formula {
    :constant(value) => if value { possible } else { no_cases }
    :variable(name) => {
      single = diagram.of_literal(Literal { variable: position(variables, name), value: true })
      budget.intersection(edit diagram, single, possible)
    }
    :negation(inner) => {
      opposite = cases_of(edit diagram, inner, variables, possible, edit budget)
      budget.difference(edit diagram, possible, opposite)
    }

    // Later parts tend to have later variables, so going backward rebuilds fewer nodes.
    :all_of(parts) => {
      var set = possible
      for at, part in reverse parts {
        invariant diagram.extends(old diagram) and diagram.knows(set)
        invariant every case: [Bool] {
          diagram.has(set, case)
            == (diagram.has(possible, case)
              and every done in at..parts.size { is_true(parts[done], variables, case) })
        }

        next = cases_of(edit diagram, part, variables, possible, edit budget)
        set = budget.intersection(edit diagram, next, set)
      }

      set
    }
    :any_of(parts) => {
      var set = no_cases
      for at, part in reverse parts {
        invariant diagram.extends(old diagram) and diagram.knows(set)
        invariant every case: [Bool] {
          diagram.has(set, case)
            == (diagram.has(possible, case)
              and any done in at..parts.size { is_true(parts[done], variables, case) })
        }

        next = cases_of(edit diagram, part, variables, possible, edit budget)
        set = budget.union(edit diagram, next, set)
      }

      set
    }
    :same(left, right) => {
      left_true = cases_of(edit diagram, left, variables, possible, edit budget)
      right_true = cases_of(edit diagram, right, variables, possible, edit budget)
      right_false = budget.difference(edit diagram, possible, right_true)
      budget.choose(edit diagram, left_true, right_true, right_false)
    }
  }
}

// Why a formula means the same with its variables in another order.

pub proof fn same_case_is_required_alike(
  formula: Formula,
  dont_care: Formula,
  variables: [Text],
  names: [Text],
  order: Order,
) {
  require are_distinct(variables), variables.size == order.variables.size
  require names.size == variables.size
  require every level, name in names { name == variables[order.variables[level]] }
  claim every by_level: [Bool], case: [Bool] {
    if order.is_same_case(by_level, case) {
      can_occur(variables, order.by_variable(by_level)) == can_occur(variables, case)
        and is_true(formula, names, by_level) == is_true(formula, variables, case)
        and is_true(dont_care, names, by_level) == is_true(dont_care, variables, case)
    }
  } by {
    same_answers_occur_alike(variables, order.by_variable(by_level), case)

    // Each name has the same value in both cases, and so each formula does.
    only_values_count(formula, names, by_level, variables, case)
    only_values_count(dont_care, names, by_level, variables, case)
  }
}

proof fn only_values_count(
  formula: Formula,
  names: [Text],
  case: [Bool],
  other_names: [Text],
  other_case: [Bool],
) {
  require every name: Text {
    (names.find(name) is some(at) and value_in(case, at))
      == (other_names.find(name) is some(other) and value_in(other_case, other))
  }

  claim is_true(formula, names, case) == is_true(formula, other_names, other_case)
}
