// Why adding each new name to a list leaves it in the order of first appearance, and why a
// formula means the same with its variables in another order.

part of formula

spec fn with_new(known: [Text], names: [Text]) -> [Text] {
  last = names.last() else return known
  before = with_new(known, names[..names.size - 1])
  if before.has(last) { before } else { before + [last] }
}

proof fn additions_join(known: [Text], first: [Text], second: [Text]) {
  claim with_new(with_new(known, first), second) == with_new(known, first + second)
}

proof fn additions_are_in_order(names: [Text]) {
  claim lists_in_order(with_new([], names), names)

  if names.is_empty() { return }
  before = names[..names.size - 1]
  additions_are_in_order(before)
}

spec fn are_distinct(names: [Text]) -> Bool {
  every later in 0..names.size {
    every earlier in 0..later { names[earlier] != names[later] }
  }
}

proof fn same_case_is_required_alike(
  formula: Formula,
  dont_care: Formula,
  variables: [Text],
  names: [Text],
  order: Order,
) {
  require are_distinct(variables), variables.size == order.variables.size
  require names.size == variables.size
  require every level, name in names { name == variables[order.variables[level]] }
  claim every by_level: [Bool], case: [Bool] {
    if order.is_same_case(by_level, case) {
      can_occur(variables, order.by_variable(by_level)) == can_occur(variables, case)
        and is_true(formula, names, by_level) == is_true(formula, variables, case)
        and is_true(dont_care, names, by_level) == is_true(dont_care, variables, case)
    }
  } by {
    same_answers_occur_alike(variables, order.by_variable(by_level), case)

    // Each name has the same value in both cases, and so each formula does.
    only_values_count(formula, names, by_level, variables, case)
    only_values_count(dont_care, names, by_level, variables, case)
  }
}

proof fn only_values_count(
  formula: Formula,
  names: [Text],
  case: [Bool],
  other_names: [Text],
  other_case: [Bool],
) {
  require every name: Text {
    (names.find(name) is some(at) and value_in(case, at))
      == (other_names.find(name) is some(other) and value_in(other_case, other))
  }

  claim is_true(formula, names, case) == is_true(formula, other_names, other_case)
}
