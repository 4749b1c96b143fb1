// The names in formulas, which become a rule's variables.

import ../formula { Formula }

pub fn variables_of(formula: Formula, dont_care: Formula) -> List<Text> {
  claim lists_in_order(result, names_in(formula) + names_in(dont_care)) and are_distinct(result)

  var variables = List<Text>()
  add_names(formula, edit variables)
  add_names(dont_care, edit variables)
  proof additions_join([], names_in(formula), names_in(dont_care))
  proof additions_are_in_order(names_in(formula) + names_in(dont_care))
  variables
}

fn add_names(formula: Formula, edit names: List<Text>) {
  claim names == with_new(old names, names_in(formula))

  match formula {
    :constant(_) => {}
    :variable(name) => names.push_unique(name)
    :negation(inner) => add_names(inner, edit names)
    :all_of(parts) | :any_of(parts) => for at, part in parts {
      invariant names == with_new(old names, parts[..at].flat_map(each => names_in(each)))

      add_names(part, edit names)
      proof additions_join(old names, parts[..at].flat_map(each => names_in(each)), names_in(part))
    }
    :same(left, right) => {
      add_names(left, edit names)
      add_names(right, edit names)

      // Adding one side's names and then the other's is the same as adding them all.
      proof additions_join(old names, names_in(left), names_in(right))
    }
  }
}

pub fn position(variables: [Text], name: Text) -> Size {
  variables.find(name) else panic("every name was collected")
}

// Returns how many names are written in a formula, with their repeats.
pub fn name_count(formula: Formula) -> Size {
  match formula {
    :constant(_) => 0
    :variable(_) => 1
    :negation(inner) => name_count(inner)
    :all_of(parts) | :any_of(parts) => parts.sum(part => name_count(part))
    :same(left, right) => name_count(left) + name_count(right)
  }
}

// The claims above are written in terms of these definitions.

// The names in a formula from left to right, with their repeats.
pub spec fn names_in(formula: Formula) -> [Text] {
  match formula {
    :constant(_) => []
    :variable(name) => [name]
    :negation(inner) => names_in(inner)
    :all_of(parts) | :any_of(parts) => parts.flat_map(part => names_in(part))
    :same(left, right) => names_in(left) + names_in(right)
  }
}

// The variables are just these names, each of them once, in the order of their first appearance.
pub spec fn lists_in_order(variables: [Text], names: [Text]) -> Bool {
  (every name in names { variables.has(name) })
    and (every name in variables { names.has(name) })
    and every later in 0..variables.size {
      every earlier in 0..later {
        first_place(names, variables[earlier]) < first_place(names, variables[later])
      }
    }
}

spec fn first_place(names: [Text], name: Text) -> Int { names.find(name) else names.size }

pub spec fn are_distinct(names: [Text]) -> Bool {
  every later in 0..names.size {
    every earlier in 0..later { names[earlier] != names[later] }
  }
}

// Why adding each new name to a list leaves it in the order of first appearance.

spec fn with_new(known: [Text], names: [Text]) -> [Text] {
  last = names.last() else return known
  before = with_new(known, names[..names.size - 1])
  if before.has(last) { before } else { before + [last] }
}

proof fn additions_join(known: [Text], first: [Text], second: [Text]) {
  claim with_new(with_new(known, first), second) == with_new(known, first + second)
}

proof fn additions_are_in_order(names: [Text]) {
  claim lists_in_order(with_new([], names), names)

  if names.is_empty() { return }
  before = names[..names.size - 1]
  additions_are_in_order(before)
}
