// An order for a diagram to test an input's variables in. A variable's position in that order is
// its level. The diagram and the search only know variables by their levels.

import ./terms { Literal, Term, value_in }

pub type Order {
  pub readonly variables: List<Size>,  // The variable at each level.
  pub readonly levels: List<Size>,     // The level of each variable.
}
  claim @levels.size == @variables.size
  claim every level, variable in @variables {
    variable < @levels.size and @levels[variable] == level
  }
  claim every variable, level in @levels {
    level < @variables.size and @variables[level] == variable
  }

// Returns the order in which the variables were given.
pub fn Order.given(variable_count: Size) -> Order {
  claim result.variables.size == variable_count

  variables: List<Size> = List.filled_by(variable_count, variable => variable)
  Order { variables, levels: variables }
}

// Returns an order that starts with these variables, if none of them is repeated.
pub fn Order.starting_with(variables: [Size], variable_count: Size) -> Order {
  claim result.variables.size == variable_count

  var order = Order.given(variable_count)
  for level, variable in variables { order.swap_levels(level, order.levels[variable]) }
  order
}

fn Order.swap_levels(edit self, a: Size, b: Size) {
  claim @variables.size == (old @variables).size

  @levels.swap(@variables[a], @variables[b])
  @variables.swap(a, b)
}

// Returns the variables' names by level.
pub fn Order.arrange(self, names: [Text]) -> List<Text> {
  @variables.map(variable => names[variable])
}

// Turns a term about levels into one about variables.
pub fn Order.restore(self, term: [Literal]) -> Term {
  claim is_permutation(result, @restored(term))
  claim every literal in result { literal.variable < @variables.size }

  term.map(literal => Literal { ..literal, variable: @variables[literal.variable] }).sorted()
}

// The claims about orders are written in terms of these definitions. In them, a number that's past
// the last level stands for itself.

pub spec fn Order.variable_at(self, level: Size) -> Size { @variables.get(level) else level }

pub spec fn Order.level_of(self, variable: Size) -> Size { @levels.get(variable) else variable }

pub spec fn Order.restored(self, term: [Literal]) -> [Literal] {
  term.map(literal => Literal { ..literal, variable: @variable_at(literal.variable) })
}

pub spec fn Order.is_same_case(self, by_level: [Bool], by_variable: [Bool]) -> Bool {
  every level: Size {
    value_in(by_level, level) == value_in(by_variable, @variable_at(level))
  }
}

pub spec fn Order.by_variable(self, by_level: [Bool]) -> [Bool] {
  claim @is_same_case(by_level, result)
  claim every variable: Size {
    value_in(result, variable) == value_in(by_level, @level_of(variable))
  }

  range_list(0, max(by_level.size, @levels.size))
    .map(variable => value_in(by_level, @levels.get(variable) else variable))
}

pub spec fn Order.by_level(self, by_variable: [Bool]) -> [Bool] {
  claim @is_same_case(result, by_variable)

  range_list(0, max(by_variable.size, @variables.size))
    .map(level => value_in(by_variable, @variables.get(level) else level))
}
