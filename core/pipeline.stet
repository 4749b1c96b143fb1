// The steps that formulas and tables share. `prepare` finds an order in which an input's cases fit
// in a diagram, and `Prepared.simplify` finds their rule and puts its variables back in order.

part proofs/pipeline

import ../search/budget { Budget, OutOfSteps }
import ../search/gather { Group }
import ../search/ordering { Attempt }
import ./diagram { Diagram, all_cases, only_values_count }
import ./goal { Goal, is_consistent, is_cover }
import ./order { Order }
import ./rule {
  Form, Rule, find_rule, goal_of_terms, required_by, restore_order, restoring_keeps_claims,
}
import ./terms { Term, is_shorter }

// The cases in which a rule has to be true and false. The diagram is about the order's levels.
pub data Prepared { order: Order, diagram: Diagram, goal: Goal }

// Calls `goal_of` with an empty diagram and one order after another, until it has enough steps. Its
// goal's bound should be the possible cases. `groups` is only called if an order has to be guessed.
pub fn prepare<E>(
  variables: [Text],
  input_size: Size,
  groups: fn() -> List<Group>,
  goal_of: fn(edit Diagram, Order, edit Budget) -> Goal fails OutOfSteps | E,
) -> Prepared fails E {
  var attempt = Attempt.first(variables.size, input_size)
  loop {
    prepared = prepare_by(attempt, goal_of) catch OutOfSteps(_) {
      attempt = attempt.next(variables, groups())
      continue
    }

    return prepared
  }
}

// Fails with OutOfSteps if the attempt doesn't have enough of them.
pub fn prepare_by<E>(
  attempt: Attempt,
  goal_of: fn(edit Diagram, Order, edit Budget) -> Goal fails OutOfSteps | E,
) -> Prepared fails OutOfSteps | E {
  var diagram = Diagram.new(attempt.order.variables.size), budget = Budget.new(attempt.steps)
  var goal = goal_of(edit diagram, attempt.order, edit budget)
  if not attempt.has_sorted_scale { goal.bound = all_cases }
  Prepared { order: attempt.order, diagram, goal }
}

// If the input is already a list of terms, `written` has them, about the order's levels.
pub fn Prepared.simplify(
  take self,
  variables: [Text],
  written: List<Term>?,
  form: Form,
  effort: Size,
) -> Rule {
  proved require is_consistent(@diagram, @goal)
  proved require @diagram.variable_count == variables.size == @order.variables.size
  claim result.variables == variables and result.form == form
  claim (old self).is_answered_by(result)
  claim if written is some(own) and is_cover(old @diagram, goal_of_terms(old @goal, form), own) {
    not is_shorter(own, result.terms)
  }

  proof levels_ask_the_same(self)
  Prepared { order, diagram, goal } = take self
  found = find_rule(diagram, goal, written, order.arrange(variables), form, effort)
  rule = restore_order(found, order, variables)
  proof restoring_keeps_claims(
    order,
    found,
    rule,
    case => required_by(old @diagram, goal, case),
    case => (old self).required(case),
  )
  rule
}

// The claims above are written in terms of these definitions.

pub spec fn Prepared.is_answered_by(self, rule: Rule) -> Bool {
  rule.agrees_with(case => @required(case))
    and rule.has_nothing_to_spare(case => @required(case))
    and if rule.is_shortest { rule.has_no_shorter_rival(case => @required(case)) }
}

// The answer that a case has to get, or none if it doesn't matter. The case is by variables.
pub spec fn Prepared.required(self, case: [Bool]) -> Bool? {
  required_by(@diagram, @goal, @order.by_level(case))
}
