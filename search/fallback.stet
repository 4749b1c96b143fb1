// Another way to cover a goal, for when broadening one case after another goes badly. That's quick
// for a table of rows, but it can wander among terms that turn out to be spare, and an if-else
// chain of n branches has 2^n of those.

import ../core/diagram { Diagram, no_cases }
import ../core/goal { Goal }
import ../core/terms { Literal, Term }
import ./budget { Budget, OutOfSteps, steps_per_lookup }

// Both of these count the diagram's work.
pub type Fallback { began: Size, next_try: Size }

// A try copies the diagram, so the first one waits until about that much work has been done.
pub fn Fallback.new(diagram: Diagram) -> Fallback {
  Fallback { began: diagram.work_done, next_try: diagram.nodes.size }
}

// Returns a whole cover of fewer than `term_count` terms, if one is cheap to get. Splitting is
// tried each time that the caller's work has doubled, with a quarter as much, so neither way is
// ever much slower than the better one.
pub fn Fallback.shorter_cover(
  edit self,
  diagram: Diagram,
  goal: Goal,
  term_count: Size,
) -> List<Term>? {
  work = diagram.work_done - @began
  if work < @next_try { return none }
  @next_try = 2 * work
  terms = split_terms(diagram, goal, steps_per_lookup * work / 4) catch OutOfSteps(_) {
    return none
  }

  if terms.size < term_count { terms } else { none }
}

// Returns a cover in which no term is spare, by Minato and Morreale's method. It first covers the
// cases that need the earliest variable. The rest can do without it, so its two sides are merged.
fn split_terms(take diagram: Diagram, goal: Goal, steps: Size) -> List<Term> {
  var budget = Budget.new(steps), terms = List<Term>(), left = goal
  while left.wanted != no_cases {
    var term = Term(), part = left
    while part.unwanted != no_cases {
      if narrow(edit diagram, edit part, edit budget) is some(literal) { term.push(literal) }
      if term.is_empty() { left = part }
    }

    matched = diagram.of_term(term)
    left.wanted = budget.difference(edit diagram, left.wanted, matched)
    terms.push(term)
  }

  terms
}

// Takes the first variable out of a goal. If changing it would make some wanted cases unwanted, it
// keeps just those that need one literal, and returns that.
fn narrow(edit diagram: Diagram, edit goal: Goal, edit budget: Budget) -> Literal? {
  budget.spend(steps_per_lookup)
  variable = min(diagram.nodes[goal.wanted].variable, diagram.nodes[goal.unwanted].variable)
  good = diagram.split(goal.wanted, variable)
  bad = diagram.split(goal.unwanted, variable)
  for value in [false, true] {
    needing = budget.intersection(edit diagram, good.side(value), bad.side(not value))
    if needing != no_cases {
      goal = Goal { wanted: needing, unwanted: bad.side(value) }
      return Literal { variable, value }
    }
  }

  goal = Goal {
    wanted: budget.union(edit diagram, good.if_false, good.if_true),
    unwanted: budget.union(edit diagram, bad.if_false, bad.if_true),
  }

  none
}
