// A way to find good terms when there are too many primes to list, as in a table with many columns
// and few rows. Each term starts empty, and gains the literal that best tells the wanted cases from
// the unwanted ones, until it's valid.

import ../core/diagram { Cases, Diagram, all_cases, no_cases }
import ../core/terms { Literal, Term }
import ../core/tighten { Goal, broaden, term_for }
import ./budget { Budget, OutOfSteps, steps_per_lookup }

// Returns valid terms, which cover the goal unless the budget runs out.
pub fn grow_terms(take diagram: Diagram, goal: Goal, effort: Size) -> List<Term> {
  var budget = Budget.new(effort), terms = List<Term>(), left = goal.wanted
  while left != no_cases {
    grown = grow_term(
      edit diagram,
      Goal { ..goal, wanted: left },
      edit budget,
    ) catch OutOfSteps(_) {
      break
    }

    start = diagram.work_done
    term = broaden(edit diagram, goal.unwanted, grown.sorted())
    matched = diagram.of_term(term)
    left = diagram.difference(left, matched)
    terms.push(term)
    budget.spend_since(start, diagram) catch OutOfSteps(_) { break }
  }

  terms
}

fn grow_term(edit diagram: Diagram, goal: Goal, edit budget: Budget) -> Term {
  // Keeping to one wanted case's literals makes sure that the term ends up valid, and of some use.
  var candidates = term_for(diagram.example(goal.wanted))
  var term = Term(), wanted = goal.wanted, unwanted = goal.unwanted
  while unwanted != no_cases {
    good = shares_of(diagram, wanted, edit budget)
    bad = shares_of(diagram, unwanted, edit budget)
    best = candidates.find_max_by(literal => gain(good, bad, literal))
      else panic("the wanted case isn't unwanted")
    literal = candidates.remove(best)
    term.push(literal)

    start = diagram.work_done
    single = diagram.of_literal(literal)
    wanted = diagram.intersection(wanted, single)
    unwanted = diagram.intersection(unwanted, single)
    budget.spend_since(start, diagram)
  }

  term
}

// The information gain of Quinlan's FOIL: how much a literal raises the odds that a matched case is
// wanted, weighted by how many wanted cases it keeps.
fn gain(good: Shares, bad: Shares, literal: Literal) -> F64 {
  kept = good.with_literal(literal)
  purity = kept / (kept + bad.with_literal(literal))
  score = kept * (purity.ln() - (good.whole / (good.whole + bad.whole)).ln())

  // A share can be too small for a float. Any literal is safe to choose, so that one goes last.
  if score.is_finite() { score } else { -F64.infinity() }
}

// A set's size as a fraction of all cases. A variable's lean is how much more of that fraction has
// the variable true than has it false.
data Shares { whole: F64, leans: List<F64> }

fn Shares.with_literal(self, literal: Literal) -> F64 {
  lean = @leans[literal.variable]
  (@whole + if literal.value { lean } else { -lean }) / 2.0
}

fn shares_of(diagram: Diagram, set: Cases, edit budget: Budget) -> Shares {
  var sizes = Map.of_pairs([(no_cases, 0.0), (all_cases, 1.0)])
  whole = measure(diagram, set, edit sizes)
  budget.spend(steps_per_lookup * sizes.size + diagram.variable_count)

  // `sizes` has children before their parents. Going backward, find what fraction of all cases
  // reaches each node.
  var leans = List.filled(diagram.variable_count, 0.0), reaching = Map.of_pairs([(set, 1.0)])
  for at in reverse sizes.keys()[2..] {
    node = diagram.nodes[at]
    half = reaching[at] / 2.0
    leans[node.variable] += half * (sizes[node.if_true] - sizes[node.if_false])
    reaching.get_or_insert(node.if_false, 0.0) += half
    reaching.get_or_insert(node.if_true, 0.0) += half
  }

  Shares { whole, leans }
}

// Returns a set's size as a fraction of all cases, and records it for each of its nodes.
fn measure(diagram: Diagram, set: Cases, edit sizes: Map<Cases, F64>) -> F64 {
  if sizes.get(set) is some(size) { return size }
  node = diagram.nodes[set]

  // allow(may-not-terminate): Each level is for a later variable.
  size =
    (measure(diagram, node.if_false, edit sizes) + measure(diagram, node.if_true, edit sizes)) / 2.0
  sizes[set] = size
  size
}
