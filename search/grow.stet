// A way to find good terms when there are too many primes to list, as in a table with many columns
// and few rows. Each term starts empty, and gains the literal that best tells the wanted cases from
// the unwanted ones, until it's valid.

import ../core/diagram { Cases, Diagram, all_cases, no_cases }
import ../core/goal { Goal }
import ../core/terms { Literal, Term }
import ../core/tighten { broaden, term_for }
import ./budget { Budget, OutOfSteps, steps_per_lookup }

// Returns valid terms, which cover the goal unless the budget runs out.
pub fn grow_terms(take diagram: Diagram, goal: Goal, effort: Size) -> List<Term> {
  var budget = Budget.new(effort), terms = List<Term>(), left = goal.wanted
  while left != no_cases {
    grown = grow_term(
      edit diagram,
      Goal { ..goal, wanted: left },
      edit budget,
    ) catch OutOfSteps(_) {
      break
    }

    start = diagram.work_done
    term = broaden(edit diagram, goal.unwanted, grown.sorted())
    matched = diagram.of_term(term)
    left = diagram.difference(left, matched)
    terms.push(term)
    budget.spend_since(start, diagram) catch OutOfSteps(_) { break }
  }

  terms
}

fn grow_term(edit diagram: Diagram, goal: Goal, edit budget: Budget) -> Term {
  // Keeping to one wanted case's literals makes sure that the term ends up valid, and of some use.
  var candidates = term_for(diagram.example(goal.wanted))
  var term = Term(), wanted = goal.wanted, unwanted = goal.unwanted
  while unwanted != no_cases {
    good = shares_of(diagram, wanted, edit budget)
    bad = shares_of(diagram, unwanted, edit budget)
    best = candidates.find_max_by(literal => gain(good, bad, literal))
      else panic("the wanted case isn't unwanted")
    literal = candidates.remove(best)
    term.push(literal)

    start = diagram.work_done
    single = diagram.of_literal(literal)
    wanted = diagram.intersection(wanted, single)
    unwanted = diagram.intersection(unwanted, single)
    budget.spend_since(start, diagram)
  }

  term
}

// The information gain of Quinlan's FOIL: how much a literal raises the odds that a matched case is
// wanted, weighted by how many wanted cases it keeps.
fn gain(good: Shares, bad: Shares, literal: Literal) -> F64 {
  shift = bad.exponent - good.exponent
  kept = good.with_literal(literal)
  purity = kept / (kept + bad.with_literal(literal).ldexp(shift))
  score = kept * (purity.ln() - (good.whole / (good.whole + bad.whole.ldexp(shift))).ln())

  // One set can be too small beside the other for a float. Any literal is safe to choose, so one
  // that has no score goes last.
  if score.is_finite() { score } else { -F64.infinity() }
}

// A set's size as a fraction of all cases, in units of 2^exponent. A variable's lean is how much
// more of that fraction has the variable true than has it false.
data Shares { whole: F64, leans: List<F64>, exponent: Int }

fn Shares.with_literal(self, literal: Literal) -> F64 {
  lean = @leans[literal.variable]
  (@whole + if literal.value { lean } else { -lean }) / 2.0
}

fn shares_of(diagram: Diagram, set: Cases, edit budget: Budget) -> Shares {
  var sizes = Map.of_pairs([
    (no_cases, Fraction { digits: 0.0, exponent: -diagram.variable_count }),
    (all_cases, Fraction { digits: 1.0, exponent: 0 }),
  ])
  whole = measure(diagram, set, edit sizes)
  budget.spend(steps_per_lookup * sizes.size + diagram.variable_count)

  // `sizes` has children before their parents. Going backward, find what fraction of all cases
  // reaches each node, scaled so that multiplying by the node's digits gives the units of `whole`.
  var leans = List.filled(diagram.variable_count, 0.0), reaching = Map.of_pairs([(set, 1.0)])
  for at in reverse sizes.keys()[2..] {
    node = diagram.nodes[at]
    half = reaching[at] / 2.0
    exponent = sizes[at].exponent
    for (child, sign) in [(node.if_false, -1.0), (node.if_true, 1.0)] {
      size = sizes[child]
      passed = half.ldexp(size.exponent - exponent)
      leans[node.variable] += sign * passed * size.digits
      reaching.get_or_insert(child, 0.0) += passed
    }
  }

  Shares { whole: whole.digits, leans, exponent: whole.exponent }
}

// Stands for digits * 2^exponent. One case of 1,100 variables is too small a fraction for a float.
data Fraction { digits: F64, exponent: Int }

fn mean(a: Fraction, b: Fraction) -> Fraction {
  unit = max(a.exponent, b.exponent)
  sum = a.digits.ldexp(a.exponent - unit) + b.digits.ldexp(b.exponent - unit)
  (digits, exponent) = (sum / 2.0).frexp()
  Fraction { digits, exponent: unit + exponent }
}

// Returns a set's size as a fraction of all cases, and records it for each of its nodes.
fn measure(diagram: Diagram, set: Cases, edit sizes: Map<Cases, Fraction>) -> Fraction {
  if sizes.get(set) is some(size) { return size }
  node = diagram.nodes[set]

  // allow(may-not-terminate): Each level is for a later variable.
  size =
    mean(measure(diagram, node.if_false, edit sizes), measure(diagram, node.if_true, edit sizes))
  sizes[set] = size
  size
}
