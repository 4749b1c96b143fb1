// Turns the choice among terms into a covering problem, whose columns are the terms and whose rows
// are the cases that need one.

import bitset { BitSet }
import ../core/diagram { Cases, Diagram, no_cases }
import ../core/terms { Literal, Term }
import ./budget { Budget, OutOfSteps, steps_per_lookup }
import ./chart { Chart, Column }

// The terms have to cover `wanted`, and a column's id is its term's position. If the budget runs
// out the chart lacks some rows, so a cover of it may miss cases.
pub fn chart_of(take diagram: Diagram, wanted: Cases, terms: [Term], effort: Size) -> Chart {
  claim result.is_sound()

  // One term fewer is worth more than any number of literals.
  cost_of_term = terms.sum(term => term.size) + 1
  columns = List.filled_by(terms.size, id => Column { id, cost: cost_of_term + terms[id].size })

  index = TermIndex.new(terms, diagram.variable_count)
  var budget = Budget.new(effort), rows = List<List<Size>>(), left = wanted
  while left != no_cases {
    (case, matching) = index.hard_case(diagram, left)
    rows.push(matching.list())

    // A case that all of these terms match is covered whenever this row is, so it needs no row.
    start = diagram.work_done
    settled = diagram.of_term(case.filter(literal => matching.has_any(index.with_literal(literal))))
    left = diagram.difference(left, settled)

    {
      budget.spend(case.size * (steps_per_lookup + terms.size / 64) + 4 * matching.count())
      budget.spend_since(start, diagram)
    } catch OutOfSteps(_) {
      break
    }
  }

  Chart { columns, rows }
}

// For each variable, the terms that need it to be false and those that need it to be true.
type TermIndex { all: BitSet, by_variable: List<[BitSet; 2]> }

fn TermIndex.new(terms: [Term], variable_count: Size) -> TermIndex {
  var by_variable = List.filled(variable_count, [BitSet.new(), BitSet.new()])
  for id, term in terms {
    for literal in term { by_variable[literal.variable][Int(literal.value)].add(id) }
  }

  TermIndex { all: BitSet.new().complement(terms.size), by_variable }
}

fn TermIndex.with_literal(self, literal: Literal) -> read BitSet {
  @by_variable[literal.variable][Int(literal.value)]
}

// Returns a case of the set that few terms match, and those terms. Its row says the most.
fn TermIndex.hard_case(self, diagram: Diagram, set: Cases) -> (Term, BitSet) {
  var case = Term(), matching = @all, rest = set
  for variable, needing in @by_variable {
    node = diagram.split(rest, variable)
    value = node.if_false == no_cases
      or node.if_true != no_cases
        and matching.count_shared(needing[0]) > matching.count_shared(needing[1])
    matching.remove_all(needing[Int(not value)])
    case.push(Literal { variable, value })
    rest = node.side(value)
  }

  (case, matching)
}
