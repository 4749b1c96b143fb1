// Turns the choice among terms into a covering problem, whose columns are the terms and whose rows
// are the cases that need one.

import bitset { BitSet }
import ../core/diagram { Cases, Diagram, no_cases }
import ../core/terms { Literal, Term, literal_count, matches }
import ./budget { Budget, OutOfSteps, steps_per_lookup }
import ./chart { Chart, Column }

// The terms have to cover `wanted`, and a column's id is its term's position. If the budget runs
// out the chart lacks some rows, so a cover of it may miss cases.
pub fn chart_of(take diagram: Diagram, wanted: Cases, terms: [Term], effort: Size) -> Chart {
  require wanted < diagram.nodes.size
  claim result.is_sound() and has_columns_for(result, terms)
  claim every row in result.rows { is_row_for(old diagram, wanted, terms, row) }

  // One term fewer is worth more than any number of literals.
  cost_of_term = terms.sum(term => term.size) + 1
  columns = List.filled_by(terms.size, id => Column { id, cost: cost_of_term + terms[id].size })

  index = TermIndex.new(terms, diagram.variable_count)
  var budget = Budget.new(effort), rows = List<List<Size>>(), left = wanted
  while left != no_cases {
    invariant every each: [Bool] {
      if diagram.has(left, each) { (old diagram).has(wanted, each) }
    }

    (case, matching) = index.hard_case(diagram, left)
    prove every id, term in terms {
      if matches(term, values_of(case)) { matching.has(id) }
    }

    rows.push(matching.list())

    // A case that all of these terms match is covered whenever this row is, so it needs no row.
    start = diagram.work_done
    settled = diagram.of_term(case.filter(literal => matching.has_any(index.with_literal(literal))))
    left = diagram.difference(left, settled)

    {
      budget.spend(case.size * (steps_per_lookup + terms.size / 64) + 4 * matching.count())
      budget.spend_since(start, diagram)
    } catch OutOfSteps(_) {
      break
    }
  }

  Chart { columns, rows }
}

// For each variable, the terms that need it to be false and those that need it to be true.
type TermIndex { all: BitSet, by_variable: List<[BitSet; 2]> }

fn TermIndex.new(terms: [Term], variable_count: Size) -> TermIndex {
  claim result.by_variable.size == variable_count and is_index_of(result.by_variable, terms)
  claim every id in 0..terms.size { result.all.has(id) }

  var by_variable = List.filled(variable_count, [BitSet.new(), BitSet.new()])
  for id, term in terms {
    invariant by_variable.size == variable_count and is_index_of(by_variable, terms)

    for literal in term { by_variable[literal.variable][Int(literal.value)].add(id) }
  }

  TermIndex { all: BitSet.new().complement(terms.size), by_variable }
}

fn TermIndex.with_literal(self, literal: Literal) -> read BitSet {
  @by_variable[literal.variable][Int(literal.value)]
}

// Returns a case of the set that few terms match, and those terms. Its row says the most.
fn TermIndex.hard_case(self, diagram: Diagram, set: Cases) -> (Term, BitSet) {
  proved require set != no_cases and diagram.knows(set)
  proved require @by_variable.size == diagram.variable_count
  claim result.0.size == @by_variable.size and diagram.has(set, values_of(result.0))
  claim every id: Int {
    if @all.has(id) and not @rules_out(id, result.0) { result.1.has(id) }
  }

  var case = Term(), matching = @all, rest = set
  for variable, needing in @by_variable {
    invariant rest != no_cases and diagram.knows(rest) and diagram.top(rest) >= variable
    invariant case.size == variable and every at, literal in case { literal.variable == at }
    invariant every each: [Bool] {
      if matches(case, each) { diagram.has(set, each) == diagram.has(rest, each) }
    }

    node = diagram.split(rest, variable)
    value = node.if_false == no_cases
      or node.if_true != no_cases
        and matching.count_shared(needing[0]) > matching.count_shared(needing[1])
    matching.remove_all(needing[Int(not value)])
    case.push(Literal { variable, value })
    rest = node.side(value)
  }

  (case, matching)
}

// The claims above are written in terms of these definitions.

pub spec fn has_columns_for(chart: Chart, terms: [Term]) -> Bool {
  chart.columns.size == terms.size and every id, column in chart.columns {
    column.id == id and column.cost == literal_count(terms) + 1 + terms[id].size
  }
}

// The row has all the terms that match some wanted case, so any cover has one of them.
pub spec fn is_row_for(diagram: Diagram, wanted: Cases, terms: [Term], row: [Size]) -> Bool {
  any case: [Bool] {
    diagram.has(wanted, case) and every id, term in terms {
      if matches(term, case) {
        any column in row { column == id }
      }
    }
  }
}

spec fn values_of(case: [Literal]) -> [Bool] { case.map(literal => literal.value) }

// A term is only listed under literals that it has.
spec fn is_index_of(by_variable: [[BitSet; 2]], terms: [Term]) -> Bool {
  every variable, needing in by_variable {
    every id, term in terms {
      (not needing[0].has(id) or term.has(Literal { variable, value: false }))
        and (not needing[1].has(id) or term.has(Literal { variable, value: true }))
    }
  }
}

// The term is listed under the opposite of one of the case's literals.
spec fn TermIndex.rules_out(self, id: Int, case: [Literal]) -> Bool {
  any variable, literal in case {
    variable < @by_variable.size
      and @by_variable[variable][if literal.value { 0 } else { 1 }].has(id)
  }
}
