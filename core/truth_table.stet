// Tables that say what each combination of their variables gives.

part proofs/truth_table

import ../search/budget { Budget }
import ../search/gather { Group }
import ../syntax/names { spelled, spelled_as_operand }
import ./diagram { Cases, Diagram, no_cases }
import ./goal { Goal, is_consistent }
import ./order { Order }
import ./pipeline { prepare, rules_carry_over }
import ./rule { Form, Rule, required_by }
import ./subjects { can_occur, possible_cases }
import ./terms { Literal, Term, covers, literal_count, matches, value_in }

pub type Cell = no | yes | either
pub type Outcome = no | yes | dont_care

// A row has a cell for each of its table's variables.
pub data Row { cells: List<Cell>, outcome: Outcome }

// Rows may overlap, and their order makes no difference. A case that one row gives as `:yes` or
// `:no` matters, even if another row says `:dont_care`. `otherwise` is the outcome of the cases
// that no row lists, and if it's none there mustn't be any.
pub data Table { variables: List<Text>, rows: List<Row>, otherwise: Outcome? = none }

// A value for each variable.
pub data Case { variables: List<Text>, values: List<Bool> }

// Rows are given by their positions in `rows`, though messages count them from 1.
pub data Contradiction { case: Case, true_row: Size, false_row: Size }

pub type TableError =
  | repeated_variable(Text)
  | wrong_width(Size)
  | contradiction(Contradiction)
  | missing_case(Case)

pub Case is Shown {
  fn text(self) -> Text {
    var parts = List<Text>()
    for at, name in @variables { parts.push("{spelled_as_operand(name)}={Int(@values[at])}") }
    "[{parts.join(" ")}]"
  }
}

pub TableError is Shown {
  fn text(self) -> Text {
    match self {
      :repeated_variable(name) => "two columns are named {spelled(name)}"
      :wrong_width(row) => "row {row + 1} doesn't have one cell for each variable"
      :contradiction(Contradiction { case, true_row, false_row }) =>
        "the case {case} is true in row {true_row + 1} and false in row {false_row + 1}"
      :missing_case(case) => "the table doesn't say what the case {case} gives"
    }
  }
}

pub fn simplify(source: Table, form: Form, effort: Size) -> Rule fails TableError {
  claim succeeds == is_acceptable(source)
  claim if fails problem { is_real(source, problem) }
  claim if succeeds { result.variables == source.variables and result.form == form }
  claim if succeeds { result.agrees_with(case => required(source, case)) }
  claim if succeeds { result.has_nothing_to_spare(case => required(source, case)) }
  claim if succeeds and result.is_shortest {
    result.has_no_shorter_rival(case => required(source, case))
  }

  claim if succeeds and is_term_list(source, form) {
    result.is_no_longer_than(term_count(source, form), cells_in_terms(source, form))
  }

  check_shape(source)
  prepared = prepare(
    source.variables,
    filled_cell_count(source),
    () => groups_of(source),
    (edit diagram, order, edit budget) => goal_of(edit diagram, source, order, edit budget),
  )

  proof same_case_is_required_alike(source, prepared.order)
  proof rules_carry_over(prepared, case => required(source, case))
  written = written_terms(source, prepared.order, form)
  prepared.simplify(source.variables, written, form, effort)
}

// Returns the cases that the table gives as true and as false, unless it has to be refused.
fn goal_of(edit diagram: Diagram, source: Table, order: Order, edit budget: Budget) -> Goal {
  proved require is_well_formed(source) and order.variables.size == source.variables.size
  proved require diagram.variable_count == source.variables.size
  claim diagram.extends(old diagram)
  claim if fails TableError(problem) { is_real(source, problem) and not is_acceptable(source) }
  claim if succeeds { is_acceptable(source) and is_consistent(diagram, result) }
  claim if succeeds {
    every case: [Bool] {
      required_by(diagram, result, case) == required(source, order.by_variable(case))
    }
  }

  possible = possible_cases(edit diagram, source.variables, order, edit budget)
  var wanted = cases_given_as(edit diagram, source.rows, :yes, possible, order, edit budget)
  var unwanted = cases_given_as(edit diagram, source.rows, :no, possible, order, edit budget)
  both = budget.intersection(edit diagram, wanted, unwanted)
  if both != no_cases {
    fail TableError.contradiction(contradiction_at(source, first_case(edit diagram, both, order)))
  }

  ignored = cases_given_as(edit diagram, source.rows, :dont_care, possible, order, edit budget)
  decided = budget.union(edit diagram, wanted, unwanted)
  listed = budget.union(edit diagram, decided, ignored)
  unlisted = budget.difference(edit diagram, possible, listed)
  match source.otherwise {
    some(:yes) => wanted = budget.union(edit diagram, wanted, unlisted)
    some(:no) => unwanted = budget.union(edit diagram, unwanted, unlisted)
    some(:dont_care) => {}
    none => if unlisted != no_cases {
      fail TableError.missing_case(Case {
        variables: source.variables,
        values: first_case(edit diagram, unlisted, order),
      })
    }
  }

  prove every case: [Bool] { is_acceptable_case(source, order.by_variable(case)) }
  prove every case: [Bool] { is_acceptable_case(source, case) } by {
    only_values_count(source, order.by_variable(order.by_level(case)), case)
  }

  Goal { wanted, unwanted, bound: possible }
}

// Returns the case of a set that a full table would list first, whatever the diagram's order is.
fn first_case(edit diagram: Diagram, set: Cases, order: Order) -> List<Bool> {
  require set != no_cases, set < diagram.nodes.size
  proved require order.levels.size == diagram.variable_count
  claim diagram.extends(old diagram) and result.size == diagram.variable_count
  claim any case: [Bool] {
    (old diagram).has(set, case) and result == order.by_variable(case)
  }

  // In the given order, that's already the set's example.
  var left = set
  if not order.levels.is_sorted() {
    for level in order.levels {
      invariant diagram.extends(old diagram) and diagram.knows(left)
      invariant every case: [Bool] {
        if diagram.has(left, case) { (old diagram).has(set, case) }
      }

      is_false = diagram.of_literal(Literal { variable: level, value: false })
      earlier = diagram.intersection(left, is_false)
      if earlier != no_cases { left = earlier }
    }
  }

  by_level = diagram.example(left)
  order.levels.map(level => by_level[level])
}

// A row with no dashes says nothing about which variables belong together.
fn groups_of(source: Table) -> List<Group> {
  given = Order.given(source.variables.size)
  source.rows.filter_map(row => {
    members = term_of(row.cells, given).map(literal => literal.variable)
    if members.size < row.cells.size { Group { size: members.size, members } } else { none }
  })
}

// Returns how many of a table's cells aren't dashes.
pub fn filled_cell_count(source: Table) -> Size {
  source.rows.sum(row => row.cells.count(cell => cell != :either))
}

fn check_shape(source: Table) fails TableError {
  claim succeeds == is_well_formed(source)
  claim if fails problem { is_real(source, problem) }

  for at, name in source.variables {
    if source.variables[..at].has(name) { fail :repeated_variable(name) }
  }

  if source.rows.find_where(row => row.cells.size != source.variables.size) is some(at) {
    fail :wrong_width(at)
  }
}

// Returns the possible cases that a row gives this outcome.
fn cases_given_as(
  edit diagram: Diagram,
  rows: [Row],
  outcome: Outcome,
  possible: Cases,
  order: Order,
  edit budget: Budget,
) -> Cases {
  proved require every row in rows { row.cells.size == order.variables.size }
  require possible < diagram.nodes.size
  claim diagram.extends(old diagram)
  claim if succeeds {
    diagram.knows(result) and every case: [Bool] {
      diagram.has(result, case)
        == (diagram.has(possible, case) and is_given(rows, order.by_variable(case), outcome))
    }
  }

  var set = no_cases
  for row in rows {
    if row.outcome != outcome { continue }
    matched = diagram.of_term(term_of(row.cells, order))
    listed = budget.intersection(edit diagram, matched, possible)
    set = budget.union(edit diagram, set, listed)
  }

  set
}

// Returns the rows that give what a term of this form does, unless they leave out some such cases.
fn written_terms(source: Table, order: Order, form: Form) -> List<Term>? {
  proved require every row in source.rows { row.cells.size == order.variables.size }

  spec given = if form == :or_of_ands { Outcome.yes } else { Outcome.no }

  claim (result is not none) == is_term_list(source, form)
  claim if result is some(terms) {
    terms.size == term_count(source, form)
      and literal_count(terms) == cells_in_terms(source, form)
      and every case: [Bool] {
        covers(terms, case) == is_given(source.rows, order.by_variable(case), given)
      }
  }

  outcome = if form == :or_of_ands { Outcome.yes } else { Outcome.no }
  if source.otherwise == outcome { return none }

  var terms = List<Term>()
  for row in source.rows {
    if row.outcome == outcome { terms.push(term_of(row.cells, order)) }
  }

  terms
}

// Returns a row's cells as a term about the order's levels.
fn term_of(cells: [Cell], order: Order) -> Term {
  require cells.size == order.variables.size
  claim result.size == cells.count(cell => cell != :either)
  claim every case: [Bool] {
    matches(result, case) == lists(cells, order.by_variable(case))
  }

  var term = Term()
  for variable, cell in cells {
    if cell != :either {
      term.push(Literal { variable: order.levels[variable], value: cell == :yes })
    }
  }

  term.sort()
  term
}

fn contradiction_at(source: Table, values: [Bool]) -> Contradiction {
  Contradiction {
    case: Case { variables: source.variables, values },
    true_row: first_row(source.rows, values, :yes),
    false_row: first_row(source.rows, values, :no),
  }
}

fn first_row(rows: [Row], case: [Bool], outcome: Outcome) -> Size {
  claim result < rows.size and rows[result].outcome == outcome and lists(rows[result].cells, case)

  found = rows.find_where(row => {
    row.outcome == outcome
      and every variable, cell in row.cells { cell == :either or (cell == :yes) == case[variable] }
  })

  found else panic("the case came from these rows")
}

// The claims above are written in terms of these definitions.

// The answer that a case has to get, or none if it doesn't matter.
pub spec fn required(source: Table, case: [Bool]) -> Bool? {
  if not can_occur(source.variables, case) { return none }
  if is_given(source.rows, case, :yes) { return true }
  if is_given(source.rows, case, :no) { return false }
  if is_given(source.rows, case, :dont_care) { return none }
  match source.otherwise {
    some(:yes) => true
    some(:no) => false
    some(:dont_care) | none => none
  }
}

pub spec fn is_acceptable(source: Table) -> Bool {
  is_well_formed(source) and every case: [Bool] { is_acceptable_case(source, case) }
}

// A possible case has to be listed or left to `otherwise`, and can't be both true and false.
spec fn is_acceptable_case(source: Table, case: [Bool]) -> Bool {
  if not can_occur(source.variables, case) { return true }
  not (is_given(source.rows, case, :yes) and is_given(source.rows, case, :no))
    and (source.otherwise is not none or any row in source.rows { lists(row.cells, case) })
}

// For an or-of-ands, the rows that give true are a list of terms, unless `otherwise` gives true
// too.
pub spec fn is_term_list(source: Table, form: Form) -> Bool {
  not (source.otherwise is some(outcome) and makes_term(outcome, form))
}

pub spec fn term_count(source: Table, form: Form) -> Int {
  source.rows.count(row => makes_term(row.outcome, form))
}

// How many cells of those rows aren't dashes.
pub spec fn cells_in_terms(source: Table, form: Form) -> Int {
  source.rows.sum(row => {
    if makes_term(row.outcome, form) { row.cells.count(cell => cell != :either) } else { 0 }
  })
}

spec fn makes_term(outcome: Outcome, form: Form) -> Bool {
  outcome == if form == :or_of_ands { Outcome.yes } else { Outcome.no }
}

// The table has the problem that it was refused for.
pub spec fn is_real(source: Table, problem: TableError) -> Bool {
  Table { variables, rows, otherwise } = source
  match problem {
    :repeated_variable(name) => any at, each in variables {
      each == name and variables[..at].has(name)
    }
    :wrong_width(at) => at < rows.size and rows[at].cells.size != variables.size
    :contradiction(Contradiction { case, true_row, false_row }) => is_case_of(source, case)
      and true_row < rows.size
      and false_row < rows.size
      and rows[true_row].outcome == :yes
      and lists(rows[true_row].cells, case.values)
      and rows[false_row].outcome == :no
      and lists(rows[false_row].cells, case.values)
    :missing_case(case) => is_case_of(source, case)
      and otherwise is none
      and every row in rows { not lists(row.cells, case.values) }
  }
}

spec fn is_well_formed(source: Table) -> Bool {
  (every at, name in source.variables { not source.variables[..at].has(name) })
    and every row in source.rows { row.cells.size == source.variables.size }
}

spec fn is_case_of(source: Table, case: Case) -> Bool {
  case.variables == source.variables
    and case.values.size == source.variables.size
    and can_occur(source.variables, case.values)
}

spec fn is_given(rows: [Row], case: [Bool], outcome: Outcome) -> Bool {
  any row in rows { row.outcome == outcome and lists(row.cells, case) }
}

spec fn lists(cells: [Cell], case: [Bool]) -> Bool {
  every variable, cell in cells {
    cell != if value_in(case, variable) { Cell.no } else { Cell.yes }
  }
}
