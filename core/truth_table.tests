import random
import ../search/ordering { Attempt }
import ./helpers { every_case, outcomes_for }
import ./pipeline { prepare_by }

const effort = 1_000_000

fn row(pattern: Str, outcome: Outcome) -> Row {
  cells = pattern.bytes.map(cell => match cell {
    '0' => Cell.no
    '1' => Cell.yes
    else => Cell.either
  })

  Row { cells, outcome }
}

// Returns the rule for a table over a and b, or the reason that it's refused.
fn outcome_of(rows: [Row], otherwise: Outcome? = none) -> Text {
  rule = simplify(Table { variables: ["a", "b"], rows, otherwise }, :or_of_ands, effort) catch e {
    return e.text()
  }

  rule.text()
}

test "a case that's both true and false is refused, whatever else is said of it" {
  rows = [row("--", :dont_care), row("-1", :no), row("00", :yes), row("1-", :yes)]
  expect outcome_of(rows, each(Outcome.all))
    == "the case [a=1 b=1] is true in row 4 and false in row 2"
}

test "a table has to say what its unlisted cases give" {
  rows = [row("11", :yes), row("00", :no), row("01", :no)]
  expect outcome_of(rows) == "the table doesn't say what the case [a=1 b=0] gives"
  expect outcome_of(rows, :no) == "a and b"
  expect outcome_of(rows, :yes) == "a"
  expect outcome_of(rows, :dont_care) == "a"
}

test "a catch-all row that doesn't matter leaves the other rows in force" {
  expect outcome_of([row("11", :yes), row("0-", :no), row("--", :dont_care)]) == "a"
}

test "a row that doesn't matter isn't covered by `otherwise`" {
  expect outcome_of([row("11", :yes), row("10", :dont_care)], :no) == "a"
}

test "a table of the wrong shape is refused" {
  expect outcome_of([row("11", :yes), row(each("1", "101"), :no)], :no)
    == "row 2 doesn't have one cell for each variable"
  expect simplify(
    Table { variables: ["a", "b", "a"], rows: [], otherwise: :no },
    :or_of_ands,
    effort,
  ) fails :repeated_variable("a")
}

test "a table needs no variables" {
  expect simplify(Table { variables: [], rows: [row("", :yes)] }, each(Form.all), effort).text()
    == "true"
}

test "a table is refused or obeyed, as a search of its rows says" (
  drawn: List<([Cell; 4], Outcome)>,
  otherwise: Outcome?,
  form: Form,
) {
  rows = drawn.map(((cells, outcome)) => Row { cells: copy cells[..], outcome })
  source = Table { variables: ["a", "b", "c", "d"], rows, otherwise }
  given = every_case(4).map(case => outcomes_for(rows, case))
  if given.any(outcomes => outcomes.has(:yes) and outcomes.has(:no)) {
    expect simplify(source, form, effort) fails :contradiction(_)
  } else if otherwise is none and given.any(outcomes => outcomes.is_empty()) {
    expect simplify(source, form, effort) fails :missing_case(_)
  } else {
    rule = simplify(source, form, effort)
    for at, case in every_case(4) {
      opposite = if rule.holds(case) { Outcome.no } else { Outcome.yes }
      expect not given[at].has(opposite)
      expect not (given[at].is_empty() and otherwise == opposite)
    }
  }
}

// Returns the length of a table's shortest rule, or the reason that it's refused.
fn outcome_in_order(source: Table, order: Order, form: Form) -> Text {
  attempt = Attempt { order, steps: effort, turn: :by_groups }
  prepared = prepare_by(attempt, (edit diagram, _, edit budget) => {
    goal_of(edit diagram, source, order, edit budget)
  }) catch TableError(e) {
    return e.text()
  }

  rule = prepared.simplify(source.variables, written_terms(source, order, form), form, effort)
  "{rule.terms.size} {rule.terms.sum(term => term.size)} {rule.is_shortest}"
}

test "the diagram's order changes neither a refusal nor the length of a shortest rule" (
  drawn: List<([Cell; 4], Outcome)>,
  otherwise: Outcome?,
  form: Form,
  seed: u32,
) {
  rows = drawn.map(((cells, outcome)) => Row { cells: copy cells[..], outcome })
  source = Table { variables: ["a", "b", "c", "d"], rows, otherwise }
  var rng = random.new(seed), shuffled: List<Size> = [0, 1, 2, 3]
  rng.shuffle(edit shuffled)
  expect outcome_in_order(source, Order.starting_with(shuffled, 4), form)
    == outcome_in_order(source, Order.given(4), form)
}
