// Compares the rules and refusals for drawn comparisons with the slow model.

import random
import shortrule { Cell, Form, Literal, Outcome, Row, Rule, Table }
import ../core/helpers { evaluate, outcomes_for }
import ./comparison_model { possible_cases, random_columns, random_formula, row_for, with_names }
import ./shorthands { pick }

// A case that matters, and the answer that it has to get.
type Required = (List<Bool>, Bool)

fn agrees(form: Form, terms: [List<Literal>], required: [Required]) -> Bool {
  deciding = form == :or_of_ands
  required.all(((case, answer)) => {
    is_decided =
      terms.any(term => term.all(each => (case[each.variable] == each.value) == deciding))
    is_decided == (answer == deciding)
  })
}

fn expect_right_and_tight(rule: Rule, required: [Required]) {
  expect agrees(rule.form, rule.terms, required)
  for at, term in rule.terms {
    others = rule.terms[..at] + rule.terms[at + 1..]
    expect not agrees(rule.form, others, required)
    for dropped in 0..term.size {
      expect not agrees(rule.form, others + [term[..dropped] + term[dropped + 1..]], required)
    }
  }
}

test "a formula's rule is right for all values, and keeps nothing for an impossible case" (
  seed: u32,
  form: Form,
) {
  var rng = random.new(seed)
  columns = random_columns(edit rng)
  names = columns.map(column => column.name)
  formula = with_names(random_formula(edit rng, names, 4), names)
  dont_care = pick(edit rng, [random_formula(edit rng, names, 2), :constant(false)])
  required = possible_cases(columns)
    .filter(case => not evaluate(dont_care, names, case))
    .map(case => (copy case, evaluate(formula, names, case)))
  for effort in [0, rng.below(10_000), shortrule.default_effort] {
    expect_right_and_tight(shortrule.simplify_formula(formula, dont_care, form, effort), required)
  }
}

test "a table has to list every possible case, and no other" (seed: u32, form: Form) {
  var rng = random.new(seed)
  columns = random_columns(edit rng)
  variables = columns.map(column => column.name)
  required = possible_cases(columns).map(case => (copy case, rng.below(2) == 0))
  rows = required.map(((case, answer)) => row_for(case, answer))
  expect_right_and_tight(shortrule.simplify_table(Table { variables, rows }, form), required)
  for at, (case, _) in required {
    expect refused_case(Table { variables, rows: rows[..at] + rows[at + 1..] }) == case
  }
}

fn refused_case(source: Table) -> List<Bool>? {
  _ = shortrule.simplify_table(source) catch problem {
    return match problem {
      :contradiction(found) => found.case.values
      :missing_case(case) => case.values
      else => panic("the table is well formed")
    }
  }

  none
}

test "a table is refused for its first bad case that's possible, or else obeyed" (
  seed: u32,
  form: Form,
  otherwise: Outcome?,
) {
  var rng = random.new(seed)
  columns = random_columns(edit rng)
  rows = List.filled_by(rng.below(7), _ => Row {
    cells: columns.map(_ => pick(edit rng, [Cell.no, Cell.yes, Cell.either, Cell.either])),
    outcome: pick(edit rng, Outcome.all),
  })

  source = Table { variables: columns.map(column => column.name), rows, otherwise }
  var both = List<List<Bool>>(), unlisted = List<List<Bool>>(), required = List<Required>()
  for case in possible_cases(columns) {
    var given = outcomes_for(rows, case)
    if given.is_empty() and otherwise is some(outcome) { given.push(outcome) }
    if given.is_empty() { unlisted.push(case) }
    if given.has(:yes) and given.has(:no) { both.push(case) }
    if given.has(:yes) or given.has(:no) { required.push((case, given.has(:yes))) }
  }

  if (both + unlisted).first() is some(bad) {
    expect refused_case(source) == bad
    return
  }

  for effort in [0, shortrule.default_effort] {
    expect_right_and_tight(shortrule.simplify_table(source, form, effort), required)
  }
}
