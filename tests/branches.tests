// If-else chains and switches have short rules, among a vast number of broadest terms that are
// spare. A test of one fails by running out of time.

import random { Rng }
import shortrule {
  Cell, Form, Formula, Outcome, Row, Table, parse_formula, simplify_formula, simplify_table,
}
import ../test/support/checks { Length, length_of }
import ../test/support/inputs { chain, switch }

test "an if-else chain of 21 branches gets a term for each, and one for its end" {
  expect length_of(simplify_formula(parse_formula(chain(21, _ => true)), effort: 0)) == (22, 274)
}

test "a switch of 20 parts is quick as an and-of-ors, with no effort" {
  expect length_of(simplify_formula(parse_formula(switch(20)), form: :and_of_ors, effort: 0))
    == (21, 78)
}

fn toss(edit rng: Rng) -> Bool { rng.below(2) == 0 }

type Layout = as_given | reversed | shuffled

fn joined(edit rng: Rng, layout: Layout, take parts: List<Formula>, is_and: Bool) -> Formula {
  if layout == :reversed { parts.reverse() }
  if layout == :shuffled { rng.shuffle(edit parts) }
  if is_and { :all_of(parts) } else { :any_of(parts) }
}

fn either_way(edit rng: Rng, name: Text) -> Formula {
  if toss(edit rng) { :variable(name) } else { :negation(:variable(name)) }
}

// In either form, a branch's term has its answer, its condition and all the earlier conditions.
fn length_of_chain(branches: Size) -> Length {
  (branches + 1, branches * (branches + 3) / 2 + branches + 1)
}

test "a chain is quick, however its branches are negated and ordered" (seed: u32, form: Form) {
  var rng = random.new(seed), formula = Formula.variable("z")
  layout = each(Layout.all)
  branches = 30 + rng.below(10)
  for n in 0..branches {
    condition = either_way(edit rng, "s{n}")
    answer = either_way(edit rng, "a{n}")
    taken = joined(edit rng, layout, [answer, condition], is_and: true)
    passed = joined(edit rng, layout, [:negation(condition), formula], is_and: true)
    formula = joined(edit rng, layout, [taken, passed], is_and: false)
  }

  rule = simplify_formula(formula, form: form, effort: [0, rng.below(1_000_000)][rng.below(2)])
  expect length_of(rule) == length_of_chain(branches)
}

test "a chain's table is quick, whatever its rows give" (seed: u32, form: Form) {
  var rng = random.new(seed), rows = List<Row>(), passed = List<Cell>()
  branches = 25 + rng.below(10)
  (outcome, otherwise) = if toss(edit rng) { (Outcome.yes, Outcome.no) } else { (:no, :yes) }
  for _ in 0..branches {
    (taken, skipped) = if toss(edit rng) { (Cell.yes, Cell.no) } else { (:no, :yes) }
    rows.push(Row { cells: passed + [Cell.all[rng.below(2)], taken], outcome })
    passed.extend([:either, skipped])
  }

  rows.push(Row { cells: passed + [Cell.yes], outcome })
  variables = List.filled_by(2 * branches + 1, n => "v{n}")
  for edit row in rows { row.cells.grow_to(variables.size, :either) }
  rng.shuffle(edit rows)
  rule = simplify_table(Table { variables, rows, otherwise }, form, effort: 0)
  expect length_of(rule) == length_of_chain(branches)
}

test "a switch is quick in the other form, however it's written" (seed: u32, form: Form) {
  var rng = random.new(seed)
  layout = each(Layout.all)
  count = 30 + rng.below(10)
  quote = if toss(edit rng) { "\"" } else { "" }
  is_negated = each(false, true)
  is_or = form == :and_of_ors
  parts = List.filled_by(count, n => {
    kind = Formula.variable("kind {if is_or { "==" } else { "!=" }} {quote}{n}{quote}")
    flag = Formula.variable("f{n}")
    joined(edit rng, layout, [if is_negated { :negation(flag) } else { flag }, kind], is_and: is_or)
  })

  formula = joined(edit rng, layout, parts, is_and: not is_or)
  rule = simplify_formula(formula, form: form, effort: [0, rng.below(1_000_000)][rng.below(2)])
  expect rule.terms.size == count + 1
}

test "a switch is quick if its default names each case again" {
  others = List.filled_by(150, n => "kind != {n}").join(" and ")
  formula = parse_formula("{switch(150)} or {others} and z")
  expect length_of(simplify_formula(formula, form: each(Form.all), effort: 0)) == (151, 451)
}
