// Compares rules with the shortest ones, as found by trying everything.

import random
import shortrule { Cell, Form, Outcome, Row, Table }
import ../core/helpers { every_case, every_term, members_matching }
import ../test/support/checks { Length, length_of }
import ../test/support/inputs { pairs }

// Bit n of `values` is the result of case number n, if bit n of `cares` is set.
fn table_of(variable_count: Size, values: u64, cares: u64) -> Table {
  var rows = List<Row>()
  for number, case in every_case(variable_count) {
    if (cares >> number) & 1 == 0 { continue }
    outcome = if (values >> number) & 1 == 1 { Outcome.yes } else { Outcome.no }
    rows.push(Row { cells: case.map(value => if value { Cell.yes } else { Cell.no }), outcome })
  }

  Table { variables: List.filled_by(variable_count, v => "v{v}"), rows, otherwise: :dont_care }
}

// Each option is the cases that a valid term matches, and its size.
fn shortest_cover(left: u64, options: [(u64, Int)], edit known: Map<u64, Length>) -> Length {
  if left == 0 { return (0, 0) }
  if known.get(left) is some(length) { return length }
  var best: Length = (Int.max_value(), 0)
  for (members, size) in options {
    if (members >> left.trailing_zeros()) & 1 == 0 { continue }
    (terms, literals) = shortest_cover(left & ~members, options, edit known)
    if (terms + 1, literals + size) < best { best = (terms + 1, literals + size) }
  }

  known[left] = best
  best
}

fn shortest_length(variable_count: Size, values: u64, cares: u64, form: Form) -> Length {
  wanted = cares & (if form == :or_of_ands { values } else { ~values })
  options = every_term(variable_count)
    .map(term => (members_matching([term], variable_count), Int(term.size)))
    .filter(option => option.0 & cares & ~wanted == 0)
  var known = Map<u64, Length>()
  shortest_cover(wanted, options, edit known)
}

test "every table of three variables gets its shortest rule" {
  form = each(Form.all)
  for cares in u64(0)..256 {
    for values in u64(0)..256 {
      if values & ~cares != 0 { continue }
      rule = shortrule.simplify_table(table_of(3, values, cares), form)
      expect rule.is_shortest and length_of(rule) == shortest_length(3, values, cares, form)
    }
  }
}

test "random tables of five variables get their shortest rules" {
  var rng = random.new(each(0..150))
  values = u64(rng.below(1 << 32) | rng.below(1 << 32))
  cares = u64(rng.below(1 << 32) | rng.below(1 << 32))
  form = each(Form.all)
  rule = shortrule.simplify_table(table_of(5, values, cares), form)
  expect rule.is_shortest and length_of(rule) == shortest_length(5, values, cares, form)
}

fn random_mask(edit rng: random.Rng) -> u64 {
  (u64(rng.below(1 << 32)) << 32) | u64(rng.below(1 << 32))
}

test "random tables of six variables get their shortest rules" {
  var rng = random.new(each(0..30))
  values = random_mask(edit rng)
  cares = random_mask(edit rng) | random_mask(edit rng)
  form = each(Form.all)
  rule = shortrule.simplify_table(table_of(6, values, cares), form)
  expect rule.is_shortest and length_of(rule) == shortest_length(6, values, cares, form)
}

// Rules over different variables can't share a term, so the shortest lengths of the parts add up.
test "three random tables of five variables, joined in one formula, get their shortest rule" {
  var rng = random.new(each(0..10)), parts = List<Text>(), shortest: Length = (0, 0)
  form = each(Form.all)
  for prefix in ["a", "b", "c"] {
    values = u64(rng.below(1 << 32))
    (terms, literals) = shortest_length(5, values, 0xffff_ffff, form)
    shortest = (shortest.0 + terms, shortest.1 + literals)

    var rows = List<Text>()
    for number, case in every_case(5) {
      if (values >> number) & 1 == 0 { continue }
      rows.push(List.filled_by(5, v => "{prefix}{v} == {case[v]}").join(" and "))
    }

    parts.push("({rows.join(" or ")})")
  }

  formula = shortrule.parse_formula(parts.join(if form == :or_of_ands { " or " } else { " and " }))
  rule = shortrule.simplify_formula(formula, form: form)
  expect rule.is_shortest and length_of(rule) == shortest
}

test "with little effort, a rule is still right, and is only called shortest if it is" {
  var rng = random.new(each(0..40))
  values = u64(rng.below(1 << 32) | rng.below(1 << 32))
  cares = u64(rng.below(1 << 32) | rng.below(1 << 32))
  form = each(Form.all)
  shortest = shortest_length(5, values, cares, form)
  source = table_of(5, values, cares)
  for effort in 0..30_000 by 500 {
    rule = shortrule.simplify_table(source, form, effort)
    for number, case in every_case(5) {
      if (cares >> number) & 1 == 1 { expect rule.holds(case) == ((values >> number) & 1 == 1) }
    }

    if rule.is_shortest { expect length_of(rule) == shortest }
  }
}

test "a cycle of terms, none of them essential, is cut to half" {
  rule = shortrule.simplify_formula(shortrule.parse_formula("a != b or b != c or c != a"))
  expect length_of(rule) == (3, 6) and rule.is_shortest
}

test "a formula with far too many cases to list gets its shortest rule" {
  rule = shortrule.simplify_formula(shortrule.parse_formula("{pairs(50)} or a7 and b7 and spare"))
  expect rule.text() == pairs(50) and rule.is_shortest and rule.irrelevant() == ["spare"]
}
