// An input that's already a list of terms, in the form that's asked for, never gets a longer rule.

import random { Rng }
import shortrule {
  Cell, Form, Outcome, Row, Rule, Table, parse_formula, parse_table, simplify_formula,
  simplify_table,
}

fn term_sizes(rule: Rule) -> List<Int> { rule.terms.map(term => term.size) }

test "a ring of twenty terms stays at twenty" {
  ring = List.filled_by(20, n => "v{n + 1} and not v{(n + 1) % 20 + 1}").join(" or ")
  expect term_sizes(simplify_formula(parse_formula(ring))) == List.filled(20, 2)
}

test "a formula of three terms stays at three with no effort" {
  ands = parse_formula("a and b or not a and not c or not b and c")
  expect term_sizes(simplify_formula(ands, effort: 0)) == [2, 2, 2]

  ors = parse_formula("(a or b) and (not a or c) and (not b or not c)")
  expect term_sizes(simplify_formula(ors, form: :and_of_ors, effort: 0)) == [2, 2, 2]
}

test "a table of three rows gets three terms with no effort" {
  trues = parse_table("a b c | r\n1 1 - | 1\n- 0 0 | 1\n0 - 1 | 1\nelse | 0")
  expect term_sizes(simplify_table(trues, effort: 0)) == [2, 2, 2]

  falses = parse_table("a b c | r\n1 1 - | 0\n- 0 0 | 0\n0 - 1 | 0\nelse | 1")
  expect term_sizes(simplify_table(falses, :and_of_ors, effort: 0)) == [2, 2, 2]
}

const names: List<Text> = ["a", "b", "c", "d", "e", "f"]

// Returns terms of two or three variables, each as a cell for every name.
fn drawn_terms(edit rng: Rng) -> List<List<Cell>> {
  List.filled_by(1 + rng.below(8), _ => {
    var cells = List.filled_by(2 + rng.below(2), _ => [Cell.no, Cell.yes][rng.below(2)])
    cells.grow_to(names.size, :either)
    rng.shuffle(edit cells)
    cells
  })
}

fn is_no_longer(rule: Rule, terms: [List<Cell>]) -> Bool {
  (rule.terms.size, term_sizes(rule).sum())
    <= (terms.size, terms.sum(cells => cells.count(cell => cell != :either)))
}

// Joins the parts with an operator, and groups them at random.
fn grouped(edit rng: Rng, parts: [Text], operator: Str) -> Text {
  if parts.size == 1 { return parts[0] }
  cut = 1 + rng.below(parts.size - 1)
  left = grouped(edit rng, parts[..cut], operator)
  text = "{left} {operator} {grouped(edit rng, parts[cut..], operator)}"
  if rng.below(2) == 0 { "({text})" } else { text }
}

// Writes a term's literals in any order, and some of them twice.
fn term_text(edit rng: Rng, cells: [Cell], operator: Str) -> Text {
  var literals = List<Text>()
  for at, cell in cells {
    if cell == :either { continue }
    literals.grow_by(1 + rng.below(2), if cell == :yes { names[at] } else { "not {names[at]}" })
  }

  rng.shuffle(edit literals)
  "({grouped(edit rng, literals, operator)})"
}

test "a drawn formula of terms never gets a longer rule, whatever doesn't matter" (seed: u32) {
  var rng = random.new(seed)
  (form, outer, inner) = each((Form.or_of_ands, "or", "and"), (Form.and_of_ors, "and", "or"))
  terms = drawn_terms(edit rng)
  texts = terms.map(cells => term_text(edit rng, cells, inner))
  formula = parse_formula(grouped(edit rng, texts, outer))
  ignored = drawn_terms(edit rng)[0]
  dont_care = parse_formula(each("false", term_text(edit rng, ignored, "and")))
  for effort in [0, rng.below(10_000)] {
    expect is_no_longer(simplify_formula(formula, dont_care, form, effort), terms)
  }
}

test "a drawn table of terms never gets a longer rule, whatever doesn't matter" (seed: u32) {
  var rng = random.new(seed)
  (form, outcome, opposite) =
    each((Form.or_of_ands, Outcome.yes, Outcome.no), (Form.and_of_ors, Outcome.no, Outcome.yes))
  terms = drawn_terms(edit rng)
  var rows = terms.map(cells => Row { cells, outcome })
  rows.push(Row { cells: drawn_terms(edit rng)[0], outcome: :dont_care })
  for _ in 0..40 {
    cells = names.map(_ => [Cell.no, Cell.yes][rng.below(2)])
    is_taken = terms.any(term => every at, cell in term { cell == :either or cell == cells[at] })
    if not is_taken { rows.push(Row { cells, outcome: opposite }) }
  }

  rng.shuffle(edit rows)
  source = Table { variables: names, rows, otherwise: each(opposite, :dont_care) }
  for effort in [0, rng.below(10_000)] {
    expect is_no_longer(simplify_table(source, form, effort), terms)
  }
}
