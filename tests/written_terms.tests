// An input that's already a list of terms, in the form that's asked for, never gets a longer rule.

import shortrule { Rule, parse_formula, parse_table, simplify_formula, simplify_table }

fn term_sizes(rule: Rule) -> List<Int> { rule.terms.map(term => term.size) }

test "a ring of twenty terms stays at twenty" {
  ring = List.filled_by(20, n => "v{n + 1} and not v{(n + 1) % 20 + 1}").join(" or ")
  expect term_sizes(simplify_formula(parse_formula(ring))) == List.filled(20, 2)
}

test "a formula of three terms stays at three with no effort" {
  ands = parse_formula("a and b or not a and not c or not b and c")
  expect term_sizes(simplify_formula(ands, effort: 0)) == [2, 2, 2]

  ors = parse_formula("(a or b) and (not a or c) and (not b or not c)")
  expect term_sizes(simplify_formula(ors, form: :and_of_ors, effort: 0)) == [2, 2, 2]
}

test "a table of three rows gets three terms with no effort" {
  trues = parse_table("a b c | r\n1 1 - | 1\n- 0 0 | 1\n0 - 1 | 1\nelse | 0")
  expect term_sizes(simplify_table(trues, effort: 0)) == [2, 2, 2]

  falses = parse_table("a b c | r\n1 1 - | 0\n- 0 0 | 0\n0 - 1 | 0\nelse | 1")
  expect term_sizes(simplify_table(falses, :and_of_ors, effort: 0)) == [2, 2, 2]
}
