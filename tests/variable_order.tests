// Inputs whose variables belong together in another order than they first appear in. A test of a
// large one fails by running out of time.

import random { Rng }
import shortrule {
  Cell, Form, Literal, Outcome, Row, Table, parse_formula, simplify_formula, simplify_table,
}
import ../test/support/inputs { pairs }

fn numbered(prefix: Str, count: Size) -> List<Text> { List.filled_by(count, n => "{prefix}{n}") }

// Each row allows one role with one resource.
fn permissions(count: Size) -> Table {
  rows = List.filled_by(count, n => {
    cells = List.filled_by(2 * count, at => if at % count == n { Cell.yes } else { Cell.either })
    Row { cells, outcome: :yes }
  })

  Table { variables: numbered("role", count) + numbered("res", count), rows, otherwise: :no }
}

test "a table with all of its roles before its resources is quick" {
  for count in [20, 50] {
    source = permissions(count)
    rule = simplify_table(source)
    expect rule.text() == pairs(count, "role", "res") and rule.variables == source.variables
    expect rule.holds(rule.variables.map(name => name == "role3" or name == "res3"))
    expect not rule.holds(rule.variables.map(name => name == "role3" or name == "res4"))
  }
}

test "such a table's refusal shows its first bad case, in the order of its columns" {
  var source = permissions(20)
  source.rows.push(Row { cells: List.filled(40, Cell.either), outcome: :no })
  _ = simplify_table(source) catch :contradiction(found) {
    expect found.case.variables == source.variables
    expect found.case.values == List.filled_by(40, at => at % 20 == 19)
    expect (found.true_row, found.false_row) == (19, 20)
    return
  }

  panic("the table wasn't refused")
}

test "a formula that first names one half of each pair is quick" {
  for count in [20, 50] {
    text = "({numbered("a", count).join(" or ")}) and ({pairs(count)})"
    rule = simplify_formula(parse_formula(text))
    expect rule.text() == pairs(count)
    expect rule.variables == numbered("a", count) + numbered("b", count)
  }
}

const drawn_width = 90

// Returns terms that are their own shortest rule, in a rule's order. Each has two or three
// variables of its own, from anywhere, and some also have one that they share.
fn scattered_terms(edit rng: Rng) -> List<List<Literal>> {
  var unused =
    List.filled_by(drawn_width, variable => Literal { variable, value: rng.below(2) == 0 })
  rng.shuffle(edit unused)
  common = unused.remove(0)

  var terms = List<List<Literal>>()
  while unused.size >= 3 {
    var term = unused.split_off(unused.size - 2 - rng.below(2))
    if rng.below(2) == 0 { term.push(common) }
    terms.push(term.sorted())
  }

  terms.sorted_by(term => (term.size, term[..]))
}

test "a table of small terms is quick, whatever the order of its columns and rows" {
  var rng = random.new(each(0..5))
  (form, outcome, opposite) =
    each((Form.or_of_ands, Outcome.yes, Outcome.no), (Form.and_of_ors, Outcome.no, Outcome.yes))
  terms = scattered_terms(edit rng)
  var rows = terms.map(term => {
    var cells = List.filled(drawn_width, Cell.either)
    for literal in term {
      cells[literal.variable] = if literal.value == (form == :or_of_ands) { :yes } else { :no }
    }

    Row { cells, outcome }
  })

  rng.shuffle(edit rows)
  source = Table { variables: numbered("v", drawn_width), rows, otherwise: opposite }
  expect simplify_table(source, form).terms == terms
}

test "a formula of small terms is quick, whatever order its names first appear in" {
  var rng = random.new(each(0..5))
  (form, outer, inner) =
    each((Form.or_of_ands, " or ", " and "), (Form.and_of_ors, " and ", " or "))
  names = numbered("v", drawn_width)
  terms = scattered_terms(edit rng)
  texts = terms.map(term => {
    words =
      term.map(literal => "{if literal.value { "" } else { "not " }}{names[literal.variable]}")
    "({words.join(inner)})"
  })

  formula = parse_formula("({names.join(" or ")} or true) and ({texts.join(outer)})")
  expect simplify_formula(formula, form: form).terms == terms
}

// The pairs that never happen draw all of the roles together, which would be the worst order.
test "a good order is kept when the guess is bad" {
  triples = List.filled_by(24, n => "(role{n} and res{n} and paid{n})").join(" or ")
  clashes = List.filled_by(23, n => "role{n} and role{n + 1}").join(" or ")
  rule = simplify_formula(parse_formula(triples), parse_formula(clashes), effort: 0)
  expect rule.text() == triples
}

test "a name that every term shares doesn't pull the pairs apart" {
  terms = List.filled_by(30, n => "(admin or role{n}) and res{n}").join(" or ")
  formula = parse_formula("({numbered("role", 30).join(" or ")} or admin) and ({terms})")
  expect simplify_formula(formula).terms.map(term => term.size) == List.filled(60, 2)
}
