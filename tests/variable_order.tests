// Inputs whose variables belong together in another order than they first appear in. A test of a
// large one fails by running out of time.

import shortrule { Cell, Row, Table, parse_formula, simplify_formula, simplify_table }

fn numbered(prefix: Str, count: Size) -> List<Text> {
  List.filled_by(count, n => "{prefix}{n + 1}")
}

fn pairs(first: Str, second: Str, count: Size) -> Text {
  List.filled_by(count, n => "({first}{n + 1} and {second}{n + 1})").join(" or ")
}

// Each row allows one role with one resource.
fn permissions(count: Size) -> Table {
  rows = List.filled_by(count, n => {
    cells = List.filled_by(2 * count, at => if at % count == n { Cell.yes } else { Cell.either })
    Row { cells, outcome: :yes }
  })

  Table { variables: numbered("role", count) + numbered("res", count), rows, otherwise: :no }
}

test "a table with all of its roles before its resources is quick" {
  for count in [20, 50] {
    source = permissions(count)
    rule = simplify_table(source)
    expect rule.text() == pairs("role", "res", count) and rule.variables == source.variables
    expect rule.holds(rule.variables.map(name => name == "role3" or name == "res3"))
    expect not rule.holds(rule.variables.map(name => name == "role3" or name == "res4"))
  }
}

test "a formula that first names one half of each pair is quick" {
  for count in [20, 50] {
    text = "({numbered("a", count).join(" or ")}) and ({pairs("a", "b", count)})"
    rule = simplify_formula(parse_formula(text))
    expect rule.text() == pairs("a", "b", count)
    expect rule.variables == numbered("a", count) + numbered("b", count)
  }
}
