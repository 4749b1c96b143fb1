// Inputs with many comparisons and small rules. Such a test fails by running out of time.

import random
import shortrule { Cell, Row, Table, parse_formula, simplify_formula, simplify_table }
import ../test/support/inputs { any_of }
import ./shorthands { simplified }

test "a hundred bands join into one" {
  expect simplified(any_of(100, n => "x >= {n} and x < {n + 1}")) == "x >= 0 and x < 100"
}

test "two hundred codes exclude each other" {
  expect simplified(
    any_of(200, n => "code == \"c{n + 1}\" and not code == \"c{(n + 1) % 200 + 1}\"")
  ) == any_of(200, n => "code == \"c{n + 1}\"")
}

fn all_above(limit: Int) -> Text { List.filled_by(30, n => "a{n} > {limit}").join(" and ") }

test "many subjects are quick when their comparisons are written far apart" {
  expect simplified(any_of(3, limit => all_above(limit))) == all_above(0)
}

test "a few subjects are quick when their comparisons belong far apart" {
  text = any_of(40, n => "x == {n} and a{n}") + " or " + any_of(40, n => "y == {n} and a{n}")
  expect simplify_formula(parse_formula(text)).terms.map(term => term.size) == List.filled(80, 2)
}

test "a web of roles and resources is quick, since a case has just one of each" {
  var rng = random.new(1)
  grants = List.filled_by(120, n => "role == {n / 4} and resource == {rng.below(30)}")
  expect simplify_formula(parse_formula(grants.join(" or "))).terms.size == Set.of(grants).size
}

test "a table with all of its roles before its resources is quick with comparisons too" {
  variables = List.filled_by(100, n => "{if n < 50 { "role" } else { "resource" }} == {n % 50}")
  rows = List.filled_by(50, n => {
    cells = List.filled_by(100, at => if at % 50 == n { Cell.yes } else { Cell.either })
    Row { cells, outcome: :yes }
  })

  expect simplify_table(Table { variables, rows, otherwise: :no }).text()
    == any_of(50, n => "(role == {n} and resource == {n})")
}
