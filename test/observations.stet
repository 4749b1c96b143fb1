// Checks that the rule behind a large table of observations is found when no effort is given.
import shortrule { Cell, Outcome, Row, Table, simplify_table }
import ./support/checks { check }

// The cells come from Lehmer's generator, so a longer table begins with the rows of a shorter one.
pub fn observe(row_count: Size, result_of: fn([Bool]) -> Bool) -> Table {
  var x = 1, rows = List<Row>()
  for _ in 0..row_count {
    case = List.filled_by(100, _ => {
      x = 48271 * x % 2147483647
      x % 2 == 1
    })

    outcome = if result_of(case) { Outcome.yes } else { Outcome.no }
    rows.push(Row { cells: case.map(value => if value { Cell.yes } else { Cell.no }), outcome })
  }

  Table { variables: List.filled_by(100, n => "v{n}"), rows, otherwise: :dont_care }
}

fn three_terms(v: [Bool]) -> Bool {
  v[3] and v[40] or v[17] and not v[62] and v[95] or v[55] and v[78] and not v[99]
}

const as_written = "(v3 and v40) or (v17 and not v62 and v95) or (v55 and v78 and not v99)"

const as_negated =
  "(not v3 or not v40) and (not v17 or v62 or not v95) and (not v55 or not v78 or v99)"

fn main() {
  for row_count in [5000, 20_000] {
    rule = simplify_table(observe(row_count, three_terms))
    check("{row_count} rows", rule, rule.text() == as_written)
  }

  flipped = simplify_table(observe(10_000, case => not three_terms(case)), :and_of_ors)
  check("10000 flipped rows", flipped, flipped.text() == as_negated)

  // This effort is too little for so many rows.
  given = simplify_table(observe(5000, three_terms), effort: shortrule.default_effort)
  if given.terms.size == 3 { panic("an effort that was given has grown") }
}
