// Checks that the rule behind a large table of observations is found when no effort is given.
import random
import shortrule { Cell, Form, Literal, Outcome, Row, Rule, Table, simplify_table }

// The cells come from Lehmer's generator, so a longer table begins with the rows of a shorter one.
fn observe(row_count: Size, result_of: fn([Bool]) -> Bool) -> Table {
  var x = 1, rows = List<Row>()
  for _ in 0..row_count {
    case = List.filled_by(100, _ => {
      x = 48271 * x % 2147483647
      x % 2 == 1
    })

    outcome = if result_of(case) { Outcome.yes } else { Outcome.no }
    rows.push(Row { cells: case.map(value => if value { Cell.yes } else { Cell.no }), outcome })
  }

  Table { variables: List.filled_by(100, n => "v{n}"), rows, otherwise: :dont_care }
}

fn three_terms(v: [Bool]) -> Bool {
  v[3] and v[40] or v[17] and not v[62] and v[95] or v[55] and v[78] and not v[99]
}

fn check(name: Str, rule: Rule, expected: Str) {
  Console.print("{name}: {rule.terms.size} terms")
  if rule.text() != expected { panic("that isn't the expected rule") }
}

// Hides three or four drawn terms, and compares the rule from a few rows with that from many more.
fn check_more_rows_do_no_harm(seed: u32, form: Form) {
  var rng = random.new(seed)
  hidden = List.filled_by(3 + rng.below(2), _ => {
    List.filled_by(2 + rng.below(2), _ => {
      Literal { variable: rng.below(100), value: rng.below(2) == 0 }
    })
  })

  many = observe(4000 + rng.below(4000), case => {
    hidden.any(term => term.all(literal => case[literal.variable] == literal.value))
      == (form == :or_of_ands)
  })

  before = simplify_table(Table { ..many, rows: many.rows[..1000] }, form).terms.size
  after = simplify_table(many, form).terms.size
  Console.print("seed {seed}: {before} terms from 1000 rows, and {after} from {many.rows.size}")
  if after > before { panic("more rows gave a longer rule") }
}

fn main() {
  for seed in u32(0)..4 { check_more_rows_do_no_harm(seed, Form.all[seed % 2]) }

  for row_count in [5000, 20_000] {
    check(
      "{row_count} rows",
      simplify_table(observe(row_count, three_terms)),
      "(v3 and v40) or (v17 and not v62 and v95) or (v55 and v78 and not v99)",
    )
  }

  check(
    "10000 flipped rows",
    simplify_table(observe(10_000, case => not three_terms(case)), :and_of_ors),
    "(not v3 or not v40) and (not v17 or v62 or not v95) and (not v55 or not v78 or v99)",
  )

  // This effort is too little for so many rows.
  given = simplify_table(observe(5000, three_terms), effort: shortrule.default_effort)
  if given.terms.size == 3 { panic("an effort that was given has grown") }
}
