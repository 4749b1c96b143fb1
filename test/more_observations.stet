// Checks that more observations don't make a rule longer when no effort is given.
import random
import shortrule { Form, Literal, Table, simplify_table }
import ./observations { observe }

// Hides three or four drawn terms, and compares the rule from a few rows with that from many more.
fn check_more_rows_do_no_harm(seed: u32, form: Form) {
  var rng = random.new(seed)
  hidden = List.filled_by(3 + rng.below(2), _ => {
    List.filled_by(2 + rng.below(2), _ => {
      Literal { variable: rng.below(100), value: rng.below(2) == 0 }
    })
  })

  many = observe(4000 + rng.below(4000), case => {
    hidden.any(term => term.all(literal => case[literal.variable] == literal.value))
      == (form == :or_of_ands)
  })

  before = simplify_table(Table { ..many, rows: many.rows[..1000] }, form).terms.size
  after = simplify_table(many, form).terms.size
  Console.print("seed {seed}: {before} terms from 1000 rows, and {after} from {many.rows.size}")
  if after > before { panic("more rows gave a longer rule") }
}

fn main() {
  for seed in u32(0)..4 { check_more_rows_do_no_harm(seed, Form.all[seed % 2]) }
}
