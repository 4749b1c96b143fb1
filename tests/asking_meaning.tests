// Compares what a rule answers for drawn real values with the slow model.

import random
import shortrule { Form, Rule, Value, ValueError }
import ../core/helpers { evaluate }
import ./comparison_model {
  Column, Held, case_for, grid, random_columns, random_formula, subjects, values_of, with_names,
  written,
}
import ./shorthands { pick }

fn value_of(held: Held) -> Value {
  match held {
    :tenths(_) => :number(shortrule.parse_number(written(held)))
    :text(text) => :text(text)
    :null => :null
  }
}

// Returns the problems in the order of the columns.
fn problems_with(
  rule: Rule,
  columns: [Column],
  given: Map<Text, Held>,
  answers: Map<Text, Bool>,
) -> List<ValueError> {
  used = columns.filter(column => not rule.irrelevant().has(column.name))
  var problems = List<ValueError>()
  for column in columns {
    name = column.subject
    if column.constant is none {
      if used.has(column) and not answers.has(name) { problems.push(:missing_answer(name)) }
    } else if given.get(name) is some(held) {
      if not values_of(name, columns).has(held) { problems.push(:wrong_kind(name)) }
    } else if used.any(other => other.subject == name and other.constant is not none) {
      problems.push(:missing_value(name))
    }
  }

  problems
}

test "real values get the formula's answer, or else the first problem with them" (
  seed: u32,
  form: Form,
) {
  var rng = random.new(seed)
  columns = random_columns(edit rng)
  names = columns.map(column => column.name)
  formula = with_names(random_formula(edit rng, names, 4), names)
  rule = shortrule.simplify_formula(formula, form: form)
  for _ in 0..30 {
    var held = subjects.map(subject => {
      pick(
        edit rng,
        if rng.below(4) == 0 { grid[grid.size - 7..] } else { values_of(subject, columns) },
      )
    })

    plain = subjects.map(_ => rng.below(2) == 0)
    var given = Map<Text, Held>(), values = Map<Text, Value>(), answers = Map<Text, Bool>()
    for at, subject in subjects {
      if rng.below(5) > 0 { answers[subject] = plain[at] }
      if rng.below(5) == 0 { continue }
      given[subject] = held[at]
      values[subject] = value_of(held[at])
    }

    if problems_with(rule, columns, given, answers).first() is some(first) {
      _ = rule.holds_for(values, answers) catch problem {
        expect problem == first
        continue
      }

      panic("the values weren't refused")
    }

    // A subject that was left out still has a value that it can hold.
    for at, subject in subjects {
      allowed = values_of(subject, columns)
      if not allowed.has(held[at]) { held[at] = allowed[0] }
    }

    expect rule.holds_for(values, answers)
      == evaluate(formula, names, case_for(columns, held, plain))
  }
}
