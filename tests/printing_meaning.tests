// Compares the text of drawn rules with the slow model, and with a slow reading of where README.md
// keeps a `not`.

import random
import shortrule { Form, Formula, Literal, Rule, Table }
import ../core/helpers { evaluate }
import ./comparison_model {
  Column, Held, compares, operators, possible_cases, random_column, random_columns, random_formula,
  row_for, values_of, with_names, written,
}
import ./shorthands { pick }

// Adds the opposite of each comparison, since a printed rule may have those.
fn with_opposites(columns: [Column]) -> List<Column> {
  opposites: List<Text> = ["!=", "==", ">=", ">", "<=", "<"]
  columns + columns.filter_map(column => {
    operator = opposites[try operators.find(column.operator)]
    Column {
      ..column,
      name: "{column.subject} {operator} {written(try column.constant)}",
      operator,
    }
  })
}

fn names_in(formula: Formula) -> List<Text> {
  match formula {
    :constant(_) => []
    :variable(name) => [name]
    :negation(inner) => names_in(inner)
    :all_of(parts) | :any_of(parts) => parts.flat_map(part => names_in(part))
    :same(left, right) => names_in(left) + names_in(right)
  }
}

test "a printed rule gives the rule's answer for all values, and shows no irrelevant name" (
  seed: u32,
  form: Form,
) {
  var rng = random.new(seed)
  columns = random_columns(edit rng)
  names = columns.map(column => column.name)
  readable = with_opposites(columns)
  readable_names = readable.map(column => column.name)
  cases = possible_cases(readable)
  for _ in 0..10 {
    formula = with_names(random_formula(edit rng, names, 4), names)
    dont_care = pick(edit rng, [random_formula(edit rng, names, 2), :constant(false)])
    rule = shortrule.simplify_formula(formula, dont_care, form)
    printed = shortrule.parse_formula(rule.text())
    expect not names_in(printed).any(name => rule.irrelevant().has(name))
    for case in cases {
      expect evaluate(printed, readable_names, case) == rule.holds(case[..names.size])
    }
  }
}

fn non_numbers_of(subject: Str, columns: [Column]) -> List<Held> {
  values_of(subject, columns).filter(value => value is not :tenths(_))
}

// Returns whether a literal has an opposite to print, which differs from it for a null or a text.
fn is_in_doubt(literal: Literal, rule: Rule, columns: [Column]) -> Bool {
  column = columns[literal.variable]
  not literal.value
    and column.operator is "<" | "<=" | ">" | ">="
    and column.name.starts_with("{column.subject} ")
    and not rule.irrelevant().has(with_opposites([column])[1].name)
    and not non_numbers_of(column.subject, columns).is_empty()
}

// Returns whether a subject's value makes a literal help its term to decide the rule, or none if
// the literal isn't about that subject.
fn helps(literal: Literal, form: Form, columns: [Column], subject: Str, value: Held) -> Bool? {
  column = columns[literal.variable]
  if column.subject != subject { return none }
  is_true = compares(value, column.operator, try column.constant) == literal.value
  is_true == (form == :or_of_ands)
}

// Each null or text is settled by another comparison in the term, or by one other term.
fn is_settled(term: [Literal], subject: Str, rule: Rule, columns: [Column]) -> Bool {
  non_numbers_of(subject, columns).all(value => {
    is_settled_within = term.any(each => {
      not is_in_doubt(each, rule, columns)
        and helps(each, rule.form, columns, subject, value) == false
    })

    is_settled_within or rule.terms.any(other => other.all(each => {
      not is_in_doubt(each, rule, columns)
        and (helps(each, rule.form, columns, subject, value) else term.has(each))
    }))
  })
}

// Returns the text that README.md gives for a term's literal.
fn spelling_of(literal: Literal, term: [Literal], rule: Rule, columns: [Column]) -> Text {
  column = columns[literal.variable]
  if column.constant is none {
    return if literal.value { column.name } else { "not {column.name}" }
  }

  if not column.name.starts_with("{column.subject} ") {
    return if literal.value { "`{column.name}`" } else { "not `{column.name}`" }
  }

  if literal.value { return column.name }
  opposite = with_opposites([column])[1].name
  keeps_not = rule.irrelevant().has(opposite)
    or is_in_doubt(literal, rule, columns) and not is_settled(term, column.subject, rule, columns)
  if keeps_not { "not ({column.name})" } else { opposite }
}

fn expect_spellings(rule: Rule, columns: [Column]) {
  (outer, inner) = if rule.form == :or_of_ands { (" or ", " and ") } else { (" and ", " or ") }
  parts = rule.text().split_text(outer).map(part => copy part)
  for at, term in rule.terms {
    part = parts[at]
    bare = if term.size > 1 and parts.size > 1 { part[1..part.size - 1] } else { part[..] }
    printed = bare.split_text(inner).list()
    for place, literal in term {
      expect printed[place] == spelling_of(literal, term, rule, columns)
    }
  }
}

test "each literal prints in its place, and keeps a `not` only for a reason" (
  seed: u32,
  form: Form,
) {
  var rng = random.new(seed)
  columns = random_columns(edit rng)
  names = columns.map(column => column.name)
  formula = with_names(random_formula(edit rng, names, 4), names)
  expect_spellings(shortrule.simplify_formula(formula, form: form), columns)
}

test "a long rule keeps a `not` only for a reason, where terms can settle each other's nulls" (
  seed: u32,
  form: Form,
) {
  var rng = random.new(seed)
  var columns: List<Column> = [
    Column { name: "x < 0.5", subject: "x", operator: "<", constant: :tenths(5) },
    Column { name: "x == null", subject: "x", operator: "==", constant: :null },
    Column { name: "x", subject: "x" },
    Column { name: "y", subject: "y" },
  ]

  for _ in 0..4 { columns.push_unique(random_column(edit rng)) }
  rng.shuffle(edit columns)
  rows = possible_cases(columns).map(case => row_for(case, rng.below(2) == 0))
  source = Table { variables: columns.map(column => column.name), rows }
  expect_spellings(shortrule.simplify_table(source, form, effort: 0), columns)
}
