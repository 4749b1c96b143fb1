// Compares rules over drawn comparisons with a slow reading of README.md, which tries every value
// on a grid that's finer than the constants, and shares nothing with the package.

import random { Rng }
import shortrule { Cell, Form, Formula, Literal, Outcome, Row, Rule, Table, Value, ValueError }
import ../core/helpers { evaluate, outcomes_for }
import ./shorthands { pick }

type Held = tenths(Int) | text(Text) | null

// A plain variable has no constant.
data Column { name: Text, subject: Text, operator: Text = "", constant: Held? = none }

const subjects: List<Text> = ["x", "y"]
const operators: List<Text> = ["==", "!=", "<", "<=", ">", ">="]
const texts: List<Text> = ["", "x", "X", "1"]

fn written(value: Held) -> Text {
  match value {
    :tenths(n) => "{if n < 0 { "-" } else { "" }}{n.abs() / 10}.{n.abs() % 10}"
    :text(text) => "\"{text}\""
    :null => "null"
  }
}

fn random_column(edit rng: Rng) -> Column {
  subject = pick(edit rng, ["x", "x", "y"])
  constant: Held = match rng.below(8) {
    0 => return Column { name: subject, subject }
    1 => :null
    2 | 3 => :text(pick(edit rng, texts))
    else => :tenths(5 * rng.below(5) - 10)
  }

  operator = operators[rng.below(if constant is :tenths(_) { 6 } else { 2 })]
  gap = pick(edit rng, [" ", " ", ""])
  Column { name: "{subject}{gap}{operator} {written(constant)}", subject, operator, constant }
}

fn random_columns(edit rng: Rng) -> List<Column> {
  var columns = List<Column>()
  for _ in 0..1 + rng.below(6) { columns.push_unique(random_column(edit rng)) }
  columns
}

table kind_of(value: Held) -> Int {
  :tenths(_) => 0
  :text(_)   => 1
  :null      => 2
}

fn compares(value: Held, operator: Str, constant: Held) -> Bool {
  if value is :tenths(a) and constant is :tenths(b) and a != b {
    return operator == "!=" or operator.starts_with(if a < b { "<" } else { ">" })
  }

  if value == constant { operator is "==" | "<=" | ">=" } else { operator == "!=" }
}

const grid: List<Held> = List.filled_by(25, n => Held.tenths(n - 12))
  + texts.map(text => Held.text(text))
  + [:text("other"), :null]

fn values_of(subject: Str, columns: [Column]) -> List<Held> {
  constants = columns.filter(column => column.subject == subject).filter_map(own => own.constant)
  if constants.all(constant => constant == :null) { return grid }
  grid.filter(value => constants.any(constant => kind_of(constant) == kind_of(value)))
}

// Both lists have an item for each of `subjects`.
fn case_for(columns: [Column], values: [Held], plain: [Bool]) -> List<Bool> {
  columns.map(column => {
    at = subjects.find(column.subject) else panic("that isn't a subject")
    constant = column.constant else return plain[at]
    compares(values[at], column.operator, constant)
  })
}

// Returns them in the order of a full table.
fn possible_cases(columns: [Column]) -> List<List<Bool>> {
  var cases = Set<List<Bool>>()
  ys = values_of("y", columns)
  for x in values_of("x", columns) {
    for y in ys {
      for bits in 0..4 {
        cases.add(case_for(columns, [x, y], [bits < 2, bits % 2 == 0]))
      }
    }
  }

  cases.keys().sorted()
}

// A case that matters, and the answer that it has to get.
type Required = (List<Bool>, Bool)

fn agrees(form: Form, terms: [List<Literal>], required: [Required]) -> Bool {
  deciding = form == :or_of_ands
  required.all(((case, answer)) => {
    is_decided =
      terms.any(term => term.all(each => (case[each.variable] == each.value) == deciding))
    is_decided == (answer == deciding)
  })
}

fn expect_right_and_tight(rule: Rule, required: [Required]) {
  expect agrees(rule.form, rule.terms, required)
  for at, term in rule.terms {
    others = rule.terms[..at] + rule.terms[at + 1..]
    expect not agrees(rule.form, others, required)
    for dropped in 0..term.size {
      expect not agrees(rule.form, others + [term[..dropped] + term[dropped + 1..]], required)
    }
  }
}

fn random_formula(edit rng: Rng, names: [Text], depth: Size) -> Formula {
  decreases depth

  if depth == 0 { return :variable(pick(edit rng, names)) }
  left = random_formula(edit rng, names, depth - 1)
  right = random_formula(edit rng, names, rng.below(depth))
  match rng.below(4) {
    0 => :all_of([left, right])
    1 => :any_of([left, right])
    2 => :same(left, right)
    else => :negation(left)
  }
}

// Returns a formula that means the same, and has all of these names in this order.
fn with_names(formula: Formula, names: [Text]) -> Formula {
  :all_of([:any_of(names.map(name => Formula.variable(name)) + [:constant(true)]), formula])
}

test "a formula's rule is right for all values, and keeps nothing for an impossible case" (
  seed: u32,
  form: Form,
) {
  var rng = random.new(seed)
  columns = random_columns(edit rng)
  names = columns.map(column => column.name)
  formula = with_names(random_formula(edit rng, names, 4), names)
  dont_care = pick(edit rng, [random_formula(edit rng, names, 2), :constant(false)])
  required = possible_cases(columns)
    .filter(case => not evaluate(dont_care, names, case))
    .map(case => (copy case, evaluate(formula, names, case)))
  for effort in [0, rng.below(10_000), shortrule.default_effort] {
    expect_right_and_tight(shortrule.simplify_formula(formula, dont_care, form, effort), required)
  }
}

fn row_for(case: [Bool], answer: Bool) -> Row {
  cells = case.map(value => if value { Cell.yes } else { Cell.no })
  Row { cells, outcome: if answer { :yes } else { :no } }
}

test "a table has to list every possible case, and no other" (seed: u32, form: Form) {
  var rng = random.new(seed)
  columns = random_columns(edit rng)
  variables = columns.map(column => column.name)
  required = possible_cases(columns).map(case => (copy case, rng.below(2) == 0))
  rows = required.map(((case, answer)) => row_for(case, answer))
  expect_right_and_tight(shortrule.simplify_table(Table { variables, rows }, form), required)
  for at, (case, _) in required {
    expect refused_case(Table { variables, rows: rows[..at] + rows[at + 1..] }) == case
  }
}

fn refused_case(source: Table) -> List<Bool>? {
  _ = shortrule.simplify_table(source) catch problem {
    return match problem {
      :contradiction(found) => found.case.values
      :missing_case(case) => case.values
      else => panic("the table is well formed")
    }
  }

  none
}

test "a table is refused for its first bad case that's possible, or else obeyed" (
  seed: u32,
  form: Form,
  otherwise: Outcome?,
) {
  var rng = random.new(seed)
  columns = random_columns(edit rng)
  rows = List.filled_by(rng.below(7), _ => Row {
    cells: columns.map(_ => pick(edit rng, [Cell.no, Cell.yes, Cell.either, Cell.either])),
    outcome: pick(edit rng, Outcome.all),
  })

  source = Table { variables: columns.map(column => column.name), rows, otherwise }
  var both = List<List<Bool>>(), unlisted = List<List<Bool>>(), required = List<Required>()
  for case in possible_cases(columns) {
    var given = outcomes_for(rows, case)
    if given.is_empty() and otherwise is some(outcome) { given.push(outcome) }
    if given.is_empty() { unlisted.push(case) }
    if given.has(:yes) and given.has(:no) { both.push(case) }
    if given.has(:yes) or given.has(:no) { required.push((case, given.has(:yes))) }
  }

  if (both + unlisted).first() is some(bad) {
    expect refused_case(source) == bad
    return
  }

  for effort in [0, shortrule.default_effort] {
    expect_right_and_tight(shortrule.simplify_table(source, form, effort), required)
  }
}

fn value_of(held: Held) -> Value {
  match held {
    :tenths(_) => :number(shortrule.parse_number(written(held)))
    :text(text) => :text(text)
    :null => :null
  }
}

// Returns the problems in the order of the columns.
fn problems_with(
  rule: Rule,
  columns: [Column],
  given: Map<Text, Held>,
  answers: Map<Text, Bool>,
) -> List<ValueError> {
  used = columns.filter(column => not rule.irrelevant().has(column.name))
  var problems = List<ValueError>()
  for column in columns {
    name = column.subject
    if column.constant is none {
      if used.has(column) and not answers.has(name) { problems.push(:missing_answer(name)) }
    } else if given.get(name) is some(held) {
      if not values_of(name, columns).has(held) { problems.push(:wrong_kind(name)) }
    } else if used.any(other => other.subject == name and other.constant is not none) {
      problems.push(:missing_value(name))
    }
  }

  problems
}

test "real values get the formula's answer, or else the first problem with them" (
  seed: u32,
  form: Form,
) {
  var rng = random.new(seed)
  columns = random_columns(edit rng)
  names = columns.map(column => column.name)
  formula = with_names(random_formula(edit rng, names, 4), names)
  rule = shortrule.simplify_formula(formula, form: form)
  for _ in 0..30 {
    var held = subjects.map(subject => {
      pick(
        edit rng,
        if rng.below(4) == 0 { grid[grid.size - 7..] } else { values_of(subject, columns) },
      )
    })

    plain = subjects.map(_ => rng.below(2) == 0)
    var given = Map<Text, Held>(), values = Map<Text, Value>(), answers = Map<Text, Bool>()
    for at, subject in subjects {
      if rng.below(5) > 0 { answers[subject] = plain[at] }
      if rng.below(5) == 0 { continue }
      given[subject] = held[at]
      values[subject] = value_of(held[at])
    }

    if problems_with(rule, columns, given, answers).first() is some(first) {
      _ = rule.holds_for(values, answers) catch problem {
        expect problem == first
        continue
      }

      panic("the values weren't refused")
    }

    // A subject that was left out still has a value that it can hold.
    for at, subject in subjects {
      allowed = values_of(subject, columns)
      if not allowed.has(held[at]) { held[at] = allowed[0] }
    }

    expect rule.holds_for(values, answers)
      == evaluate(formula, names, case_for(columns, held, plain))
  }
}

// Adds the opposite of each comparison, since a printed rule may have those.
fn with_opposites(columns: [Column]) -> List<Column> {
  opposites: List<Text> = ["!=", "==", ">=", ">", "<=", "<"]
  columns + columns.filter_map(column => {
    operator = opposites[try operators.find(column.operator)]
    Column {
      ..column,
      name: "{column.subject} {operator} {written(try column.constant)}",
      operator,
    }
  })
}

fn names_in(formula: Formula) -> List<Text> {
  match formula {
    :constant(_) => []
    :variable(name) => [name]
    :negation(inner) => names_in(inner)
    :all_of(parts) | :any_of(parts) => parts.flat_map(part => names_in(part))
    :same(left, right) => names_in(left) + names_in(right)
  }
}

test "a printed rule gives the rule's answer for all values, and shows no irrelevant name" (
  seed: u32,
  form: Form,
) {
  var rng = random.new(seed)
  columns = random_columns(edit rng)
  names = columns.map(column => column.name)
  readable = with_opposites(columns)
  readable_names = readable.map(column => column.name)
  cases = possible_cases(readable)
  for _ in 0..10 {
    formula = with_names(random_formula(edit rng, names, 4), names)
    dont_care = pick(edit rng, [random_formula(edit rng, names, 2), :constant(false)])
    rule = shortrule.simplify_formula(formula, dont_care, form)
    printed = shortrule.parse_formula(rule.text())
    expect not names_in(printed).any(name => rule.irrelevant().has(name))
    for case in cases {
      expect evaluate(printed, readable_names, case) == rule.holds(case[..names.size])
    }
  }
}

fn non_numbers_of(subject: Str, columns: [Column]) -> List<Held> {
  values_of(subject, columns).filter(value => value is not :tenths(_))
}

// Returns whether a literal has an opposite to print, which differs from it for a null or a text.
fn is_in_doubt(literal: Literal, rule: Rule, columns: [Column]) -> Bool {
  column = columns[literal.variable]
  not literal.value
    and column.operator is "<" | "<=" | ">" | ">="
    and column.name.starts_with("{column.subject} ")
    and not rule.irrelevant().has(with_opposites([column])[1].name)
    and not non_numbers_of(column.subject, columns).is_empty()
}

// Returns whether a subject's value makes a literal help its term to decide the rule, or none if
// the literal isn't about that subject.
fn helps(literal: Literal, form: Form, columns: [Column], subject: Str, value: Held) -> Bool? {
  column = columns[literal.variable]
  if column.subject != subject { return none }
  is_true = compares(value, column.operator, try column.constant) == literal.value
  is_true == (form == :or_of_ands)
}

// Each null or text is settled by another comparison in the term, or by one other term.
fn is_settled(term: [Literal], subject: Str, rule: Rule, columns: [Column]) -> Bool {
  non_numbers_of(subject, columns).all(value => {
    is_settled_within = term.any(each => {
      not is_in_doubt(each, rule, columns)
        and helps(each, rule.form, columns, subject, value) == false
    })

    is_settled_within or rule.terms.any(other => other.all(each => {
      not is_in_doubt(each, rule, columns)
        and (helps(each, rule.form, columns, subject, value) else term.has(each))
    }))
  })
}

// Returns the text that README.md gives for a term's literal.
fn spelling_of(literal: Literal, term: [Literal], rule: Rule, columns: [Column]) -> Text {
  column = columns[literal.variable]
  if column.constant is none {
    return if literal.value { column.name } else { "not {column.name}" }
  }

  if not column.name.starts_with("{column.subject} ") {
    return if literal.value { "`{column.name}`" } else { "not `{column.name}`" }
  }

  if literal.value { return column.name }
  opposite = with_opposites([column])[1].name
  keeps_not = rule.irrelevant().has(opposite)
    or is_in_doubt(literal, rule, columns) and not is_settled(term, column.subject, rule, columns)
  if keeps_not { "not ({column.name})" } else { opposite }
}

fn expect_spellings(rule: Rule, columns: [Column]) {
  (outer, inner) = if rule.form == :or_of_ands { (" or ", " and ") } else { (" and ", " or ") }
  parts = rule.text().split_text(outer).map(part => copy part)
  for at, term in rule.terms {
    part = parts[at]
    bare = if term.size > 1 and parts.size > 1 { part[1..part.size - 1] } else { part[..] }
    printed = bare.split_text(inner).list()
    for place, literal in term {
      expect printed[place] == spelling_of(literal, term, rule, columns)
    }
  }
}

test "each literal prints in its place, and keeps a `not` only for a reason" (
  seed: u32,
  form: Form,
) {
  var rng = random.new(seed)
  columns = random_columns(edit rng)
  names = columns.map(column => column.name)
  formula = with_names(random_formula(edit rng, names, 4), names)
  expect_spellings(shortrule.simplify_formula(formula, form: form), columns)
}

test "so does each literal of a long rule, whose terms can settle each other's nulls" (
  seed: u32,
  form: Form,
) {
  var rng = random.new(seed)
  var columns: List<Column> = [
    Column { name: "x < 0.5", subject: "x", operator: "<", constant: :tenths(5) },
    Column { name: "x == null", subject: "x", operator: "==", constant: :null },
    Column { name: "x", subject: "x" },
    Column { name: "y", subject: "y" },
  ]

  for _ in 0..4 { columns.push_unique(random_column(edit rng)) }
  rng.shuffle(edit columns)
  rows = possible_cases(columns).map(case => row_for(case, rng.below(2) == 0))
  source = Table { variables: columns.map(column => column.name), rows }
  expect_spellings(shortrule.simplify_table(source, form, effort: 0), columns)
}
