// Draws comparisons, and gives them a slow reading of README.md, which tries every value on a grid
// that's finer than the constants, and shares nothing with the package.

import random { Rng }
import shortrule { Cell, Formula, Row }
import ./shorthands { pick }

pub type Held = tenths(Int) | text(Text) | null

// A plain variable has no constant.
pub data Column { name: Text, subject: Text, operator: Text = "", constant: Held? = none }

pub const subjects: List<Text> = ["x", "y"]
pub const operators: List<Text> = ["==", "!=", "<", "<=", ">", ">="]
const texts: List<Text> = ["", "x", "X", "1"]

pub fn written(value: Held) -> Text {
  match value {
    :tenths(n) => "{if n < 0 { "-" } else { "" }}{n.abs() / 10}.{n.abs() % 10}"
    :text(text) => "\"{text}\""
    :null => "null"
  }
}

pub fn random_column(edit rng: Rng) -> Column {
  subject = pick(edit rng, ["x", "x", "y"])
  constant: Held = match rng.below(8) {
    0 => return Column { name: subject, subject }
    1 => :null
    2 | 3 => :text(pick(edit rng, texts))
    else => :tenths(5 * rng.below(5) - 10)
  }

  operator = operators[rng.below(if constant is :tenths(_) { 6 } else { 2 })]
  gap = pick(edit rng, [" ", " ", ""])
  Column { name: "{subject}{gap}{operator} {written(constant)}", subject, operator, constant }
}

pub fn random_columns(edit rng: Rng) -> List<Column> {
  var columns = List<Column>()
  for _ in 0..1 + rng.below(6) { columns.push_unique(random_column(edit rng)) }
  columns
}

table kind_of(value: Held) -> Int {
  :tenths(_) => 0
  :text(_)   => 1
  :null      => 2
}

pub fn compares(value: Held, operator: Str, constant: Held) -> Bool {
  if value is :tenths(a) and constant is :tenths(b) and a != b {
    return operator == "!=" or operator.starts_with(if a < b { "<" } else { ">" })
  }

  if value == constant { operator is "==" | "<=" | ">=" } else { operator == "!=" }
}

pub const grid: List<Held> = List.filled_by(25, n => Held.tenths(n - 12))
  + texts.map(text => Held.text(text))
  + [:text("other"), :null]

pub fn values_of(subject: Str, columns: [Column]) -> List<Held> {
  constants = columns.filter(column => column.subject == subject).filter_map(own => own.constant)
  if constants.all(constant => constant == :null) { return grid }
  grid.filter(value => constants.any(constant => kind_of(constant) == kind_of(value)))
}

// Both lists have an item for each of `subjects`.
pub fn case_for(columns: [Column], values: [Held], plain: [Bool]) -> List<Bool> {
  columns.map(column => {
    at = subjects.find(column.subject) else panic("that isn't a subject")
    constant = column.constant else return plain[at]
    compares(values[at], column.operator, constant)
  })
}

// Returns them in the order of a full table.
pub fn possible_cases(columns: [Column]) -> List<List<Bool>> {
  var cases = Set<List<Bool>>()
  ys = values_of("y", columns)
  for x in values_of("x", columns) {
    for y in ys {
      for bits in 0..4 {
        cases.add(case_for(columns, [x, y], [bits < 2, bits % 2 == 0]))
      }
    }
  }

  cases.keys().sorted()
}

pub fn random_formula(edit rng: Rng, names: [Text], depth: Size) -> Formula {
  decreases depth

  if depth == 0 { return :variable(pick(edit rng, names)) }
  left = random_formula(edit rng, names, depth - 1)
  right = random_formula(edit rng, names, rng.below(depth))
  match rng.below(4) {
    0 => :all_of([left, right])
    1 => :any_of([left, right])
    2 => :same(left, right)
    else => :negation(left)
  }
}

// Returns a formula that means the same, and has all of these names in this order.
pub fn with_names(formula: Formula, names: [Text]) -> Formula {
  :all_of([:any_of(names.map(name => Formula.variable(name)) + [:constant(true)]), formula])
}

pub fn row_for(case: [Bool], answer: Bool) -> Row {
  cells = case.map(value => if value { Cell.yes } else { Cell.no })
  Row { cells, outcome: if answer { :yes } else { :no } }
}
