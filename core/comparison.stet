// Comparisons such as `age >= 18`, and the values that they're about.

import ./number { Number, is_less, sample_numbers }

pub type Value = number(Number) | text(Text) | null

// A symbol comes before any shorter one that it starts with, since they're tried in this order.
pub table Operator | symbol: Str {
  equal            | "=="
  unequal          | "!="
  at_most          | "<="
  at_least         | ">="
  less             | "<"
  greater          | ">"
}

pub data Comparison { subject: Text, operator: Operator, constant: Value }

// Returns the comparison's answer when its subject has this value.
pub fn Comparison.holds(self, value: Value) -> Bool {
  match @operator {
    :equal => value == @constant
    :unequal => value != @constant
    :at_most => is_below(value, @constant) or value == @constant
    :at_least => is_below(@constant, value) or value == @constant
    :less => is_below(value, @constant)
    :greater => is_below(@constant, value)
  }
}

fn is_below(a: Value, b: Value) -> Bool {
  a is :number(first) and b is :number(second) and is_less(first, second)
}

pub table is_same_kind(a: Value, b: Value) -> Bool {
  :number(_) | :number(_) => true
  :text(_)   | :text(_)   => true
  :null      | :null      => true
  _          | _          => false
}

// Returns values that a subject can hold if it's compared with these constants. They compare with
// the constants in every way that such a value can.
pub fn sample_values(constants: [Value]) -> Set<Value> {
  var samples = Set.of(constants)
  numbers = constants.filter_map(each => if each is :number(number) { number } else { none })
  if not numbers.is_empty() {
    samples.extend(sample_numbers(numbers).map(number => Value.number(number)))
  }

  if numbers.is_empty() or constants.any(each => each is :text(_)) {
    samples.add(:text(unmentioned_text(constants)))
  }

  samples
}

fn unmentioned_text(constants: [Value]) -> Text {
  var longest: Size = 0
  for constant in constants {
    if constant is :text(text) { longest = max(longest, text.size) }
  }

  "x".repeat(longest + 1)
}
