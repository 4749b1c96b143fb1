// Comparisons such as `age >= 18`, and the values that they're about.

import ./number { Number, is_less }

pub type Value = number(Number) | text(Text) | null

// A symbol comes before any shorter one that it starts with, since they're tried in this order.
pub table Operator | symbol: Str {
  equal            | "=="
  unequal          | "!="
  at_most          | "<="
  at_least         | ">="
  less             | "<"
  greater          | ">"
}

pub data Comparison { subject: Text, operator: Operator, constant: Value }

// Returns the comparison's answer when its subject has this value.
pub fn Comparison.holds(self, value: Value) -> Bool {
  match @operator {
    :equal => value == @constant
    :unequal => value != @constant
    :at_most => is_below(value, @constant) or value == @constant
    :at_least => is_below(@constant, value) or value == @constant
    :less => is_below(value, @constant)
    :greater => is_below(@constant, value)
  }
}

fn is_below(a: Value, b: Value) -> Bool {
  a is :number(first) and b is :number(second) and is_less(first, second)
}
