// Comparisons such as `age >= 18`, and the values that they're about.

import ./number { Number, is_less, is_same_side, sample_numbers }

pub type Value = number(Number) | text(Text) | null

// A symbol comes before any shorter one that it starts with, since they're tried in this order.
pub table Operator | symbol: Str {
  equal            | "=="
  unequal          | "!="
  at_most          | "<="
  at_least         | ">="
  less             | "<"
  greater          | ">"
}

// For a number, an operator's opposite gives the other answer. For a null or a text, only `==` and
// `!=` do, since the rest are all false.
pub table opposite(operator: Operator) -> Operator {
  :equal    => :unequal
  :unequal  => :equal
  :at_most  => :greater
  :at_least => :less
  :less     => :at_least
  :greater  => :at_most
}

pub data Comparison { subject: Text, operator: Operator, constant: Value }

// Returns the comparison's answer when its subject has this value.
pub fn Comparison.holds(self, value: Value) -> Bool {
  match @operator {
    :equal => value == @constant
    :unequal => value != @constant
    :at_most => is_below(value, @constant) or value == @constant
    :at_least => is_below(@constant, value) or value == @constant
    :less => is_below(value, @constant)
    :greater => is_below(@constant, value)
  }
}

fn is_below(a: Value, b: Value) -> Bool {
  a is :number(first) and b is :number(second) and is_less(first, second)
}

pub table is_same_kind(a: Value, b: Value) -> Bool {
  :number(_) | :number(_) => true
  :text(_)   | :text(_)   => true
  :null      | :null      => true
  _          | _          => false
}

// Returns values that a subject can hold if it's compared with these constants. They compare with
// the constants in every way that such a value can.
pub fn sample_values(constants: [Value]) -> Set<Value> {
  claim every sample in result { is_allowed_by(constants, sample) }
  claim every value: Value {
    if is_allowed_by(constants, value) {
      any sample in result { are_alike(value, sample, constants) }
    }
  }

  var samples = Set.of(constants)
  samples.extend(other_numbers(constants))
  samples.extend(other_texts(constants))
  samples
}

fn other_numbers(constants: [Value]) -> List<Value> {
  claim every sample in result { is_allowed_by(constants, sample) }
  claim every value: Value {
    if value is :number(_) and constants.any(each => each is :number(_)) {
      any sample in result { are_alike(value, sample, constants) }
    }
  }

  numbers = constants.filter_map(each => if each is :number(number) { number } else { none })
  if numbers.is_empty() { return [] }
  samples = sample_numbers(numbers)
  prove every number: Number, sample: Number {
    if every constant in numbers { is_same_side(number, sample, constant) } {
      are_alike(:number(number), :number(sample), constants)
    }
  }

  samples.map(number => Value.number(number))
}

// This text also stands for all that a subject can hold when it's only compared with null.
fn other_texts(constants: [Value]) -> List<Value> {
  claim every sample in result { is_allowed_by(constants, sample) }
  claim every value: Value {
    if is_allowed_by(constants, value)
        and not constants.has(value)
        and not (value is :number(_) and constants.any(each => each is :number(_))) {
      any sample in result { are_alike(value, sample, constants) }
    }
  }

  holds_texts = constants.any(each => each is :text(_)) or constants.all(each => each == :null)
  if holds_texts { [:text(unmentioned_text(constants))] } else { [] }
}

fn unmentioned_text(constants: [Value]) -> Text {
  claim not constants.has(:text(result))

  var longest: Size = 0
  for at, constant in constants {
    invariant every done in constants[..at] {
      if done is :text(text) { text.size <= longest }
    }

    if constant is :text(text) { longest = max(longest, text.size) }
  }

  "x".repeat(longest + 1)
}

// The claims above are written in terms of these definitions.

pub spec fn is_allowed_by(constants: [Value], value: Value) -> Bool {
  (any constant in constants { is_same_kind(constant, value) })
    or every constant in constants { constant == :null }
}

// No comparison with one of these constants can tell the two values apart.
pub spec fn are_alike(a: Value, b: Value, constants: [Value]) -> Bool {
  every constant in constants {
    (a == constant) == (b == constant)
      and is_below(a, constant) == is_below(b, constant)
      and is_below(constant, a) == is_below(constant, b)
  }
}
