// Decimal numbers of any length, which are compared exactly.

// Each number has just one form, so `==` says whether two of them are equal.
pub type Number {
  is_negative: Bool,
  whole: List<u8>,     // The digits before the point, with no zeros in front.
  fraction: List<u8>,  // The digits after it, with no zeros at the end.
}
  claim is_fraction(@fraction)
  claim not (@is_negative and @whole.is_empty() and @fraction.is_empty())

pub Number is Equal

// Returns the number that has these digits before and after its point.
pub fn from_digits(has_minus: Bool, before: [u8], after: [u8]) -> Number {
  require before.all(digit => digit.is_digit()), after.all(digit => digit.is_digit())

  whole = before[(before.find_where(digit => digit != '0') else before.size)..]
  fraction = after[..(after.find_last_where(digit => digit != '0') else -1) + 1]
  is_zero = whole.is_empty() and fraction.is_empty()
  Number { is_negative: has_minus and not is_zero, whole, fraction }
}

pub fn is_less(a: Number, b: Number) -> Bool {
  if a.is_negative != b.is_negative { return a.is_negative }
  if a.is_negative { is_nearer_zero(b, a) } else { is_nearer_zero(a, b) }
}

fn is_nearer_zero(a: Number, b: Number) -> Bool {
  if a.whole.size != b.whole.size { return a.whole.size < b.whole.size }
  if a.whole != b.whole { a.whole.less(b.whole) } else { a.fraction.less(b.fraction) }
}

// Returns numbers that compare with these constants in every way that a number can. They're the
// constants, and a number just past each one. Zero and a number just below it fill the last gaps.
pub fn sample_numbers(constants: [Number]) -> List<Number> {
  places = constants.map(constant => constant.fraction.size).max() else 0
  zero = Number { is_negative: false, whole: [], fraction: [] }
  below_zero = Number { ..just_past(zero, places), is_negative: true }
  constants + constants.map(constant => just_past(constant, places)) + [zero, below_zero]
}

// Moves a number away from zero, by too little to reach another that has at most this many places.
fn just_past(number: Number, places: Size) -> Number {
  var fraction = copy number.fraction
  fraction.grow_to(places, '0')
  fraction.push('1')
  Number { ..number, fraction }
}

// The claims above are written in terms of these definitions.

spec fn is_fraction(digits: [u8]) -> Bool {
  (every digit in digits { '0' <= digit <= '9' })
    and (digits.is_empty() or digits[digits.size - 1] != '0')
}
