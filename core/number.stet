// Decimal numbers of any length, which are compared exactly.

part proofs/number

// Each number has just one form, so `==` says whether two of them are equal.
pub type Number {
  is_negative: Bool,
  whole: List<u8>,     // The digits before the point, with no zeros in front.
  fraction: List<u8>,  // The digits after it, with no zeros at the end.
}
  claim is_fraction(@fraction)
  claim not (@is_negative and @whole.is_empty() and @fraction.is_empty())

pub Number is Equal

// Returns the number that has these digits before and after its point.
pub fn from_digits(has_minus: Bool, before: [u8], after: [u8]) -> Number {
  require before.all(digit => digit.is_digit()), after.all(digit => digit.is_digit())

  whole = before[(before.find_where(digit => digit != '0') else before.size)..]
  fraction = after[..(after.find_last_where(digit => digit != '0') else -1) + 1]
  is_zero = whole.is_empty() and fraction.is_empty()
  Number { is_negative: has_minus and not is_zero, whole, fraction }
}

pub fn is_less(a: Number, b: Number) -> Bool {
  if a.is_negative != b.is_negative { return a.is_negative }
  if a.is_negative { is_nearer_zero(b, a) } else { is_nearer_zero(a, b) }
}

fn is_nearer_zero(a: Number, b: Number) -> Bool {
  if a.whole.size != b.whole.size { return a.whole.size < b.whole.size }
  if a.whole != b.whole { a.whole.less(b.whole) } else { a.fraction.less(b.fraction) }
}

// Returns numbers that compare with these constants in every way that a number can. They're the
// constants, and a number just past each one. Zero and a number just below it fill the last gaps.
pub fn sample_numbers(constants: [Number]) -> List<Number> {
  claim every number: Number {
    any sample in result {
      every constant in constants { is_same_side(number, sample, constant) }
    }
  }

  places = constants.map(constant => constant.fraction.size).max() else 0
  zero = Number { is_negative: false, whole: [], fraction: [] }
  below_zero = Number { ..just_past(zero, places), is_negative: true }
  past = constants.map(constant => just_past(constant, places))
  proof samples_fill_gaps(constants, past, zero, below_zero, places)
  constants + past + [zero, below_zero]
}

// Moves a number away from zero, by too little to reach another that has at most this many places.
fn just_past(number: Number, places: Size) -> Number {
  require number.fraction.size <= places
  claim is_just_past(number, result, places) and result.is_negative == number.is_negative

  var fraction = copy number.fraction
  fraction.grow_to(places, '0')
  fraction.push('1')
  Number { ..number, fraction }
}

// The claims above are written in terms of these definitions.

pub spec fn is_same_side(a: Number, b: Number, constant: Number) -> Bool {
  is_less(a, constant) == is_less(b, constant)
    and is_less(constant, a) == is_less(constant, b)
    and (a == constant) == (b == constant)
}

spec fn is_fraction(digits: [u8]) -> Bool {
  (every digit in digits { '0' <= digit <= '9' })
    and (digits.is_empty() or digits[digits.size - 1] != '0')
}
