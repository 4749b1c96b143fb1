// Why the samples stand for every number. Of the constants on a number's side of zero, take the
// farthest one that it reaches. The number compares as that one does, or as the sample just past
// it.

part of number

spec fn is_just_past(number: Number, past: Number, places: Int) -> Bool {
  past.whole == number.whole and is_padded(number.fraction, past.fraction, places)
}

// The digits are followed by zeros up to this many places, and then by a one.
spec fn is_padded(digits: [u8], padded: [u8], places: Int) -> Bool {
  digits.size <= places
    and padded.size == places + 1
    and padded[places] == '1'
    and every at in 0..places {
      padded[at] == if at < digits.size { digits[at] } else { '0' }
    }
}

proof fn padding_passes_nothing(digits: [u8], padded: [u8], other: [u8], places: Int) {
  require is_padded(digits, padded, places), is_fraction(other), other.size <= places
  claim padded.less(other) == digits.less(other)
  decreases other.size

  if other.is_empty() { return }
  padding_passes_nothing(digits[min(1, digits.size)..], padded[1..], other[1..], places - 1)
}

proof fn nothing_is_passed(number: Number, past: Number, other: Number, places: Int) {
  require is_just_past(number, past, places), other.fraction.size <= places
  claim is_nearer_zero(past, other) == is_nearer_zero(number, other)
  claim is_nearer_zero(other, past) == not is_nearer_zero(number, other)

  padding_passes_nothing(number.fraction, past.fraction, other.fraction, places)
}

spec fn reaches(number: Number, constant: Number) -> Bool {
  number.is_negative == constant.is_negative and not is_nearer_zero(number, constant)
}

// The position of the farthest constant that a number reaches, or -1 if there's none.
spec fn farthest_reached(number: Number, constants: [Number]) -> Int {
  claim -1 <= result < constants.size

  last = constants.last() else return -1
  best = farthest_reached(number, constants[..constants.size - 1])
  is_better = reaches(number, last) and (best < 0 or is_nearer_zero(constants[best], last))
  if is_better { constants.size - 1 } else { best }
}

proof fn farthest_reaches_as_many(number: Number, constants: [Number]) {
  spec best = farthest_reached(number, constants)

  claim if best >= 0 { reaches(number, constants[best]) }
  claim every constant in constants {
    reaches(number, constant) == (best >= 0 and reaches(constants[best], constant))
  }

  if constants.is_empty() { return }
  farthest_reaches_as_many(number, constants[..constants.size - 1])
}

proof fn past_is_on_same_side(
  number: Number,
  reached: Number,
  past: Number,
  constant: Number,
  places: Int,
) {
  require is_just_past(reached, past, places), past.is_negative == reached.is_negative
  require reaches(number, reached), number != reached, constant.fraction.size <= places
  require reaches(number, constant) == reaches(reached, constant)
  claim is_same_side(number, past, constant)

  nothing_is_passed(reached, past, constant, places)
}

proof fn zero_is_on_same_side(
  number: Number,
  zero: Number,
  below_zero: Number,
  constant: Number,
  places: Int,
) {
  require zero.whole.is_empty(), zero.fraction.is_empty()
  require is_just_past(zero, below_zero, places), below_zero.is_negative
  require not reaches(number, constant), constant.fraction.size <= places
  claim is_same_side(number, if number.is_negative { below_zero } else { zero }, constant)

  nothing_is_passed(zero, below_zero, constant, places)
}

proof fn samples_fill_gaps(
  constants: [Number],
  past: [Number],
  zero: Number,
  below_zero: Number,
  places: Int,
) {
  spec samples = constants + past + [zero, below_zero]

  require zero.whole.is_empty(), zero.fraction.is_empty()
  require is_just_past(zero, below_zero, places), below_zero.is_negative
  require past.size == constants.size
  require every at, constant in constants {
    is_just_past(constant, past[at], places) and past[at].is_negative == constant.is_negative
  }

  claim every number: Number {
    any sample in samples {
      every constant in constants { is_same_side(number, sample, constant) }
    }
  } by {
    spec best = farthest_reached(number, constants)
    farthest_reaches_as_many(number, constants)
    if best < 0 {
      spec sample = samples[2 * constants.size + if number.is_negative { 1 } else { 0 }]
      prove every constant in constants { is_same_side(number, sample, constant) } by {
        zero_is_on_same_side(number, zero, below_zero, constant, places)
      }
    } else if number != constants[best] {
      spec sample = samples[constants.size + best]
      prove every constant in constants { is_same_side(number, sample, constant) } by {
        past_is_on_same_side(number, constants[best], past[best], constant, places)
      }
    }
  }
}
