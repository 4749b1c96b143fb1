import ../syntax/value_text { parse_number }

type Hundredths = Int where -1200 <= it <= 1200
type Zeros = Int where 0 <= it <= 2

fn number_of(hundredths: Hundredths, spare_zeros: Zeros) -> Number {
  sign = if hundredths < 0 { "-" } else { "" }
  zeros = "0".repeat(spare_zeros)
  size = hundredths.abs()
  parse_number("{sign}{zeros}{size / 100}.{(size % 100).zero_pad(2)}{zeros}")
}

test "numbers compare as their hundredths do, whatever zeros they're written with" (
  a: Hundredths,
  b: Hundredths,
  spare_zeros: Zeros,
) {
  expect is_less(number_of(a, spare_zeros), number_of(b, 0)) == (a < b)
  expect (number_of(a, spare_zeros) == number_of(b, 0)) == (a == b)
  expect number_of(a, spare_zeros) == number_of(a, 0)
}

test "numbers of any length are compared exactly" {
  zeros = "0".repeat(400)
  texts: List<Text> = [
    "-1{zeros}1",
    "-1{zeros}0",
    "-10",
    "-9.5",
    "-0.{zeros}1",
    "0",
    "0.{zeros}1",
    "0.1",
    "0.1{zeros}1",
    "0.2",
    "9",
    "10",
    "1{zeros}0",
    "1{zeros}1",
  ]

  rising = texts.map(text => parse_number(text))
  for i, a in rising {
    for j, b in rising { expect is_less(a, b) == (i < j) and (a == b) == (i == j) }
  }
}

test "a point or a minus doesn't make another number of the same one" {
  expect parse_number("3.0") == parse_number("3")
  expect parse_number(each("-0", "-0.00", "00")) == parse_number("0")
}

test "a number is an optional minus, digits, and optionally a point and more digits" {
  expect parse_number(each("", "-", "- 1", "+1", "1.", ".5", "1e3", "1.2.3", "1,000", "٣")) fails _
}
