import ../syntax/names { comparison_in }
import ../syntax/value_text { parse_number }

// Returns a comparison's answers for 1, 2, 3, the text "2" and null.
fn answers(name: Str) -> Text {
  comparison = comparison_in(name) else panic("that isn't a comparison")
  values = ["1", "2", "3"].map(text => Value.number(parse_number(text))) + [:text("2"), :null]
  values.map(value => "{Int(comparison.holds(value))}").join("")
}

test answers {
  "n < 2"     => "10000"
  "n <= 2"    => "11000"
  "n > 2"     => "00100"
  "n >= 2"    => "01100"
  "n == 2.0"  => "01000"
  "n != 2"    => "10111"
  `n == "2"`  => "00010"
  `n != "2"`  => "11101"
  "n == null" => "00001"
  "n != null" => "11110"
}
