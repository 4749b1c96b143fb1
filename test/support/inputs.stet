// Writes the large formulas that both the tests and the scripts use.

pub fn any_of(count: Size, term: fn(Size) -> Text) -> Text {
  List.filled_by(count, term).join(" or ")
}

// Returns "(a0 and b0) or (a1 and b1)" and so on, which is how that rule prints.
pub fn pairs(count: Size, first: Str = "a", second: Str = "b") -> Text {
  any_of(count, n => "({first}{n} and {second}{n})")
}

// An if-else chain, in which branch n gives `an` or its negation if `sn` is true.
pub fn chain(branches: Size, is_negated: fn(Size) -> Bool) -> Text {
  var text = "z"
  for n in reverse 0..branches {
    text = "{if is_negated(n) { "not " } else { "" }}a{n} and s{n} or not s{n} and ({text})"
  }

  text
}

pub fn switch(parts: Size) -> Text { any_of(parts, n => "f{n} and kind == {n}") }

// Squares that are scattered over a map.
pub fn areas(count: Size) -> Text {
  any_of(count, n => {
    (a, b) = (7919 * n % 10007, 31 * n * n % 10007)
    "x >= {a} and x < {a + 50} and y >= {b} and y < {b + 50}"
  })
}
