// Long lists of ranges over a few subjects. A test of one fails by running out of time.

import shortrule { parse_formula, simplify_formula }

test "a list of map areas comes back as it was written" {
  areas = List.filled_by(200, n => {
    (a, b) = (7919 * n % 10007, 31 * n * n % 10007)
    "(x >= {a} and x < {a + 50} and y >= {b} and y < {b + 50})"
  })

  rule = simplify_formula(parse_formula(areas.join(" or ")), effort: 0)
  expect rule.terms.map(term => term.size) == List.filled(200, 4)
}
