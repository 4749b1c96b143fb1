// Long lists of ranges over a few subjects. A test of one fails by running out of time.

import random { Rng }
import shortrule { Form, parse_formula, simplify_formula }
import ../test/support/inputs { areas }

test "a list of map areas comes back as it was written" {
  rule = simplify_formula(parse_formula(areas(200)), effort: 0)
  expect rule.terms.map(term => term.size) == List.filled(200, 4)
}

// Returns the two limits of a range, spelled in any way. If `is_inside` is false, they're the two
// ways to be outside it.
fn limits(edit rng: Rng, subject: Str, low: Int, high: Int, is_inside: Bool) -> List<Text> {
  (above, below) = ([">", ">="][rng.below(2)], ["<", "<="][rng.below(2)])
  (first, second) = if is_inside { (above, below) } else { (below, above) }
  ["{subject} {first} {low}", "{subject} {second} {high}"]
}

// No two areas share a value of `x`, so each takes one term, and they overlap in the other
// subjects.
fn drawn_areas(edit rng: Rng, count: Size, others: [Str], form: Form) -> Text {
  is_inside = form == :or_of_ands
  var texts = List.filled_by(count, n => {
    var parts = limits(edit rng, "x", 100 * n - 1000, 100 * n - 950, is_inside)
    for subject in others {
      low = rng.below(1_000_000)
      parts.extend(limits(edit rng, subject, low, low + 1 + rng.below(50_000), is_inside))
    }

    rng.shuffle(edit parts)
    "({parts.join(if is_inside { " and " } else { " or " })})"
  })

  rng.shuffle(edit texts)
  texts.join(if is_inside { " or " } else { " and " })
}

test "drawn areas are quick, in any order and spelling, and inside another formula" {
  var rng = random.new(each(0..2))
  (form, others) = each((Form.or_of_ands, ["y", "z"][..1]), (Form.and_of_ors, ["y", "z"][..]))
  text = drawn_areas(edit rng, 150, others, form)
  formula = parse_formula(each(copy text, "({text}) == true"))
  rule = simplify_formula(formula, form: form, effort: 0)
  expect rule.terms.map(term => term.size) == List.filled(150, 2 + 2 * others.size)
}

// Cutting the outside into strips, beside, above and below each area, would take 3n + 1 terms.
test "the other form of a list of areas is quick, and no longer than strips would be" {
  var rng = random.new(0)
  formula = parse_formula(drawn_areas(edit rng, 100, ["y"], :or_of_ands))
  expect simplify_formula(formula, form: :and_of_ors, effort: 0).terms.size <= 301
}
