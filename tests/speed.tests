// Inputs that are small, and have small rules, but that a careless step makes very slow. Such a
// test fails by running out of time.

import random { Rng }
import shortrule { Formula }
import ../test/support/inputs { pairs }

fn variables(prefix: Str, count: Size) -> List<Formula> {
  List.filled_by(count, n => Formula.variable("{prefix}{n}"))
}

fn is_odd(bits: [Formula]) -> Formula {
  if bits.size == 1 { return bits[0] }
  :negation(:same(is_odd(bits[..bits.size / 2]), is_odd(bits[bits.size / 2..])))
}

fn checksums(edit rng: Rng, bits: [Formula]) -> Formula {
  :all_of(List.filled_by(4, _ => is_odd(bits.filter(_ => rng.below(2) == 0))))
}

test "two conditions with small diagrams are quickly found to exclude each other" {
  var rng = random.new(each(0..10))
  bits = variables("v", 80)
  last = Formula.variable("last")
  first = Formula.all_of([checksums(edit rng, bits), last])
  second = Formula.all_of([checksums(edit rng, bits), :negation(last)])
  rule = shortrule.simplify_formula(:all_of([:any_of(bits), first, second]))
  expect rule.text() == "false"
}

test "a long or of pairs is quick with no effort too" {
  rule = shortrule.simplify_formula(shortrule.parse_formula(pairs(500)), effort: 0)
  expect rule.text() == pairs(500)
}
