// If-else chains and switches have short rules, among a vast number of broadest terms that are
// spare. A test of one fails by running out of time.

import shortrule { Rule, parse_formula, simplify_formula }

fn length_of(rule: Rule) -> (Int, Int) { (rule.terms.size, rule.terms.sum(term => term.size)) }

test "an if-else chain of 21 branches gets a term for each, and one for its end" {
  var chain = "z"
  for n in reverse 0..21 { chain = "not a{n} and s{n} or not s{n} and ({chain})" }
  expect length_of(simplify_formula(parse_formula(chain), effort: 0)) == (22, 274)
}

test "a switch of 20 parts is quick as an and-of-ors, with no effort" {
  switch = List.filled_by(20, n => "f{n} and kind == {n}").join(" or ")
  expect length_of(simplify_formula(parse_formula(switch), form: :and_of_ors, effort: 0))
    == (21, 78)
}
