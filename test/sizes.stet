// Runs large inputs through a built program, from their text, and checks every row.
import random
import shortrule { Form, Rule }
import ./support/checks { check }
import ./support/inputs { pairs }

data Observation { case: List<Bool>, result: Bool }

fn rule_for(observations: [Observation], form: Form) -> Rule {
  var text = "{List.filled_by(observations[0].case.size, n => "v{n}").join(" ")} | result\n"
  for Observation { case, result } in observations {
    text.add("{case.map(value => "{Int(value)}").join(" ")} | {Int(result)}\n")
  }

  rule = shortrule.simplify_table(shortrule.parse_table(text + "else | -"), form)
  if not observations.all(seen => rule.holds(seen.case) == seen.result) {
    panic("the rule disagrees with its table")
  }

  rule
}

fn full_table(width: Size, result_of: fn([Bool]) -> Bool) -> List<Observation> {
  List.filled_by(1 << width, number => {
    case = List.filled_by(width, variable => (number >> variable) & 1 == 1)
    Observation { result: result_of(case), case }
  })
}

fn main() {
  var rng = random.new(1)

  // Half of its 16,384 rows are true, and merging them saves about three quarters.
  noise = rule_for(full_table(14, _ => rng.below(2) == 1), :and_of_ors)
  check("a random table", noise, noise.terms.size < 2300 and not noise.is_shortest)

  // It takes a term for each way to choose 8 of the 15.
  majority = rule_for(full_table(15, case => case.count(value => value) > 7), :or_of_ands)
  check("a majority", majority, majority.terms.size == 6435 and majority.is_shortest)

  // This is the benchmark 9sym, whose shortest rule is known to have 84 terms.
  symmetric = rule_for(full_table(9, case => 3 <= case.count(value => value) <= 6), :or_of_ands)
  check("three to six of nine", symmetric, symmetric.terms.size == 84)

  observations = List.filled_by(5000, _ => {
    case = List.filled_by(100, _ => rng.below(2) == 1)
    Observation { result: case[3] and not case[70] or case[5] and case[41] and case[99], case }
  })

  wide = rule_for(observations, :or_of_ands)
  check("a wide table", wide, wide.text() == "(v3 and not v70) or (v5 and v41 and v99)")

  long = shortrule.simplify_formula(shortrule.parse_formula(pairs(500)))
  check("a thousand variables", long, long.text() == pairs(500) and long.is_shortest)

  deep = shortrule.simplify_formula(
    shortrule.parse_formula("a and not (".repeat(500) + "b" + ")".repeat(500))
  )
  check("the deepest nesting", deep, deep.text() == "a and b")
}
