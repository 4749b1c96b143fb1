import random
import ../core/helpers { every_case, members_matching, set_of, term_matches, term_of }
import ../core/tighten { tighten }

test "a literal's share is the fraction of all cases that it keeps" (members: u32) {
  var diagram = Diagram.new(5), budget = Budget.new(1_000_000)
  set = set_of(edit diagram, members)
  shares = shares_of(diagram, set, edit budget)
  literal = Literal { variable: each(0..5), value: each(false, true) }
  kept = members_matching([[literal]], 5) & u64(members)
  expect shares.with_literal(literal).ldexp(shares.exponent) == F64(kept.count_ones()) / 32.0
}

test "grown terms cover the wanted cases, and no unwanted ones" (values: u32, cares: u32) {
  var diagram = Diagram.new(5)
  wanted = set_of(edit diagram, values & cares)
  unwanted = set_of(edit diagram, ~values & cares)
  terms = grow_terms(diagram, Goal { wanted, unwanted }, 1_000_000)
  expect members_matching(terms, 5) & u64(cares) == u64(values & cares)
}

test "the rule behind a few hundred observations of thirty variables is found" {
  hidden = ["---1-------------0", "-----1-----1-------1"].map(pattern => term_of(pattern))
  var rng = random.new(each(0..10)), diagram = Diagram.new(30)
  var wanted = no_cases, unwanted = no_cases
  for _ in 0..300 {
    case = List.filled_by(30, _ => rng.below(2) == 1)
    only = diagram.of_term(term_for(case))
    edit side = if hidden.any(term => term_matches(term, case)) { wanted } else { unwanted }
    side = diagram.union(side, only)
  }

  // An early term may turn out to be spare, and it's for `tighten` to drop it.
  goal = Goal { wanted, unwanted }
  grown = grow_terms(diagram, goal, 10_000_000)
  expect tighten(edit diagram, goal, grown) == hidden
}

test "a case whose share is too small for a float still gets a term" {
  var diagram = Diagram.new(1200)
  wanted = diagram.of_term(term_of("0".repeat(1200)))
  unwanted = diagram.of_term(term_of("0".repeat(7) + "1" + "0".repeat(1192)))
  expect grow_terms(diagram, Goal { wanted, unwanted }, 1_000_000_000) == [term_of("-------0")]
}

test "the rule behind observations of 1,100 variables is found" {
  hidden = term_of("---1-------------0")
  var rng = random.new(0), diagram = Diagram.new(1100), wanted = no_cases, unwanted = no_cases
  for _ in 0..80 {
    case = List.filled_by(1100, _ => rng.below(2) == 1)
    only = diagram.of_term(term_for(case))
    edit side = if term_matches(hidden, case) { wanted } else { unwanted }
    side = diagram.union(side, only)
  }

  expect grow_terms(diagram, Goal { wanted, unwanted }, 100_000_000) == [hidden]
}

fn grown_from(observations: [(u8, Bool)], padding: Size) -> List<Term> {
  var diagram = Diagram.new(8 + padding), wanted = no_cases, unwanted = no_cases
  for bits, result in Map.of_pairs(observations) {
    case = List.filled_by(8 + padding, variable => variable < 8 and (bits >> variable) & 1 == 1)
    only = diagram.of_term(term_for(case))
    edit side = if result { wanted } else { unwanted }
    side = diagram.union(side, only)
  }

  grow_terms(diagram, Goal { wanted, unwanted }, Size.largest())
}

test "columns that never vary make no difference to the terms, however many there are" (seed: u32) {
  var rng = random.new(seed)
  observations = List.filled_by(12, _ => (u8(rng.below(256)), rng.below(2) == 0))
  expect grown_from(observations, rng.below(2500)) == grown_from(observations, 0)
}
