import random
import ../core/helpers { every_term, members_matching, set_of, term_of }
import ./budget { OutOfSteps }

fn primes_of(wanted: u32, unwanted: u32, effort: Size) -> List<Term> {
  var diagram = Diagram.new(5)
  goal = Goal { wanted: set_of(edit diagram, wanted), unwanted: set_of(edit diagram, unwanted) }
  all_primes(diagram, goal, effort)
}

test "the primes are the valid terms that can't be broadened and are of some use" (
  values: u32,
  cares: u32,
) {
  wanted = values & cares
  unwanted = ~values & cares
  valid = Set.of(every_term(5).filter(term => members_matching([term], 5) & u64(unwanted) == 0))
  expected = valid.keys().filter(term => {
    members_matching([term], 5) & u64(wanted) != 0
      and every at in 0..term.size { not valid.has(term[..at] + term[at + 1..]) }
  })

  expect primes_of(wanted, unwanted, 1_000_000).sorted() == expected.sorted()
}

test "merging stops when the budget runs out" {
  odd: u32 = 0x9669_6996
  expect primes_of(odd, ~odd, 1_000_000).size == 16
  expect primes_of(odd, ~odd, 100) fails OutOfSteps {}
}

test "primes that share a long tail can't outgrow the effort" {
  // One of each pair is needed, and all of the tail, so there are 1,024 primes of 2,010 literals.
  var diagram = Diagram.new(2020), unwanted = no_cases
  for variable in reverse 20..2020 {
    lacking = diagram.of_literal(Literal { variable, value: false })
    unwanted = diagram.union(lacking, unwanted)
  }

  for pair in reverse 0..10 {
    lacking = diagram.of_term(term_of("--".repeat(pair) + "00"))
    unwanted = diagram.union(lacking, unwanted)
  }

  goal = Goal { wanted: diagram.of_term(term_of("1".repeat(2020))), unwanted }
  expect all_primes(diagram, goal, 1_000_000) fails OutOfSteps {}
}

// The cases in which, for one of 8 pairs of variables that are far apart, both are true.
fn far_pairs(edit diagram: Diagram, first: Size) -> Cases {
  var set = no_cases
  for variable in first..first + 8 {
    both = diagram.of_term([variable, variable + 16].map(each => Literal {
      variable: each,
      value: true,
    }))

    set = diagram.union(set, both)
  }

  set
}

test "merging two sides whose overlap is huge stops with no effort" {
  var diagram = Diagram.new(33)
  first = diagram.of_literal(Literal { variable: 0, value: true })
  inside = far_pairs(edit diagram, 1)
  outside = far_pairs(edit diagram, 9)
  set = diagram.choose(first, inside, outside)

  var merger = Merger { diagram, budget: Budget.new(0) }
  expect merger.primes(set, set) fails OutOfSteps {}
  expect merger.diagram.nodes.size == diagram.nodes.size
}

test "merging does no more work on the diagram than the effort pays for" (seed: u32, effort: u16) {
  var rng = random.new(seed), diagram = Diagram.new(16), wanted = no_cases, allowed = no_cases
  for _ in 0..rng.below(30) {
    matched = diagram.of_term(List.filled_by(4, _ => {
      Literal { variable: rng.below(16), value: rng.below(2) == 0 }
    }))

    allowed = diagram.union(allowed, matched)
    if rng.below(4) > 0 { wanted = diagram.union(wanted, matched) }
  }

  var merger = Merger { diagram, budget: Budget.new(effort) }
  _ = merger.primes(wanted, allowed) catch OutOfSteps(_) {}

  // Work is counted as it ends, and a split for each variable may be under way.
  work = merger.diagram.work_done - diagram.work_done
  expect work <= effort / steps_per_lookup + diagram.variable_count
}
