import ../core/helpers { every_term, members_matching, set_of }
import ./budget { OutOfSteps }

fn primes_of(wanted: u32, unwanted: u32, effort: Size) -> List<Term> {
  var diagram = Diagram.new(5)
  goal = Goal { wanted: set_of(edit diagram, wanted), unwanted: set_of(edit diagram, unwanted) }
  all_primes(diagram, goal, effort)
}

test "the primes are the valid terms that can't be broadened and are of some use" (
  values: u32,
  cares: u32,
) {
  wanted = values & cares
  unwanted = ~values & cares
  valid = Set.of(every_term(5).filter(term => members_matching([term], 5) & u64(unwanted) == 0))
  expected = valid.keys().filter(term => {
    members_matching([term], 5) & u64(wanted) != 0
      and every at in 0..term.size { not valid.has(term[..at] + term[at + 1..]) }
  })

  expect primes_of(wanted, unwanted, 1_000_000).sorted() == expected.sorted()
}

test "merging stops when the budget runs out" {
  odd: u32 = 0x9669_6996
  expect primes_of(odd, ~odd, 1_000_000).size == 16
  expect primes_of(odd, ~odd, 100) fails OutOfSteps {}
}
