import random
import ./helpers { expect_tight_cover, set_of, term_of }

type Variable = Int where 0 <= it < 5

fn tightened(variable_count: Size, wanted: u64, unwanted: u64, proposal: [Term]) -> List<Term> {
  var diagram = Diagram.new(variable_count)
  goal = Goal { wanted: set_of(edit diagram, wanted), unwanted: set_of(edit diagram, unwanted) }
  tighten(edit diagram, goal, proposal)
}

test "a proposal is broadened, and loses its invalid and spare terms" {
  // The first variable chooses between the other two, so "-11" is valid but not needed.
  proposal = ["-11", "1--", "110", "0-1"].map(pattern => term_of(pattern))
  expect tightened(3, 0b1101_1000, 0b0010_0111, proposal) == [term_of("0-1"), term_of("11-")]
}

test "a goal that never or always holds needs no literals" {
  expect tightened(2, 0, 0b1111, [term_of("1")]).is_empty()
  expect tightened(2, 0b0110, 0, []) == [term_of("--")]
}

test "any proposal ends up right, with nothing to spare" (
  values: u32,
  cares: u32,
  junk: List<List<(Variable, Bool)>>,
) {
  wanted = u64(values & cares)
  unwanted = u64(~values & cares)
  proposal = junk.map(pairs => pairs.map(((variable, value)) => Literal { variable, value }))
  expect_tight_cover(tightened(5, wanted, unwanted, proposal), wanted, unwanted)
}

// Terms over separate variables make a diagram with at most one node for each variable.
test "each literal of the answer takes a few passes over the diagram, whatever was proposed" (
  seed: u32,
) {
  var rng = random.new(seed), terms = List<Term>(), variable_count: Size = 0
  longest = each(3, 80)
  for _ in 0..1 + rng.below(240 / longest) {
    size = 1 + rng.below(longest)
    terms.push(List.filled_by(size, at => {
      Literal { variable: variable_count + at, value: rng.below(2) == 0 }
    }))

    variable_count += size
  }

  var diagram = Diagram.new(variable_count), wanted = no_cases
  for term in reverse terms {
    matched = diagram.of_term(term)
    wanted = diagram.union(matched, wanted)
  }

  goal = Goal { wanted, unwanted: diagram.difference(all_cases, wanted) }
  proposal = terms.first_items(each(0, terms.size / 2, terms.size))
  start = diagram.work_done
  expect tighten(edit diagram, goal, proposal).sorted() == terms.sorted()
  expect diagram.work_done - start <= 16 * terms.sum(term => term.size) * variable_count
}

test "a long term that needs all of its literals takes a few steps for each" {
  var diagram = Diagram.new(1000)
  term = term_of("10".repeat(500))
  wanted = diagram.of_term(term)
  unwanted = diagram.difference(all_cases, wanted)
  start = diagram.work_done
  expect broaden(edit diagram, unwanted, term) == term
  expect diagram.work_done - start <= 8 * term.size
}
