import ../core/helpers { set_of, term_of }
import ../core/tighten { term_for }

test "with no comparisons, the seed is a set's first case" (members: u32) {
  var diagram = Diagram.new(5)
  left = set_of(edit diagram, members | (1 << 31))
  expect seed_of(diagram, Goal { wanted: left, unwanted: no_cases }, left)
    == term_for(diagram.example(left))
}

test "on a scale, the seed is the highest case that's left" {
  // These are the answers to `x >= 1`, `x < 2`, `x >= 3` and `x < 4`, for x from 0 to 4.
  answers = ["0101", "1101", "1001", "1011", "1010"].map(pattern => term_of(pattern))
  highest = each(0..5)
  var diagram = Diagram.new(4), possible = no_cases, left = no_cases
  for x, term in answers {
    only = diagram.of_term(term)
    possible = diagram.union(possible, only)
    if x <= highest { left = possible }
  }

  goal = Goal { wanted: left, unwanted: no_cases, bound: possible }
  expect seed_of(diagram, goal, left) == answers[highest]
}
