import ../core/helpers { members_matching, set_of }

test "splitting gives a cover with no term or literal to spare" (values: u32, cares: u32) {
  var diagram = Diagram.new(5)
  wanted = u64(values & cares)
  unwanted = u64(~values & cares)
  goal = Goal { wanted: set_of(edit diagram, wanted), unwanted: set_of(edit diagram, unwanted) }
  terms = split_terms(diagram, goal, 1_000_000)
  expect members_matching(terms, 5) & cares == wanted

  for at, term in terms {
    expect members_matching(terms[..at] + terms[at + 1..], 5) & wanted != wanted
    for dropped in 0..term.size {
      expect members_matching([term[..dropped] + term[dropped + 1..]], 5) & unwanted != 0
    }
  }
}
