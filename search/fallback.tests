import ../core/helpers { expect_tight_cover, set_of }

test "splitting gives a cover with no term or literal to spare" (values: u32, cares: u32) {
  var diagram = Diagram.new(5)
  wanted = u64(values & cares)
  unwanted = u64(~values & cares)
  goal = Goal { wanted: set_of(edit diagram, wanted), unwanted: set_of(edit diagram, unwanted) }
  expect_tight_cover(split_terms(diagram, goal, 1_000_000), wanted, unwanted)
}
