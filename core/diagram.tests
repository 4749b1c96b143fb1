import ./helpers { every_case, members_of, set_of, term_of }

test "sets combine as bit masks do, and equal sets share a node" (a: u32, b: u32) {
  var diagram = Diagram.new(5)
  first = set_of(edit diagram, a)
  second = set_of(edit diagram, b)
  expect members_of(diagram, first) == a

  both = diagram.intersection(first, second)
  either = diagram.union(first, second)
  only_first = diagram.difference(first, second)
  expect both == set_of(edit diagram, a & b)
  expect either == set_of(edit diagram, a | b)
  expect only_first == set_of(edit diagram, a & ~b)
}

test "an example is one of its set's cases" (members: u32) {
  var diagram = Diagram.new(5)
  set = set_of(edit diagram, members)
  if members == 0 { return }
  number = every_case(5).find(diagram.example(set)) else panic("it isn't a case")
  expect (members >> number) & 1 == 1
}

test "a term's literals can come in any order, and can contradict each other" {
  var diagram = Diagram.new(3)
  expect diagram.of_term(term_of("1-0").reversed()) == set_of(edit diagram, 0b1010)
  expect diagram.of_term(term_of("1") + term_of("0")) == no_cases
  expect diagram.of_term([]) == all_cases
}

test "a hundred variables need only a few nodes" {
  var diagram = Diagram.new(100), set = no_cases
  for pair in reverse 0..50 {
    both = diagram.of_term(term_of("--".repeat(pair) + "11"))
    set = diagram.union(both, set)
  }

  expect diagram.nodes.size < 500
  expect diagram.example(set) == List.filled(98, false) + [true, true]
}
