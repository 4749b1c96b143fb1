import random { Rng }
import ./helpers { every_case, members_of, set_of, term_of }

test "sets combine as bit masks do, and equal sets share a node" (a: u32, b: u32) {
  var diagram = Diagram.new(5)
  first = set_of(edit diagram, a)
  second = set_of(edit diagram, b)
  expect members_of(diagram, first) == a

  both = diagram.intersection(first, second)
  either = diagram.union(first, second)
  only_first = diagram.difference(first, second)
  expect both == set_of(edit diagram, a & b)
  expect either == set_of(edit diagram, a | b)
  expect only_first == set_of(edit diagram, a & ~b)
}

test "sets are disjoint if their masks are, and finding out adds no nodes" (a: u32, b: u32) {
  var diagram = Diagram.new(5)
  others = each(b, b & ~a)
  first = set_of(edit diagram, a)
  second = set_of(edit diagram, others)
  node_count = diagram.nodes.size
  expect diagram.are_disjoint(first, second) == (a & others == 0)
  expect diagram.nodes.size == node_count
}

test "an example is one of its set's cases" (members: u32) {
  var diagram = Diagram.new(5)
  set = set_of(edit diagram, members)
  if members == 0 { return }
  number = every_case(5).find(diagram.example(set)) else panic("it isn't a case")
  expect (members >> number) & 1 == 1
}

test "a term's literals can come in any order, and can contradict each other" {
  var diagram = Diagram.new(3)
  expect diagram.of_term(term_of("1-0").reversed()) == set_of(edit diagram, 0b1010)
  expect diagram.of_term(term_of("1") + term_of("0")) == no_cases
  expect diagram.of_term([]) == all_cases
}

test "a hundred variables need only a few nodes" {
  var diagram = Diagram.new(100), set = no_cases
  for pair in reverse 0..50 {
    both = diagram.of_term(term_of("--".repeat(pair) + "11"))
    set = diagram.union(both, set)
  }

  expect diagram.nodes.size < 500
  expect diagram.example(set) == List.filled(98, false) + [true, true]
}

// A set with `width` nodes for each variable, which lead at random to those of the next one.
fn random_set(edit rng: Rng, edit diagram: Diagram, width: Size, ends: [Cases]) -> Cases {
  var below = List.filled_by(width, at => ends[at % ends.size])
  for variable in reverse 0..diagram.variable_count - 1 {
    var others = copy below
    rng.shuffle(edit others)
    below = List.filled_by(width, at => {
      diagram.join(Node { variable, if_false: below[at], if_true: others[at] })
    })
  }

  below[0]
}

// Collects every pair of nodes that some case leads to, starting from two sets.
fn add_pairs(diagram: Diagram, a: Cases, b: Cases, edit pairs: Set<(Cases, Cases)>) {
  variable = min(diagram.nodes[a].variable, diagram.nodes[b].variable)
  if variable == diagram.variable_count or pairs.has((a, b)) { return }
  pairs.add((a, b))
  for value in [false, true] {
    // allow(may-not-terminate): Each level is for a later variable.
    add_pairs(
      diagram,
      diagram.split(a, variable).side(value),
      diagram.split(b, variable).side(value),
      edit pairs,
    )
  }
}

test "combining two sets takes a few steps for each pair of nodes, however small the answer is" (
  seed: u32,
) {
  var rng = random.new(seed), diagram = Diagram.new(2 + rng.below(40))
  last = Literal { variable: diagram.variable_count - 1, value: true }
  if_last = diagram.of_literal(last)
  unless_last = diagram.difference(all_cases, if_last)
  (first_ends, second_ends) = each(
    ([if_last, no_cases], [unless_last, no_cases]),
    ([if_last, all_cases], [unless_last, all_cases]),
    ([if_last, no_cases], [if_last, all_cases]),
  )

  a = random_set(edit rng, edit diagram, 1 + rng.below(16), first_ends)
  b = random_set(edit rng, edit diagram, 1 + rng.below(16), second_ends)
  var pairs = Set<(Cases, Cases)>()
  add_pairs(diagram, a, b, edit pairs)

  start = diagram.work_done
  (inside, outside) = each((b, no_cases), (all_cases, b), (no_cases, b))
  _ = diagram.choose(a, inside, outside)
  expect diagram.work_done - start <= 8 * pairs.size
}
