// Why a term can be tested in two halves: assuming a literal is the same as adding it to the term.

part of tighten

// Some of a term's literals exclude `left` exactly when they and its first `count` together exclude
// the unwanted cases.
spec fn is_left_by(
  diagram: Diagram,
  unwanted: Cases,
  term: [Literal],
  count: Int,
  left: Cases,
) -> Bool {
  diagram.knows(left) and 0 <= count <= term.size and every rest: [Literal] {
    if are_from(term, count, rest) {
      is_valid(diagram, left, rest) == is_valid(diagram, unwanted, term[..count] + rest)
    }
  }
}

spec fn are_from(term: [Literal], count: Int, rest: [Literal]) -> Bool {
  can_match(term) and count + rest.size <= term.size and every literal in rest { term.has(literal) }
}

proof fn one_more_is_assumed(
  diagram: Diagram,
  unwanted: Cases,
  term: [Literal],
  at: Int,
  left: Cases,
  next: Cases,
) {
  require 0 <= at < term.size <= Size.max_items(), is_left_by(diagram, unwanted, term, at, left)
  require diagram.is_assuming(left, term[at], next)
  claim is_left_by(diagram, unwanted, term, at + 1, next)

  prove every rest: [Literal] {
    if are_from(term, at + 1, rest) {
      is_valid(diagram, next, rest) == is_valid(diagram, unwanted, term[..at + 1] + rest)
    }
  } by {
    assuming_is_adding(diagram, left, term[at], next, rest)
  }
}

proof fn assuming_is_adding(
  diagram: Diagram,
  set: Cases,
  first: Literal,
  assumed: Cases,
  rest: [Literal],
) {
  require diagram.is_assuming(set, first, assumed)
  require every literal in rest {
    literal.variable != first.variable or literal.value == first.value
  }

  claim is_valid(diagram, assumed, rest) == is_valid(diagram, set, [first] + rest)
}
