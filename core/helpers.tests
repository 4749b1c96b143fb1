// Plain, slow ways to look at every case, for other tests to compare with.

import ./diagram { Cases, Diagram, all_cases, no_cases }
import ./terms { Literal, Term }

// Case number n gives variable v the value of bit v of n.
pub fn every_case(variable_count: Size) -> List<List<Bool>> {
  List.filled_by(1 << variable_count, n => List.filled_by(variable_count, v => (n >> v) & 1 == 1))
}

pub fn term_matches(term: [Literal], case: [Bool]) -> Bool {
  term.all(literal => case[literal.variable] == literal.value)
}

// Reads a term such as "1-0", which has a character for each variable.
pub fn term_of(pattern: Str) -> Term {
  var term = Term()
  for variable, cell in pattern.bytes {
    if cell != '-' { term.push(Literal { variable, value: cell == '1' }) }
  }

  term
}

// Returns the set of the cases whose numbers are bits of `members`.
pub fn set_of(edit diagram: Diagram, members: u64) -> Cases {
  var set = no_cases
  for number, case in every_case(diagram.variable_count) {
    if (members >> number) & 1 == 0 { continue }
    only = diagram.of_term(List.filled_by(case.size, v => Literal { variable: v, value: case[v] }))
    set = diagram.union(set, only)
  }

  set
}

// The opposite of `set_of`.
pub fn members_of(diagram: Diagram, set: Cases) -> u64 {
  var members: u64 = 0
  for number, case in every_case(diagram.variable_count) {
    var at = set
    while at != no_cases and at != all_cases {
      node = diagram.nodes[at]
      at = if case[node.variable] { node.if_true } else { node.if_false }
    }

    if at == all_cases { members |= u64(1) << number }
  }

  members
}

// Returns the mask of the cases that any of the terms matches.
pub fn members_matching(terms: [Term], variable_count: Size) -> u64 {
  var members: u64 = 0
  for number, case in every_case(variable_count) {
    if terms.any(term => term_matches(term, case)) { members |= u64(1) << number }
  }

  members
}

// Returns all of the 3^n terms, each with its literals in order.
pub fn every_term(variable_count: Size) -> List<Term> {
  var terms: List<Term> = [[]]
  for variable in 0..variable_count {
    for term in copy terms {
      for value in [false, true] { terms.push(term + [Literal { variable, value }]) }
    }
  }

  terms
}
