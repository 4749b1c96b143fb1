// Plain, slow ways to look at every case, for other tests to compare with.

import ./diagram { Cases, Diagram, all_cases, no_cases }
import ./formula { Formula }
import ./terms { Literal, Term }
import ./truth_table { Outcome, Row }

// Case number n gives variable v the value of bit v of n.
pub fn every_case(variable_count: Size) -> List<List<Bool>> {
  List.filled_by(1 << variable_count, n => List.filled_by(variable_count, v => (n >> v) & 1 == 1))
}

pub fn term_matches(term: [Literal], case: [Bool]) -> Bool {
  term.all(literal => case[literal.variable] == literal.value)
}

// Reads a term such as "1-0", which has a character for each variable.
pub fn term_of(pattern: Str) -> Term {
  var term = Term()
  for variable, cell in pattern.bytes {
    if cell != '-' { term.push(Literal { variable, value: cell == '1' }) }
  }

  term
}

// Returns the set of the cases whose numbers are bits of `members`.
pub fn set_of(edit diagram: Diagram, members: u64) -> Cases {
  var set = no_cases
  for number, case in every_case(diagram.variable_count) {
    if (members >> number) & 1 == 0 { continue }
    only = diagram.of_term(List.filled_by(case.size, v => Literal { variable: v, value: case[v] }))
    set = diagram.union(set, only)
  }

  set
}

// The opposite of `set_of`.
pub fn members_of(diagram: Diagram, set: Cases) -> u64 {
  var members: u64 = 0
  for number, case in every_case(diagram.variable_count) {
    var at = set
    while at != no_cases and at != all_cases {
      node = diagram.nodes[at]
      at = if case[node.variable] { node.if_true } else { node.if_false }
    }

    if at == all_cases { members |= u64(1) << number }
  }

  members
}

// Returns the mask of the cases that any of the terms matches.
pub fn members_matching(terms: [Term], variable_count: Size) -> u64 {
  var members: u64 = 0
  for number, case in every_case(variable_count) {
    if terms.any(term => term_matches(term, case)) { members |= u64(1) << number }
  }

  members
}

// Returns all of the 3^n terms, each with its literals in order.
pub fn every_term(variable_count: Size) -> List<Term> {
  var terms: List<Term> = [[]]
  for variable in 0..variable_count {
    for term in copy terms {
      for value in [false, true] { terms.push(term + [Literal { variable, value }]) }
    }
  }

  terms
}

// The terms match every wanted case of five variables and no unwanted one, and none of them or of
// their literals can be dropped.
pub fn expect_tight_cover(terms: [Term], wanted: u64, unwanted: u64) {
  expect members_matching(terms, 5) & (wanted | unwanted) == wanted
  for at, term in terms {
    expect members_matching(terms[..at] + terms[at + 1..], 5) & wanted != wanted
    for dropped in 0..term.size {
      expect members_matching([term[..dropped] + term[dropped + 1..]], 5) & unwanted != 0
    }
  }
}

// Returns a formula's answer in a case, which has a value for each of `names`.
pub fn evaluate(formula: Formula, names: [Text], case: [Bool]) -> Bool {
  match formula {
    :constant(value) => value
    :variable(name) => case[names.find(name) else panic("that isn't one of the names")]
    :negation(inner) => not evaluate(inner, names, case)
    :all_of(parts) => parts.all(part => evaluate(part, names, case))
    :any_of(parts) => parts.any(part => evaluate(part, names, case))
    :same(left, right) => evaluate(left, names, case) == evaluate(right, names, case)
  }
}

// Returns the outcomes of the rows that list a case.
pub fn outcomes_for(rows: [Row], case: [Bool]) -> List<Outcome> {
  listing = rows.filter(row => {
    every at, cell in row.cells { cell == :either or (cell == :yes) == case[at] }
  })

  listing.map(row => row.outcome)
}
