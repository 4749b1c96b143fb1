// An index that finds a term within some literals, without looking at each of a large rule's terms.

import ../core/terms { Literal, Term }

pub type SortedTerms { terms: List<Term> }

// Each term's literals have to be in order.
pub fn SortedTerms.new(take terms: List<Term>) -> SortedTerms {
  terms.sort()
  SortedTerms { terms }
}

// Returns whether some term has only literals from this list, which may be in any order.
pub fn SortedTerms.has_one_within(self, take literals: List<Literal>) -> Bool {
  literals.sort()
  has_term_within(@terms, 0, literals)
}

// Returns whether some term has only these literals after its first `depth`, which all of the terms
// share. Everything is sorted, so the terms that go on with any other literal are skipped together.
fn has_term_within(terms: [Term], depth: Size, literals: [Literal]) -> Bool {
  var rest = terms, allowed = literals
  while rest.first() is some(term) {
    next = term.get(depth) else return true
    allowed = allowed[allowed.partition_point(each => each < next)..]
    literal = allowed.first() else return false
    end = rest.partition_point(each => each[depth] <= literal)
    start = rest[..end].partition_point(each => each[depth] < literal)

    // allow(may-not-terminate): Each level has fewer literals.
    if has_term_within(rest[start..end], depth + 1, allowed[1..]) { return true }
    rest = rest[end..]
  }

  false
}
