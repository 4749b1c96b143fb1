// Terms, and the cases that they match. A case is a list with a value for each variable.

// Says that the variable at this position has this value.
pub data Literal { variable: Size, value: Bool }

Literal is Ordered

// Matches the cases in which all of its literals hold.
pub type Term = List<Literal>

// Returns the number of terms, and then of literals. The shorter of two lists has the lesser
// length.
pub fn length(terms: [Term]) -> (Size, Int) { (terms.size, terms.sum(term => term.size)) }

// Counting the variables past a case's end as false spares the claims from mentioning its size.
pub spec fn value_in(case: [Bool], variable: Int) -> Bool {
  0 <= variable < case.size and case[variable]
}

pub spec fn matches(term: [Literal], case: [Bool]) -> Bool {
  every literal in term { value_in(case, literal.variable) == literal.value }
}

pub spec fn covers(terms: [Term], case: [Bool]) -> Bool {
  any term in terms { matches(term, case) }
}

pub spec fn is_shortest_first(terms: [Term]) -> Bool {
  every later in 0..terms.size {
    every earlier in 0..later { terms[earlier].size <= terms[later].size }
  }
}

// Every literal is about one of this many variables.
pub spec fn fits(term: [Literal], variable_count: Int) -> Bool {
  every literal in term { literal.variable < variable_count }
}

pub spec fn literal_count(terms: [Term]) -> Int { terms.sum(term => term.size) }

pub spec fn with_value(case: [Bool], variable: Size, value: Bool) -> [Bool] {
  claim result.size == max(case.size, variable + 1)
  claim every each: Size {
    value_in(result, each) == if each == variable { value } else { value_in(case, each) }
  }

  range_list(0, max(case.size, variable + 1))
    .map(each => if each == variable { value } else { value_in(case, each) })
}

// Putting `broad` in the place of `term` loses no case, and adds no length.
pub spec fn can_replace(broad: [Literal], term: [Literal]) -> Bool {
  broad.size <= term.size and every literal in broad { term.has(literal) }
}

// Fewer terms, or as many terms and fewer literals.
pub spec fn is_shorter(a: [Term], b: [Term]) -> Bool {
  a.size < b.size or a.size == b.size and literal_count(a) < literal_count(b)
}

// No more terms, and no more literals.
pub spec fn has_no_more_than(a: [Term], b: [Term]) -> Bool {
  a.size <= b.size and literal_count(a) <= literal_count(b)
}
