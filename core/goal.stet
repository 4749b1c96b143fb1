// What a list of terms has to achieve.

import ./diagram { Cases, Diagram, all_cases }
import ./terms { Literal, Term, covers, fits, matches }

// The cases that the terms have to match, and those that they mustn't. The rest don't matter.
// Both sets are within `bound`, which may leave out the cases that no values give.
pub data Goal { wanted: Cases, unwanted: Cases, bound: Cases = all_cases }

// Returns the cases within the bound that a term matches. One limit settles others on its scale, so
// an operation can rule out most of another set long before it gets to the term's own variables.
pub fn Goal.matched_by(self, edit diagram: Diagram, term: [Literal]) -> Cases {
  require @bound < diagram.nodes.size
  claim diagram.extends(old diagram) and diagram.knows(result)
  claim every case: [Bool] {
    diagram.has(result, case) == ((old diagram).has(@bound, case) and matches(term, case))
  }

  claim fits(term, diagram.variable_count)

  matched = diagram.of_term(term)
  diagram.intersection(matched, @bound)
}

// The claims about goals are written in terms of these definitions.

// No case is both wanted and unwanted, and the bound has all that are either.
pub spec fn is_consistent(diagram: Diagram, goal: Goal) -> Bool {
  diagram.knows(goal.wanted)
    and diagram.knows(goal.unwanted)
    and diagram.knows(goal.bound)
    and every case: [Bool] {
      is_wanted = diagram.has(goal.wanted, case)
      is_unwanted = diagram.has(goal.unwanted, case)
      not (is_wanted and is_unwanted)
        and if is_wanted or is_unwanted { diagram.has(goal.bound, case) }
    }
}

pub spec fn covers_wanted(diagram: Diagram, goal: Goal, terms: [Term]) -> Bool {
  every case: [Bool] {
    if diagram.has(goal.wanted, case) { covers(terms, case) }
  }
}

pub spec fn is_valid(diagram: Diagram, unwanted: Cases, term: [Literal]) -> Bool {
  every case: [Bool] {
    if matches(term, case) { not diagram.has(unwanted, case) }
  }
}

// The terms match every wanted case, and no unwanted one.
pub spec fn is_cover(diagram: Diagram, goal: Goal, terms: [Term]) -> Bool {
  covers_wanted(diagram, goal, terms)
    and every term in terms { is_valid(diagram, goal.unwanted, term) }
}
