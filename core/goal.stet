// What a list of terms has to achieve.

import ./diagram { Cases, Diagram, all_cases }
import ./terms { Literal, Term, covers, fits, matches }

// The cases that the terms have to match, and those that they mustn't. The rest don't matter.
//
// `bound` is a set that has both, and is only there for speed. If the diagram has a subject with
// many limits, such as `x < 5`, sorted by number, it's the cases that some values give. Otherwise
// it's all cases, since a smaller set would only add work. It helps with such a scale in two ways:
// - One limit decides others, so a term that's kept within the bound rules out most of another set
//   long before an operation gets to the term's own variables.
// - Its shape shows which way is up, so that a new term can start from the top of a range.
pub data Goal { wanted: Cases, unwanted: Cases, bound: Cases = all_cases }

// Returns the cases within the bound that a term matches.
pub fn Goal.matched_by(self, edit diagram: Diagram, term: [Literal]) -> Cases {
  require @bound < diagram.nodes.size
  claim diagram.extends(old diagram) and diagram.knows(result)
  claim every case: [Bool] {
    diagram.has(result, case) == ((old diagram).has(@bound, case) and matches(term, case))
  }

  claim fits(term, diagram.variable_count)

  matched = diagram.of_term(term)
  diagram.intersection(matched, @bound)
}

// The claims about goals are written in terms of these definitions.

// No case is both wanted and unwanted, and the bound has all that are either.
pub spec fn is_consistent(diagram: Diagram, goal: Goal) -> Bool {
  diagram.knows(goal.wanted)
    and diagram.knows(goal.unwanted)
    and diagram.knows(goal.bound)
    and every case: [Bool] {
      is_wanted = diagram.has(goal.wanted, case)
      is_unwanted = diagram.has(goal.unwanted, case)
      not (is_wanted and is_unwanted)
        and if is_wanted or is_unwanted { diagram.has(goal.bound, case) }
    }
}

pub spec fn covers_wanted(diagram: Diagram, goal: Goal, terms: [Term]) -> Bool {
  every case: [Bool] {
    if diagram.has(goal.wanted, case) { covers(terms, case) }
  }
}

pub spec fn is_valid(diagram: Diagram, unwanted: Cases, term: [Literal]) -> Bool {
  every case: [Bool] {
    if matches(term, case) { not diagram.has(unwanted, case) }
  }
}

// The terms match every wanted case, and no unwanted one.
pub spec fn is_cover(diagram: Diagram, goal: Goal, terms: [Term]) -> Bool {
  covers_wanted(diagram, goal, terms)
    and every term in terms { is_valid(diagram, goal.unwanted, term) }
}
