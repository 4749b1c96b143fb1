// Looks for a short list of terms. Nothing here is trusted, since `tighten` has the last word.

import ../core/diagram { Diagram }
import ../core/terms { Term }
import ../core/tighten { Goal, is_possible }
import ./budget { OutOfSteps }
import ./charting { chart_of }
import ./cover { find_cover }
import ./grow { grow_terms }
import ./primes { all_primes }

// The terms may miss some cases. If `is_lower_bound` is true, no cover is shorter than they are.
pub data Proposal { terms: List<Term>, is_lower_bound: Bool }

// Each stage may take `effort` steps, and works on its own copy of the diagram, so that the nodes
// that it adds are freed when it ends.
pub fn propose(diagram: Diagram, goal: Goal, effort: Size) -> Proposal {
  proved require is_possible(diagram, goal)

  primes = all_primes(diagram, goal, effort) catch OutOfSteps(_) {
    return Proposal { terms: grow_terms(diagram, goal, effort), is_lower_bound: false }
  }

  cover = find_cover(chart_of(diagram, goal.wanted, primes, effort), effort)
  Proposal {
    terms: cover.columns.map(column => primes[column.id]),
    is_lower_bound: cover.is_cheapest,
  }
}

// Whether the search has shown that no cover is shorter than this one.
pub fn Proposal.shows_shortest(self, cover: [Term]) -> Bool {
  @is_lower_bound and length(cover) == length(@terms)
}

fn length(terms: [Term]) -> (Size, Int) { (terms.size, terms.sum(term => term.size)) }
