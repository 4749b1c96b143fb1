// Looks for a short list of terms. They aren't trusted to be right, since `tighten` has the last
// word. All that's proved here is that a search which finishes has overlooked nothing shorter.

part proofs/propose

import ../core/diagram { Diagram }
import ../core/goal { Goal, covers_wanted, is_consistent, is_valid }
import ../core/terms {
  Literal, Term, can_replace, covers, is_shorter, length, literal_count, matches,
}
import ./budget { OutOfSteps }
import ./chart { Chart, Column, Picks, are_distinct, cost_in, total_cost }
import ./charting { chart_of, has_columns_for, is_row_for }
import ./cover { find_cover }
import ./grow { grow_terms }
import ./primes { all_primes, has_every_prime, touches }

// The terms may miss some cases. If `is_lower_bound` is true, no cover is shorter than they are.
pub data Proposal { terms: List<Term>, is_lower_bound: Bool }

// Each stage may take `effort` steps, and works on its own copy of the diagram, so that the nodes
// that it adds are freed when it ends.
pub fn propose(diagram: Diagram, goal: Goal, effort: Size) -> Proposal {
  proved require is_consistent(diagram, goal)
  claim if result.is_lower_bound { no_cover_is_shorter(diagram, goal, result.terms) }

  primes = all_primes(diagram, goal, effort) catch OutOfSteps(_) {
    return Proposal { terms: grow_terms(diagram, goal, effort), is_lower_bound: false }
  }

  chart = chart_of(diagram, goal.wanted, primes, effort)
  spec whole = chart
  cover = find_cover(chart, effort)
  terms = cover.columns.map(column => primes[column.id])
  prove if cover.is_cheapest { no_cover_is_shorter(diagram, goal, terms) } by {
    cost_counts_terms_first(cover.columns, terms, literal_count(primes) + 1)
    cheapest_is_shortest(diagram, goal, primes, whole, terms)
  }

  Proposal { terms, is_lower_bound: cover.is_cheapest }
}

// Whether the search has shown that no cover is shorter than this one.
pub fn Proposal.shows_shortest(self, cover: [Term]) -> Bool {
  claim if result { @is_lower_bound and not is_shorter(@terms, cover) }

  @is_lower_bound and length(cover) == length(@terms)
}

// The claims above are written in terms of this definition.
pub spec fn no_cover_is_shorter(diagram: Diagram, goal: Goal, terms: [Term]) -> Bool {
  every rival: [Term] {
    if covers_wanted(diagram, goal, rival)
        and every term in rival { is_valid(diagram, goal.unwanted, term) } {
      not is_shorter(rival, terms)
    }
  }
}
