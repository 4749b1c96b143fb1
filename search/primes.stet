// Merges cases into the broadest valid terms, which are known as prime implicants.
//
// It splits the cases by a variable. A term that's valid on both sides merges into one without that
// variable, and any other term of a side keeps it. The cases are never listed one by one.

import ../core/diagram { Cases, Diagram, all_cases, no_cases }
import ../core/terms { Literal, Term }
import ../core/tighten { Goal }
import ./budget { Budget, steps_per_lookup }

// Terms are built as linked lists that share their tails. Equal terms have the same id.
type TermId = Size

const empty_term: TermId = 0

data Link { first: Literal, rest: TermId }

type Merger {
  diagram: Diagram,
  budget: Budget,
  links: List<Link> = [],  // The term with id n starts at links[n - 1].
  ids: Map<Link, TermId> = Map(),
  solved: Map<(Cases, Cases), List<TermId>> = Map(),
}

// Returns every broadest term that matches a wanted case. It fails if that takes too many steps.
pub fn all_primes(take diagram: Diagram, goal: Goal, effort: Size) -> List<Term> {
  var merger = Merger { diagram, budget: Budget.new(effort) }
  allowed = merger.diagram.difference(all_cases, goal.unwanted)
  merger.primes(goal.wanted, allowed).map(id => merger.term(id))
}

// Returns the broadest terms within `allowed` that match a case of `wanted`, which is part of it.
fn Merger.primes(edit self, wanted: Cases, allowed: Cases) -> List<TermId> {
  if wanted == no_cases { return [] }
  if allowed == all_cases { return [empty_term] }
  if @solved.get((wanted, allowed)) is some(known) {
    @budget.spend(known.size)
    return known
  }

  variable = min(@diagram.nodes[wanted].variable, @diagram.nodes[allowed].variable)
  wanted_by_side = @diagram.split(wanted, variable)
  allowed_by_side = @diagram.split(allowed, variable)

  start = @diagram.work_done
  allowed_on_both = @diagram.intersection(allowed_by_side.if_false, allowed_by_side.if_true)
  wanted_on_either = @diagram.union(wanted_by_side.if_false, wanted_by_side.if_true)
  mergeable = @diagram.intersection(wanted_on_either, allowed_on_both)
  @budget.spend_since(start, @diagram)

  // allow(may-not-terminate): Each level is for a later variable.
  var found = @primes(mergeable, allowed_on_both)
  merged = Set.of(found)
  for value in [false, true] {
    if allowed_by_side.side(value) == allowed_on_both { continue }
    for rest in @primes(wanted_by_side.side(value), allowed_by_side.side(value)) {
      if not merged.has(rest) {
        found.push(@id_of(Link { first: Literal { variable, value }, rest }))
      }
    }
  }

  @budget.spend(steps_per_lookup * (1 + found.size))
  @solved[(wanted, allowed)] = found
  found
}

fn Merger.id_of(edit self, link: Link) -> TermId {
  id = @ids.get_or_insert(link, @links.size + 1)
  if id > @links.size { @links.push(link) }
  id
}

fn Merger.term(self, id: TermId) -> Term {
  var term = Term(), rest = id
  while rest != empty_term {
    link = @links[rest - 1]
    term.push(link.first)
    rest = link.rest
  }

  term
}
