// Merges cases into the broadest valid terms, which are known as prime implicants.
//
// It splits the cases by a variable. A term that's valid on both sides merges into one without that
// variable, and any other term of a side keeps it. The cases are never listed one by one.

part proofs/primes

import ../core/diagram { Cases, Diagram, Node, all_cases, ignores_variable, no_cases }
import ../core/goal { Goal, is_consistent, is_valid }
import ../core/terms { Literal, Term, can_replace, literal_count, matches, value_in, with_value }
import ./budget { Budget, steps_per_lookup }

// Terms are built as linked lists that share their tails. Equal terms have the same id.
type TermId = Size

const empty_term: TermId = 0

data Link { first: Literal, rest: TermId }

type Merger {
  diagram: Diagram,
  budget: Budget,
  links: List<Link> = [],  // The term with id n starts at links[n - 1].
  ids: Map<Link, TermId> = Map(),
  solved: Map<(Cases, Cases), List<TermId>> = Map(),
}

// Returns every broadest term that matches a wanted case. It fails if that takes too many steps.
pub fn all_primes(take diagram: Diagram, goal: Goal, effort: Size) -> List<Term> {
  proved require is_consistent(diagram, goal)
  claim if succeeds { has_every_prime(old diagram, goal, result) }
  claim if succeeds { literal_count(result) <= effort }

  var merger = Merger { diagram, budget: Budget.new(effort) }
  allowed = merger.diagram.difference(all_cases, goal.unwanted)
  spec before = merger.diagram
  ids = merger.primes(goal.wanted, allowed)
  primes = merger.terms(ids, effort)
  prove every term: [Literal] {
    if is_valid(old diagram, goal.unwanted, term) and touches(old diagram, goal.wanted, term) {
      is_useful(before, goal.wanted, allowed, term)
    }
  }

  primes
}

// Returns the broadest terms within `allowed` that match a case of `wanted`, which is part of it.
fn Merger.primes(edit self, wanted: Cases, allowed: Cases) -> List<TermId> {
  proved require @is_sound() and is_subset(@diagram, wanted, allowed)
  claim if succeeds { @is_sound() and @extends(old self) }
  claim if succeeds {
    is_complete((old self).diagram, @links, wanted, allowed, result)
  }

  if wanted == no_cases { return [] }
  if allowed == all_cases { return [empty_term] }
  if @solved.get((wanted, allowed)) is some(known) {
    @budget.spend(known.size)
    return known
  }

  variable = min(@diagram.nodes[wanted].variable, @diagram.nodes[allowed].variable)
  prove @diagram.has(wanted, []) or wanted != all_cases
  prove variable < @diagram.variable_count
  wanted_by_side = @diagram.split(wanted, variable)
  allowed_by_side = @diagram.split(allowed, variable)

  allowed_on_both =
    @budget.intersection(edit @diagram, allowed_by_side.if_false, allowed_by_side.if_true)
  wanted_on_either = @budget.union(edit @diagram, wanted_by_side.if_false, wanted_by_side.if_true)
  mergeable = @budget.intersection(edit @diagram, wanted_on_either, allowed_on_both)

  spec base = @diagram
  proof memory_stays_right(old self, self)
  proof sides_are_subsets(base, wanted, allowed, variable, wanted_by_side, allowed_by_side)

  // allow(may-not-terminate): Each level is for a later variable.
  var found = @primes(mergeable, allowed_on_both)
  merged = Set.of(found)
  proof complete_stands_in(base, base, @links, mergeable, allowed_on_both, variable, found)
  spec after_merging = self
  spec merged_ids = found
  for done, value in [false, true] {
    invariant @is_sound() and @extends(after_merging) and merged_ids.is_prefix_of(found)
    invariant if done > 0 {
      stands_in_for_side(base, @links, wanted_by_side, allowed_by_side, variable, false, found)
    }

    invariant if done > 1 {
      stands_in_for_side(base, @links, wanted_by_side, allowed_by_side, variable, true, found)
    }

    spec wanted_here = wanted_by_side.side(value)
    spec allowed_here = allowed_by_side.side(value)
    if allowed_by_side.side(value) == allowed_on_both {
      prove every term: [Literal] {
        if is_useful(base, wanted_here, allowed_here, term) {
          is_useful(base, mergeable, allowed_on_both, term)
        }
      }

      continue
    }

    spec before = @diagram
    rests = @primes(wanted_by_side.side(value), allowed_by_side.side(value))
    proof complete_stands_in(base, before, @links, wanted_here, allowed_here, variable + 1, rests)
    @add_unmerged(Literal { variable, value }, rests, merged, edit found)
  }

  prove every term: [Literal] {
    if is_useful(base, wanted, allowed, term) { has_part_of(@links, found, term, variable) }
  } by {
    useful_term_has_a_side(
      base, wanted, allowed, variable, wanted_by_side, allowed_by_side, mergeable, allowed_on_both,
      term,
    )
  }

  proof stand_ins_are_complete(base, @diagram, @links, wanted, allowed, found)
  @budget.spend(steps_per_lookup * (1 + found.size))
  @solved[(wanted, allowed)] = found
  found
}

// Adds each of one side's terms to `found` with that side's literal in front, unless it has merged.
fn Merger.add_unmerged(
  edit self,
  first: Literal,
  rests: [TermId],
  merged: Set<TermId>,
  edit found: List<TermId>,
) {
  proved require @is_sound() and every id in merged { found.has(id) }
  claim @is_sound() and @extends(old self) and (old found).is_prefix_of(found)
  claim every term: [Literal] {
    if term.has(first) and has_part_of(old @links, rests, term, first.variable + 1) {
      has_part_of(@links, found, term, first.variable)
    }
  }

  for rest in rests {
    invariant @has_right_ids() and (old @links).is_prefix_of(@links)

    if not merged.has(rest) { found.push(@id_of(Link { first, rest })) }
  }

  proof links_keep_meaning(old @links, @links)
}

fn Merger.id_of(edit self, link: Link) -> TermId {
  proved require @has_right_ids()
  claim @has_right_ids() and (old @links).is_prefix_of(@links)
  claim 0 < result <= @links.size and @links[result - 1] == link
  claim identical(@diagram, old @diagram) and identical(@solved, old @solved)

  id = @ids.get_or_insert(link, @links.size + 1)
  if id > @links.size { @links.push(link) }
  id
}

// Terms that share a long tail are cheap to find, so writing them out has a budget of its own.
fn Merger.terms(self, ids: [TermId], effort: Size) -> List<Term> {
  claim if succeeds { result.size == ids.size and literal_count(result) <= effort }
  claim if succeeds {
    every at, id in ids {
      every whole: [Literal] {
        if is_part_of(@links, id, whole, 0) { can_replace(result[at], whole) }
      }
    }
  }

  var budget = Budget.new(effort), terms = List<Term>()
  for at, id in ids {
    invariant terms.size == at and literal_count(terms) + budget.left <= effort

    term = @term(id)
    budget.spend(steps_per_literal * term.size)
    terms.push(term)
  }

  terms
}

// A literal is read from a link, and then stored and indexed.
const steps_per_literal = 8

fn Merger.term(self, id: TermId) -> Term {
  claim every whole: [Literal] {
    if is_part_of(@links, id, whole, 0) { can_replace(result, whole) }
  }

  var term = Term(), rest = id
  spec var from = 0
  while rest != empty_term {
    invariant every whole: [Literal] {
      if is_part_of(@links, id, whole, 0) {
        is_part_of(@links, rest, whole, from)
          and term.all_distinct(literal => literal)
          and every literal in term { whole.has(literal) and literal.variable < from }
      }
    }

    link = @links[rest - 1]
    term.push(link.first)
    rest = link.rest
    spec from = link.first.variable + 1
  }

  prove every whole: [Literal] {
    if is_part_of(@links, id, whole, 0) { term.size <= whole.size }
  } by {
    pigeonhole(term, literal => literal, whole)
  }

  term
}

// The claims above are written in terms of these definitions.

// One of the primes can replace any valid term that matches a wanted case.
pub spec fn has_every_prime(diagram: Diagram, goal: Goal, primes: [Term]) -> Bool {
  every term: [Literal] {
    if is_valid(diagram, goal.unwanted, term) and touches(diagram, goal.wanted, term) {
      any prime in primes { can_replace(prime, term) }
    }
  }
}

pub spec fn touches(diagram: Diagram, set: Cases, term: [Literal]) -> Bool {
  any case: [Bool] { matches(term, case) and diagram.has(set, case) }
}
