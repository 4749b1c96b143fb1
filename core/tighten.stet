// Turns any list of terms into one that's right and has nothing to spare. Every rule passes through
// here last, so the search that proposes the terms can only affect how short the rule is.

part proofs/tighten

import ../search/fallback { Fallback }
import ../search/seed { seed_of }
import ./diagram { Cases, Diagram, all_cases, no_cases }
import ./goal { Goal, covers_wanted, is_consistent, is_cover, is_valid }
import ./terms {
  Literal, Term, can_replace, covers, fits, has_no_more_than, is_shorter, is_shortest_first, length,
  literal_count, matches, value_in,
}

// Keeps what's valid of the proposal, and adds a term for each wanted case that it leaves out. If
// the fallback finds a shorter cover before that's done, it takes that one instead.
pub fn tighten(edit diagram: Diagram, goal: Goal, proposal: [Term]) -> List<Term> {
  proved require is_consistent(diagram, goal)
  claim diagram.extends(old diagram) and is_tight_cover(diagram, goal, result)
  claim if is_cover(old diagram, goal, proposal) { has_no_more_than(result, proposal) }

  var fallback = Fallback.new(diagram)
  var draft = Draft.of(edit diagram, goal, proposal)
  while not draft.is_complete() {
    invariant diagram.extends(old diagram) and draft.is_for(diagram, goal)
    invariant if is_cover(old diagram, goal, proposal) {
      draft.is_complete() and has_no_more_than(draft.terms, proposal)
    }

    if fallback.shorter_cover(diagram, goal, draft.terms.size) is some(cover) {
      draft = Draft.of(edit diagram, goal, cover)
    } else {
      draft.add(edit diagram, goal, seed_of(diagram, goal, draft.left))
    }
  }

  draft.finish(edit diagram, goal)
}

// Like `tighten`, for an input that's already a list of terms. Those are a cover that costs nothing
// to find, so they take the fallback's place, and the result is never longer than they are.
pub fn tighten_or_reuse(
  edit diagram: Diagram,
  goal: Goal,
  proposal: [Term],
  written: [Term],
) -> List<Term> {
  proved require is_consistent(diagram, goal)
  claim diagram.extends(old diagram) and is_tight_cover(diagram, goal, result)
  claim if is_cover(old diagram, goal, written) { not is_shorter(written, result) }

  // Completing a draft can take exponential time, so it's given up once it has more terms.
  var draft = Draft.of(edit diagram, goal, proposal)
  while not draft.is_complete() and draft.terms.size <= written.size {
    invariant diagram.extends(old diagram) and draft.is_for(diagram, goal)

    draft.add(edit diagram, goal, seed_of(diagram, goal, draft.left))
  }

  // A complete draft's length is only known once its spare terms have gone.
  if draft.is_complete() {
    cover = draft.finish(edit diagram, goal)
    if length(cover) <= length(written) { return cover }
  }

  sorted = written.map(term => term.sorted())
  prove every at, term in written {
    every case: [Bool] { matches(sorted[at], case) == matches(term, case) }
  }

  prove literal_count(sorted) == literal_count(written)
  prove if is_cover(old diagram, goal, written) { is_cover(diagram, goal, sorted) }
  tighten(edit diagram, goal, sorted)
}

// Terms that are valid and as broad as they can be, and the wanted cases that they leave out.
type Draft { terms: List<Term>, left: Cases }

// Adds these terms in order, and stops early if it's complete.
fn Draft.of(edit diagram: Diagram, goal: Goal, starts: [Term]) -> Draft {
  proved require is_consistent(diagram, goal)
  claim diagram.extends(old diagram) and result.is_for(diagram, goal)
  claim if is_cover(old diagram, goal, starts) {
    result.is_complete() and has_no_more_than(result.terms, starts)
  }

  var draft = Draft { terms: [], left: goal.wanted }
  for at, start in starts {
    invariant diagram.extends(old diagram) and draft.is_for(diagram, goal)
    invariant has_no_more_than(draft.terms, starts[..at])
    invariant if is_cover(old diagram, goal, starts) {
      every case: [Bool] {
        if covers(starts[..at], case) { covers(draft.terms, case) }
      }
    }

    if draft.is_complete() { break }
    draft.add(edit diagram, goal, start)
  }

  prove draft.is_complete() or diagram.has(draft.left, diagram.example(draft.left))
  draft
}

fn Draft.is_complete(self) -> Bool { @left == no_cases }

// Broadens a term and adds it, unless it matches an unwanted case or no case at all.
fn Draft.add(edit self, edit diagram: Diagram, goal: Goal, start: [Literal]) {
  proved require is_consistent(diagram, goal) and @is_for(diagram, goal)
  claim diagram.extends(old diagram) and @is_for(diagram, goal)
  claim @terms.size <= (old @terms).size + 1
    and literal_count(@terms) <= literal_count(old @terms) + start.size
  claim if is_valid(old diagram, goal.unwanted, start) {
    every case: [Bool] {
      if covers(old @terms, case) or matches(start, case) { covers(@terms, case) }
    }
  }

  if not can_broaden(edit diagram, goal, start) { return }
  term = broaden(edit diagram, goal.unwanted, start)
  matched = goal.matched_by(edit diagram, term)
  @left = diagram.difference(@left, matched)
  @terms.push(term)
}

// Sorts the terms, and drops those that are spare.
fn Draft.finish(take self, edit diagram: Diagram, goal: Goal) -> List<Term> {
  proved require is_consistent(diagram, goal) and @is_for(diagram, goal) and @is_complete()
  claim diagram.extends(old diagram) and is_tight_cover(diagram, goal, result)
  claim has_no_more_than(result, old @terms)

  var terms = take @terms
  terms.sort_by(term => (term.size, term[..]))
  prove is_shortest_first(terms)
  drop_spare_terms(edit diagram, goal, terms)
}

// Returns the term that matches just this case.
pub fn term_for(case: [Bool]) -> Term {
  List.filled_by(case.size, variable => Literal { variable, value: case[variable] })
}

// Drops literals from a term until dropping any other would let in an unwanted case.
pub fn broaden(edit diagram: Diagram, unwanted: Cases, start: [Literal]) -> Term {
  require unwanted < diagram.nodes.size
  claim diagram.extends(old diagram)
  claim if is_usable(old diagram, unwanted, start) { is_broadest(old diagram, unwanted, result) }
  claim can_replace(result, start)

  // A literal can go if those before it and those kept after it exclude every unwanted case. Both
  // halves are built a literal at a time, since a new set for each whole term would be quadratic.
  to_exclude = left_by_prefixes(edit diagram, unwanted, start)
  spec before = diagram
  var term = copy start, later = all_cases
  for at in reverse 0..start.size {
    invariant at <= term.size and term[..at] == start[..at]
    invariant can_replace(term, start)
    invariant every case: [Bool] { diagram.has(later, case) == matches(term[at..], case) }
    invariant if is_usable(old diagram, unwanted, start) { is_valid(old diagram, unwanted, term) }

    // A literal that was needed stays needed, since dropping others only lets in more cases.
    invariant if is_usable(old diagram, unwanted, start) {
      every kept in at..term.size { not is_valid(old diagram, unwanted, term.without(kept)) }
    }

    is_spare = diagram.are_disjoint(later, to_exclude[at])
    spec shorter = term.without(at)
    prove is_spare == is_valid(before, to_exclude[at], term[at + 1..])
    prove shorter == start[..at] + term[at + 1..]
    prove if is_usable(old diagram, unwanted, start) {
      is_spare == is_valid(old diagram, unwanted, shorter)
    }

    prove every kept in at..shorter.size {
      if is_valid(old diagram, unwanted, shorter.without(kept)) {
        is_valid(old diagram, unwanted, term.without(kept + 1))
      }
    }

    if is_spare {
      _ = term.remove(at)
    } else {
      single = diagram.of_literal(start[at])
      later = diagram.intersection(single, later)
    }
  }

  term
}

// Returns, for each literal, what's left of the unwanted cases if the literals before it hold.
fn left_by_prefixes(edit diagram: Diagram, unwanted: Cases, term: [Literal]) -> List<Cases> {
  require unwanted < diagram.nodes.size
  claim diagram.extends(old diagram) and result.size == term.size
  claim every at, set in result { is_left_by(diagram, unwanted, term, at, set) }

  var sets = List<Cases>(), left = unwanted
  for at, literal in term {
    invariant diagram.extends(old diagram) and sets.size == at
    invariant is_left_by(diagram, unwanted, term, at, left)
    invariant every done, set in sets { is_left_by(diagram, unwanted, term, done, set) }

    sets.push(left)
    left = diagram.assuming(left, literal)
    proof one_more_is_assumed(diagram, unwanted, term, at, sets[at], left)
  }

  sets
}

fn can_broaden(edit diagram: Diagram, goal: Goal, term: [Literal]) -> Bool {
  proved require is_consistent(diagram, goal)
  claim diagram.extends(old diagram)
  claim result == is_usable(old diagram, goal.unwanted, term)

  matched = diagram.of_term(term)
  prove if matched != no_cases { diagram.has(matched, diagram.example(matched)) }
  if matched == no_cases { return false }
  bounded = diagram.intersection(matched, goal.bound)
  diagram.are_disjoint(bounded, goal.unwanted)
}

// Goes from the last term to the first, and drops each one whose wanted cases the others cover.
fn drop_spare_terms(edit diagram: Diagram, goal: Goal, terms: [Term]) -> List<Term> {
  proved require is_consistent(diagram, goal) and covers_wanted(diagram, goal, terms)
  claim diagram.extends(old diagram)
  claim covers_wanted(old diagram, goal, result)
  claim every term in result { terms.has(term) }
  claim every at in 0..result.size { is_needed(old diagram, goal, result, at) }
  claim every term in result { fits(term, diagram.variable_count) }
  claim if is_shortest_first(terms) { is_shortest_first(result) }
  claim has_no_more_than(result, terms)

  firsts = first_covered(edit diagram, goal, terms)
  spec before = diagram
  var last_first = List<Term>(), covered = no_cases
  spec var kept: [Term] = []
  for at, term in reverse terms {
    invariant diagram.extends(before) and diagram.knows(covered)
    invariant last_first.reversed() == kept
    invariant every case: [Bool] {
      diagram.has(covered, case) == ((old diagram).has(goal.wanted, case) and covers(kept, case))
    }

    invariant covers_wanted(old diagram, goal, terms[..at] + kept)
    invariant every k in 0..kept.size { is_needed(old diagram, goal, terms[..at] + kept, at + k) }
    invariant if is_shortest_first(terms) { is_shortest_first(terms[..at] + kept) }

    only_here = diagram.difference(firsts[at], covered)
    if only_here == no_cases { continue }

    prove diagram.has(only_here, diagram.example(only_here))
    matched = goal.matched_by(edit diagram, term)

    // The cases that don't matter are left out, since the terms can make a far larger set of those.
    covered = diagram.choose(matched, goal.wanted, covered)
    last_first.push(term)
    spec kept = [term] + kept
  }

  last_first.reverse()
  last_first
}

// Returns, for each term, the wanted cases that it matches and no earlier term does.
fn first_covered(edit diagram: Diagram, goal: Goal, terms: [Term]) -> List<Cases> {
  proved require is_consistent(diagram, goal)
  claim diagram.extends(old diagram) and result.size == terms.size
  claim every at, set in result {
    diagram.knows(set) and every case: [Bool] {
      diagram.has(set, case) == ((old diagram).has(goal.wanted, case) and is_first(terms, at, case))
    }
  }

  var firsts = List<Cases>(), left = goal.wanted
  for at, term in terms {
    invariant diagram.extends(old diagram) and diagram.knows(left) and firsts.size == at
    invariant every case: [Bool] {
      diagram.has(left, case)
        == ((old diagram).has(goal.wanted, case) and not covers(terms[..at], case))
    }

    invariant every done, set in firsts {
      diagram.knows(set) and every case: [Bool] {
        diagram.has(set, case)
          == ((old diagram).has(goal.wanted, case) and is_first(terms, done, case))
      }
    }

    matched = goal.matched_by(edit diagram, term)
    firsts.push(diagram.intersection(left, matched))
    left = diagram.difference(left, matched)
  }

  firsts
}

// The claims above are written in terms of these definitions.

// The terms are right, have no term or literal to spare, and come shortest first.
pub spec fn is_tight_cover(diagram: Diagram, goal: Goal, terms: [Term]) -> Bool {
  covers_wanted(diagram, goal, terms)
    and (every term in terms { is_broadest(diagram, goal.unwanted, term) })
    and (every at in 0..terms.size { is_needed(diagram, goal, terms, at) })
    and (every term in terms { fits(term, diagram.variable_count) })
    and is_shortest_first(terms)
}

spec fn Draft.is_for(self, diagram: Diagram, goal: Goal) -> Bool {
  diagram.knows(@left)
    and (every term in @terms { is_broadest(diagram, goal.unwanted, term) })
    and every case: [Bool] {
      diagram.has(@left, case) == (diagram.has(goal.wanted, case) and not covers(@terms, case))
    }
}

spec fn can_match(term: [Literal]) -> Bool {
  any case: [Bool] { matches(term, case) }
}

spec fn is_usable(diagram: Diagram, unwanted: Cases, term: [Literal]) -> Bool {
  can_match(term) and is_valid(diagram, unwanted, term)
}

pub spec fn is_broadest(diagram: Diagram, unwanted: Cases, term: [Literal]) -> Bool {
  is_valid(diagram, unwanted, term)
    and every at in 0..term.size { not is_valid(diagram, unwanted, term.without(at)) }
}

// Some wanted case is matched by the term at this position, and by no other.
pub spec fn is_needed(diagram: Diagram, goal: Goal, terms: [Term], at: Int) -> Bool {
  any case: [Bool] {
    diagram.has(goal.wanted, case)
      and every other, term in terms { matches(term, case) == (other == at) }
  }
}

spec fn is_first(terms: [Term], at: Int, case: [Bool]) -> Bool {
  0 <= at < terms.size and matches(terms[at], case) and not covers(terms[..at], case)
}
