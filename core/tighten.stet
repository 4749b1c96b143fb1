// Turns any list of terms into one that's right and has nothing to spare. Every rule passes through
// here last, so the search that proposes the terms can only affect how short the rule is.

part proofs/tighten

import ../search/fallback { Fallback }
import ../search/seed { seed_of }
import ./diagram { Cases, Diagram, all_cases, no_cases }
import ./goal { Goal, covers_wanted, is_consistent, is_cover, is_valid }
import ./terms {
  Literal, Term, can_replace, covers, fits, has_no_more_than, is_shortest_first, matches, value_in,
}

// Returns the terms with the shortest first. If the input is a list of terms, `written` has them.
pub fn tighten(
  edit diagram: Diagram,
  goal: Goal,
  proposal: [Term],
  written: List<Term>? = none,
) -> List<Term> {
  proved require is_consistent(diagram, goal)
  claim diagram.extends(old diagram)
  claim covers_wanted(diagram, goal, result)
  claim every term in result { is_broadest(diagram, goal.unwanted, term) }
  claim every at in 0..result.size { is_needed(diagram, goal, result, at) }
  claim every term in result { fits(term, diagram.variable_count) }
  claim is_shortest_first(result)
  claim if is_cover(old diagram, goal, proposal) { has_no_more_than(result, proposal) }

  var terms = complete(edit diagram, goal, proposal, written)
  terms.sort_by(term => (term.size, term[..]))
  drop_spare_terms(edit diagram, goal, terms)
}

// Broadens the proposal's valid terms, and adds one for each wanted case that's still left out.
// If the fallback has a shorter cover before that's done, it starts again from that one.
fn complete(
  edit diagram: Diagram,
  goal: Goal,
  proposal: [Term],
  written: List<Term>?,
) -> List<Term> {
  proved require is_consistent(diagram, goal)
  claim diagram.extends(old diagram)
  claim covers_wanted(diagram, goal, result)
  claim every term in result { is_broadest(diagram, goal.unwanted, term) }
  claim if is_cover(old diagram, goal, proposal) { has_no_more_than(result, proposal) }

  var terms = List<Term>(), left = goal.wanted, next: Size = 0
  var fallback = Fallback.new(diagram)
  while left != no_cases {
    invariant diagram.extends(old diagram) and diagram.knows(left)
    invariant every term in terms { is_broadest(old diagram, goal.unwanted, term) }
    invariant every case: [Bool] {
      diagram.has(left, case) == ((old diagram).has(goal.wanted, case) and not covers(terms, case))
    }

    invariant if is_cover(old diagram, goal, proposal) {
      next <= proposal.size and has_no_more_than(terms, proposal[..next]) and every case: [Bool] {
        if covers(proposal[..next], case) { covers(terms, case) }
      }
    }

    prove diagram.has(left, diagram.example(left))
    if next >= proposal.size
        and fallback.shorter_cover(diagram, goal, written, terms.size) is some(cover) {
      // allow(may-not-terminate): A whole cover leaves no case out, so it needs no fallback.
      return complete(edit diagram, goal, cover, none)
    }

    start = if next < proposal.size { proposal[next] } else { seed_of(diagram, goal, left) }
    next += 1
    if not can_broaden(edit diagram, goal, start) { continue }

    term = broaden(edit diagram, goal.unwanted, start)
    matched = goal.matched_by(edit diagram, term)
    left = diagram.difference(left, matched)
    terms.push(term)
  }

  terms
}

// Returns the term that matches just this case.
pub fn term_for(case: [Bool]) -> Term {
  List.filled_by(case.size, variable => Literal { variable, value: case[variable] })
}

// Drops literals from a term until dropping any other would let in an unwanted case.
pub fn broaden(edit diagram: Diagram, unwanted: Cases, start: [Literal]) -> Term {
  require unwanted < diagram.nodes.size
  claim diagram.extends(old diagram)
  claim if is_usable(old diagram, unwanted, start) { is_broadest(old diagram, unwanted, result) }
  claim can_replace(result, start)

  // A literal can go if those before it and those kept after it exclude every unwanted case. Both
  // halves are built a literal at a time, since a new set for each whole term would be quadratic.
  to_exclude = left_by_prefixes(edit diagram, unwanted, start)
  spec before = diagram
  var term = copy start, later = all_cases
  for at in reverse 0..start.size {
    invariant at <= term.size and term[..at] == start[..at]
    invariant can_replace(term, start)
    invariant every case: [Bool] { diagram.has(later, case) == matches(term[at..], case) }
    invariant if is_usable(old diagram, unwanted, start) { is_valid(old diagram, unwanted, term) }

    // A literal that was needed stays needed, since dropping others only lets in more cases.
    invariant if is_usable(old diagram, unwanted, start) {
      every kept in at..term.size { not is_valid(old diagram, unwanted, term.without(kept)) }
    }

    is_spare = diagram.are_disjoint(later, to_exclude[at])
    spec shorter = term.without(at)
    prove is_spare == is_valid(before, to_exclude[at], term[at + 1..])
    prove shorter == start[..at] + term[at + 1..]
    prove if is_usable(old diagram, unwanted, start) {
      is_spare == is_valid(old diagram, unwanted, shorter)
    }

    prove every kept in at..shorter.size {
      if is_valid(old diagram, unwanted, shorter.without(kept)) {
        is_valid(old diagram, unwanted, term.without(kept + 1))
      }
    }

    if is_spare {
      _ = term.remove(at)
    } else {
      single = diagram.of_literal(start[at])
      later = diagram.intersection(single, later)
    }
  }

  term
}

// Returns, for each literal, what's left of the unwanted cases if the literals before it hold.
fn left_by_prefixes(edit diagram: Diagram, unwanted: Cases, term: [Literal]) -> List<Cases> {
  require unwanted < diagram.nodes.size
  claim diagram.extends(old diagram) and result.size == term.size
  claim every at, set in result { is_left_by(diagram, unwanted, term, at, set) }

  var sets = List<Cases>(), left = unwanted
  for at, literal in term {
    invariant diagram.extends(old diagram) and sets.size == at
    invariant is_left_by(diagram, unwanted, term, at, left)
    invariant every done, set in sets { is_left_by(diagram, unwanted, term, done, set) }

    sets.push(left)
    left = diagram.assuming(left, literal)
    proof one_more_is_assumed(diagram, unwanted, term, at, sets[at], left)
  }

  sets
}

fn can_broaden(edit diagram: Diagram, goal: Goal, term: [Literal]) -> Bool {
  proved require is_consistent(diagram, goal)
  claim diagram.extends(old diagram)
  claim result == is_usable(old diagram, goal.unwanted, term)

  matched = diagram.of_term(term)
  prove if matched != no_cases { diagram.has(matched, diagram.example(matched)) }
  if matched == no_cases { return false }
  bounded = diagram.intersection(matched, goal.bound)
  diagram.are_disjoint(bounded, goal.unwanted)
}

// Goes from the last term to the first, and drops each one whose wanted cases the others cover.
fn drop_spare_terms(edit diagram: Diagram, goal: Goal, terms: [Term]) -> List<Term> {
  proved require is_consistent(diagram, goal) and covers_wanted(diagram, goal, terms)
  claim diagram.extends(old diagram)
  claim covers_wanted(old diagram, goal, result)
  claim every term in result { terms.has(term) }
  claim every at in 0..result.size { is_needed(old diagram, goal, result, at) }
  claim every term in result { fits(term, diagram.variable_count) }
  claim if is_shortest_first(terms) { is_shortest_first(result) }
  claim has_no_more_than(result, terms)

  firsts = first_covered(edit diagram, goal, terms)
  spec before = diagram
  var last_first = List<Term>(), covered = no_cases
  spec var kept: [Term] = []
  for at, term in reverse terms {
    invariant diagram.extends(before) and diagram.knows(covered)
    invariant last_first.reversed() == kept
    invariant every case: [Bool] {
      diagram.has(covered, case) == ((old diagram).has(goal.wanted, case) and covers(kept, case))
    }

    invariant covers_wanted(old diagram, goal, terms[..at] + kept)
    invariant every k in 0..kept.size { is_needed(old diagram, goal, terms[..at] + kept, at + k) }
    invariant if is_shortest_first(terms) { is_shortest_first(terms[..at] + kept) }

    only_here = diagram.difference(firsts[at], covered)
    if only_here == no_cases { continue }

    prove diagram.has(only_here, diagram.example(only_here))
    matched = goal.matched_by(edit diagram, term)

    // The cases that don't matter are left out, since the terms can make a far larger set of those.
    covered = diagram.choose(matched, goal.wanted, covered)
    last_first.push(term)
    spec kept = [term] + kept
  }

  last_first.reverse()
  last_first
}

// Returns, for each term, the wanted cases that it matches and no earlier term does.
fn first_covered(edit diagram: Diagram, goal: Goal, terms: [Term]) -> List<Cases> {
  proved require is_consistent(diagram, goal)
  claim diagram.extends(old diagram) and result.size == terms.size
  claim every at, set in result {
    diagram.knows(set) and every case: [Bool] {
      diagram.has(set, case) == ((old diagram).has(goal.wanted, case) and is_first(terms, at, case))
    }
  }

  var firsts = List<Cases>(), left = goal.wanted
  for at, term in terms {
    invariant diagram.extends(old diagram) and diagram.knows(left) and firsts.size == at
    invariant every case: [Bool] {
      diagram.has(left, case)
        == ((old diagram).has(goal.wanted, case) and not covers(terms[..at], case))
    }

    invariant every done, set in firsts {
      diagram.knows(set) and every case: [Bool] {
        diagram.has(set, case)
          == ((old diagram).has(goal.wanted, case) and is_first(terms, done, case))
      }
    }

    matched = goal.matched_by(edit diagram, term)
    firsts.push(diagram.intersection(left, matched))
    left = diagram.difference(left, matched)
  }

  firsts
}

// The claims above are written in terms of these definitions.

spec fn can_match(term: [Literal]) -> Bool {
  any case: [Bool] { matches(term, case) }
}

spec fn is_usable(diagram: Diagram, unwanted: Cases, term: [Literal]) -> Bool {
  can_match(term) and is_valid(diagram, unwanted, term)
}

pub spec fn is_broadest(diagram: Diagram, unwanted: Cases, term: [Literal]) -> Bool {
  is_valid(diagram, unwanted, term)
    and every at in 0..term.size { not is_valid(diagram, unwanted, term.without(at)) }
}

// Some wanted case is matched by the term at this position, and by no other.
pub spec fn is_needed(diagram: Diagram, goal: Goal, terms: [Term], at: Int) -> Bool {
  any case: [Bool] {
    diagram.has(goal.wanted, case)
      and every other, term in terms { matches(term, case) == (other == at) }
  }
}

spec fn is_first(terms: [Term], at: Int, case: [Bool]) -> Bool {
  0 <= at < terms.size and matches(terms[at], case) and not covers(terms[..at], case)
}
