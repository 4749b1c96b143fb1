// Why merging misses no prime. Any useful term either leaves out the variable that the cases are
// split by, and then is useful on both sides at once, or else is useful on the side that it names.

part of primes

spec fn is_subset(diagram: Diagram, few: Cases, many: Cases) -> Bool {
  diagram.knows(few) and diagram.knows(many) and every case: [Bool] {
    if diagram.has(few, case) { diagram.has(many, case) }
  }
}

spec fn is_useful(diagram: Diagram, wanted: Cases, allowed: Cases, term: [Literal]) -> Bool {
  touches(diagram, wanted, term) and every case: [Bool] {
    if matches(term, case) { diagram.has(allowed, case) }
  }
}

// The linked term has only literals of `term`, and its variables rise, starting at `from` or later.
spec fn is_part_of(links: [Link], id: TermId, term: [Literal], from: Int) -> Bool {
  decreases max(0, (1 << 56) + 1 - from)

  if id == empty_term { return true }
  link = links.get(id - 1) else return false
  link.first.variable >= from
    and term.has(link.first)
    and is_part_of(links, link.rest, term, link.first.variable + 1)
}

spec fn has_part_of(links: [Link], ids: [TermId], term: [Literal], from: Int) -> Bool {
  any id in ids { is_part_of(links, id, term, from) }
}

spec fn stands_in(
  diagram: Diagram,
  links: [Link],
  wanted: Cases,
  allowed: Cases,
  from: Int,
  ids: [TermId],
) -> Bool {
  every term: [Literal] {
    if is_useful(diagram, wanted, allowed, term) { has_part_of(links, ids, term, from) }
  }
}

spec fn is_complete(
  diagram: Diagram,
  links: [Link],
  wanted: Cases,
  allowed: Cases,
  ids: [TermId],
) -> Bool {
  stands_in(diagram, links, wanted, allowed, min(diagram.top(wanted), diagram.top(allowed)), ids)
}

spec fn stands_in_for_side(
  diagram: Diagram,
  links: [Link],
  wanted: Node,
  allowed: Node,
  variable: Size,
  value: Bool,
  ids: [TermId],
) -> Bool {
  every term: [Literal] {
    if term.has(Literal { variable, value })
        and is_useful(diagram, wanted.side(value), allowed.side(value), term) {
      has_part_of(links, ids, term, variable)
    }
  }
}

spec fn Merger.has_right_ids(self) -> Bool {
  every link, id in @ids { 0 < id <= @links.size and @links[id - 1] == link }
}

spec fn Merger.remembers_rightly(self) -> Bool {
  every sets, ids in @solved {
    @diagram.knows(sets.0)
      and @diagram.knows(sets.1)
      and is_complete(@diagram, @links, sets.0, sets.1, ids)
  }
}

spec fn Merger.is_sound(self) -> Bool { @has_right_ids() and @remembers_rightly() }

spec fn Merger.extends(self, earlier: Merger) -> Bool {
  @diagram.extends(earlier.diagram) and keeps_terms(earlier.links, @links)
}

spec fn keeps_terms(before: [Link], after: [Link]) -> Bool {
  every id: TermId, term: [Literal], from: Int {
    if is_part_of(before, id, term, from) { is_part_of(after, id, term, from) }
  }
}

proof fn link_keeps_meaning(before: [Link], after: [Link], id: TermId, term: [Literal], from: Int) {
  require before.is_prefix_of(after), is_part_of(before, id, term, from)
  claim is_part_of(after, id, term, from)
  decreases max(0, (1 << 56) + 1 - from)

  link = before.get(id - 1) else return
  link_keeps_meaning(before, after, link.rest, term, link.first.variable + 1)
}

proof fn links_keep_meaning(before: [Link], after: [Link]) {
  require before.is_prefix_of(after)
  claim keeps_terms(before, after)

  prove every id: TermId, term: [Literal], from: Int {
    if is_part_of(before, id, term, from) { is_part_of(after, id, term, from) }
  } by {
    link_keeps_meaning(before, after, id, term, from)
  }
}

proof fn memory_stays_right(earlier: Merger, later: Merger) {
  require earlier.remembers_rightly(),
    later.extends(earlier),
    identical(later.solved, earlier.solved)
  claim later.remembers_rightly()
}

proof fn complete_stands_in(
  earlier: Diagram,
  later: Diagram,
  links: [Link],
  wanted: Cases,
  allowed: Cases,
  from: Int,
  ids: [TermId],
) {
  require later.extends(earlier), earlier.knows(wanted), earlier.knows(allowed)
  require is_complete(later, links, wanted, allowed, ids)
  require from <= min(earlier.top(wanted), earlier.top(allowed))
  claim stands_in(earlier, links, wanted, allowed, from, ids)
}

proof fn stand_ins_are_complete(
  earlier: Diagram,
  later: Diagram,
  links: [Link],
  wanted: Cases,
  allowed: Cases,
  ids: [TermId],
) {
  require later.extends(earlier), earlier.knows(wanted), earlier.knows(allowed)
  require is_complete(earlier, links, wanted, allowed, ids)
  claim is_complete(later, links, wanted, allowed, ids)
}

proof fn sides_are_subsets(
  diagram: Diagram,
  wanted: Cases,
  allowed: Cases,
  variable: Size,
  wanteds: Node,
  alloweds: Node,
) {
  require is_subset(diagram, wanted, allowed)
  require diagram.is_split(wanted, variable, wanteds), diagram.is_split(allowed, variable, alloweds)
  claim every value: Bool, case: [Bool] {
    if diagram.has(wanteds.side(value), case) { diagram.has(alloweds.side(value), case) }
  } by {
    ignores_variable(diagram, wanteds.side(value), case, variable, value)
  }
}

proof fn useful_term_has_a_side(
  diagram: Diagram,
  wanted: Cases,
  allowed: Cases,
  variable: Size,
  wanteds: Node,
  alloweds: Node,
  mergeable: Cases,
  on_both: Cases,
  term: [Literal],
) {
  require is_useful(diagram, wanted, allowed, term)
  require diagram.is_split(wanted, variable, wanteds), diagram.is_split(allowed, variable, alloweds)
  require every case: [Bool] {
    diagram.has(on_both, case)
      == (diagram.has(alloweds.if_false, case) and diagram.has(alloweds.if_true, case))
  }

  require every case: [Bool] {
    diagram.has(mergeable, case)
      == (diagram.has(on_both, case)
        and (diagram.has(wanteds.if_false, case) or diagram.has(wanteds.if_true, case)))
  }

  claim is_useful(diagram, mergeable, on_both, term) or any value: Bool {
    term.has(Literal { variable, value })
      and is_useful(diagram, wanteds.side(value), alloweds.side(value), term)
  }

  // A term that leaves the variable out still matches a case if that variable is changed.
  if every literal in term { literal.variable != variable } {
    prove every value: Bool, case: [Bool] {
      if matches(term, case) { diagram.has(alloweds.side(value), case) }
    } by {
      ignores_variable(diagram, alloweds.side(value), case, variable, value)
      prove matches(term, with_value(case, variable, value))
    }
  }
}
