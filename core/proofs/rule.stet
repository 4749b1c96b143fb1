// Why a tight cover makes a rule with nothing to spare, and a shortest cover a shortest rule, in
// either form.

part of rule

// How `find_rule` turns a goal around, and turns the cover that it gets into the rule's terms.
spec fn is_turned(form: Form, goal: Goal, to_cover: Goal, cover: [Term], terms: [Term]) -> Bool {
  is_plain = form == :or_of_ands
  to_cover.wanted == (if is_plain { goal.wanted } else { goal.unwanted })
    and to_cover.unwanted == (if is_plain { goal.unwanted } else { goal.wanted })
    and terms.size == cover.size
    and every at, term in terms {
      term.size == cover[at].size and every k, literal in term {
        literal.variable == cover[at][k].variable
          and literal.value == (cover[at][k].value == is_plain)
      }
    }
}

proof fn term_is_needed(
  diagram: Diagram,
  goal: Goal,
  to_cover: Goal,
  form: Form,
  cover: [Term],
  terms: [Term],
  at: Int,
) {
  require is_consistent(diagram, goal), is_turned(form, goal, to_cover, cover, terms)
  require 0 <= at < cover.size, is_needed(diagram, to_cover, cover, at)
  claim not agree(form, terms.without(at), case => required_by(diagram, goal, case))

  // The case that only this term matched is now left with the answer of a rule with no terms.
  prove every case: [Bool] {
    if not covers(cover.without(at), case) {
      answer(form, terms.without(at), case) == (form == :and_of_ors)
    }
  }
}

proof fn literals_are_needed(
  diagram: Diagram,
  goal: Goal,
  to_cover: Goal,
  form: Form,
  cover: [Term],
  terms: [Term],
  at: Int,
) {
  require is_consistent(diagram, goal), is_turned(form, goal, to_cover, cover, terms)
  require 0 <= at < cover.size, is_broadest(diagram, to_cover.unwanted, cover[at])
  claim every dropped in 0..terms[at].size {
    not agree(
      form,
      terms.with_item_at(at, terms[at].without(dropped)),
      case => required_by(diagram, goal, case),
    )
  } by {
    // The shorter term matches an unwanted case, and one term is enough to decide that case
    // wrongly.
    prove not is_valid(diagram, to_cover.unwanted, cover[at].without(dropped))
  }
}

// A rival and-of-ors turns into a cover of the same length, just as the rule came from one.
proof fn rival_is_no_shorter(
  diagram: Diagram,
  goal: Goal,
  to_cover: Goal,
  form: Form,
  shortest: [Term],
  rival: [Term],
) {
  require is_consistent(diagram, goal), is_turned(form, goal, to_cover, [], [])
  require no_cover_is_shorter(diagram, to_cover, shortest)
  require agree(form, rival, case => required_by(diagram, goal, case))
  claim not is_shorter(rival, shortest)

  spec cover = rival.map(term => {
    term.map(literal => Literal { ..literal, value: literal.value == (form == :or_of_ands) })
  })

  prove is_turned(form, goal, to_cover, cover, rival)
  prove every case: [Bool] {
    covers(cover, case) == (answer(form, rival, case) == (form == :or_of_ands))
  }
}
