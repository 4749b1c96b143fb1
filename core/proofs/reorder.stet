// Why a rule that was found with its variables in another order is just as good once they're put
// back, and its terms and literals are sorted again.

part of rule

// Term for term, `after` is `before` with its levels turned into variables.
spec fn are_restored(order: Order, before: [Term], after: [Term]) -> Bool {
  after.size == before.size
    and every at, term in after { is_permutation(term, order.restored(before[at])) }
}

pub spec fn is_restored(order: Order, found: Rule, rule: Rule) -> Bool {
  rule.form == found.form and any unsorted: [Term] {
    are_restored(order, found.terms, unsorted) and is_permutation(rule.terms, unsorted)
  }
}

// `first` takes a case by levels, and `second` by variables.
spec fn ask_the_same(
  order: Order,
  first: fn([Bool]) -> Bool?,
  second: fn([Bool]) -> Bool?,
) -> Bool {
  every by_level: [Bool], by_variable: [Bool] {
    if order.is_same_case(by_level, by_variable) { first(by_level) == second(by_variable) }
  }
}

pub proof fn restoring_keeps_claims(
  order: Order,
  found: Rule,
  rule: Rule,
  first: fn([Bool]) -> Bool?,
  second: fn([Bool]) -> Bool?,
) {
  require is_restored(order, found, rule), ask_the_same(order, first, second)
  require found.agrees_with(first), found.has_nothing_to_spare(first)
  claim rule.agrees_with(second) and rule.has_nothing_to_spare(second)
  claim if found.has_no_shorter_rival(first) { rule.has_no_shorter_rival(second) }

  prove every unsorted: [Term] {
    if are_restored(order, found.terms, unsorted) and is_permutation(rule.terms, unsorted) {
      rule.agrees_with(second)
        and rule.has_nothing_to_spare(second)
        and literal_count(rule.terms) == literal_count(found.terms)
    }
  } by {
    restored_terms_agree(order, rule.form, found.terms, unsorted, first, second)
    restored_terms_are_tight(order, rule.form, found.terms, unsorted, first, second)
    shuffled_terms_agree(rule.form, unsorted, rule.terms, second)
    shuffled_terms_are_tight(rule.form, unsorted, rule.terms, second)
    prove literal_count(unsorted) == literal_count(found.terms)
  }

  prove every rival: [Term] {
    if found.has_no_shorter_rival(first) and agree(rule.form, rival, second) {
      not is_shorter(rival, found.terms)
    }
  } by {
    spec moved = rival.map(term => {
      term.map(literal => Literal { ..literal, variable: order.level_of(literal.variable) })
    })

    prove every at, term in rival { order.restored(moved[at]) == term }
    restored_terms_agree(order, rule.form, moved, rival, first, second)
    prove literal_count(moved) == literal_count(rival)
  }
}

proof fn restored_terms_answer_alike(
  order: Order,
  form: Form,
  before: [Term],
  after: [Term],
  by_level: [Bool],
  by_variable: [Bool],
) {
  require are_restored(order, before, after), order.is_same_case(by_level, by_variable)
  claim answer(form, before, by_level) == answer(form, after, by_variable)
}

proof fn restored_terms_agree(
  order: Order,
  form: Form,
  before: [Term],
  after: [Term],
  first: fn([Bool]) -> Bool?,
  second: fn([Bool]) -> Bool?,
) {
  require are_restored(order, before, after), ask_the_same(order, first, second)
  claim agree(form, before, first) == agree(form, after, second)

  prove every case: [Bool] {
    first(case) == second(order.by_variable(case))
      and answer(form, before, case) == answer(form, after, order.by_variable(case))
  } by {
    restored_terms_answer_alike(order, form, before, after, case, order.by_variable(case))
  }

  prove every case: [Bool] {
    second(case) == first(order.by_level(case))
      and answer(form, after, case) == answer(form, before, order.by_level(case))
  } by {
    restored_terms_answer_alike(order, form, before, after, order.by_level(case), case)
  }
}

proof fn restored_terms_are_tight(
  order: Order,
  form: Form,
  before: [Term],
  after: [Term],
  first: fn([Bool]) -> Bool?,
  second: fn([Bool]) -> Bool?,
) {
  require are_restored(order, before, after), ask_the_same(order, first, second)
  require is_tight(form, before, first)
  claim is_tight(form, after, second)

  prove every at in 0..after.size { not agree(form, after.without(at), second) } by {
    restored_terms_agree(order, form, before.without(at), after.without(at), first, second)
  }

  prove every at, term in after {
    every dropped in 0..term.size {
      not agree(form, after.with_item_at(at, term.without(dropped)), second)
    }
  } by {
    spec from = place_before(order.restored(before[at]), term, dropped)
    prove order.restored(before[at].without(from)) == order.restored(before[at]).without(from)
    restored_terms_agree(
      order,
      form,
      before.with_item_at(at, before[at].without(from)),
      after.with_item_at(at, term.without(dropped)),
      first,
      second,
    )
  }
}

proof fn shuffled_terms_agree(
  form: Form,
  before: [Term],
  after: [Term],
  required: fn([Bool]) -> Bool?,
) {
  require is_permutation(after, before)
  claim agree(form, before, required) == agree(form, after, required)

  prove every case: [Bool] { answer(form, before, case) == answer(form, after, case) }
}

proof fn shuffled_terms_are_tight(
  form: Form,
  before: [Term],
  after: [Term],
  required: fn([Bool]) -> Bool?,
) {
  require is_permutation(after, before), is_tight(form, before, required)
  claim is_tight(form, after, required)

  prove every at in 0..after.size { not agree(form, after.without(at), required) } by {
    spec from = place_before(before, after, at)
    shuffled_terms_agree(form, before.without(from), after.without(at), required)
  }

  prove every at, term in after {
    every dropped in 0..term.size {
      not agree(form, after.with_item_at(at, term.without(dropped)), required)
    }
  } by {
    spec from = place_before(before, after, at)
    shuffled_terms_agree(
      form,
      before.with_item_at(from, term.without(dropped)),
      after.with_item_at(at, term.without(dropped)),
      required,
    )
  }
}

// Where an item was before its list was shuffled.
spec fn place_before<T: Exact>(before: [T], after: [T], at: Int) -> Int {
  require is_permutation(after, before), 0 <= at < after.size
  claim 0 <= result < before.size and identical(before[result], after[at])
  claim is_permutation(after.without(at), before.without(result))

  before.find_where(item => identical(item, after[at])) else 0
}
