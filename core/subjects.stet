// What a rule's subjects can hold, and so which combinations of answers are possible.

part proofs/subjects

import ../search/budget { Budget }
import ../syntax/names { comparison_in }
import ./comparison { Comparison, Value, are_alike, is_allowed_by, is_same_kind, sample_values }
import ./diagram { Cases, Diagram, all_cases, no_cases }
import ./order { Order }
import ./terms { Literal, Term, matches, value_in }

// A variable that's a comparison.
pub data Compared { variable: Size, comparison: Comparison }

// Returns each subject's variables, with the subjects in the order of their first appearance.
pub fn subjects_of(variables: [Text]) -> Map<Text, List<Compared>> {
  claim are_subjects(variables, result)

  var subjects = Map<Text, List<Compared>>()
  for variable, name in variables {
    comparison = comparison_in(name) else continue
    subjects.get_or_insert(comparison.subject, []).push(Compared { variable, comparison })
  }

  subjects
}

// Returns whether the subject of these variables can hold a value.
pub fn is_value_for(own: [Compared], value: Value) -> Bool {
  own.any(each => is_same_kind(each.comparison.constant, value))
    or own.all(each => each.comparison.constant == :null)
}

// Returns the cases that some values of the subjects give. With no comparisons, that's all of them.
pub fn possible_cases(
  edit diagram: Diagram,
  variables: [Text],
  order: Order,
  edit budget: Budget,
) -> Cases {
  proved require order.variables.size == variables.size
  claim diagram.extends(old diagram)
  claim if succeeds {
    diagram.knows(result) and every case: [Bool] {
      diagram.has(result, case) == can_occur(variables, order.by_variable(case))
    }
  }

  subjects = subjects_of(variables)
  names = subjects.keys()
  var possible = all_cases
  for at, subject in reverse names {
    invariant diagram.extends(old diagram) and diagram.knows(possible)
    invariant every case: [Bool] {
      diagram.has(possible, case) == every done in at..names.size {
        can_give(variables, names[done], order.by_variable(case))
      }
    }

    given = cases_of_subject(edit diagram, subjects[subject], order, edit budget)
    prove every case: [Bool] {
      diagram.has(given, case) == can_give(variables, subject, order.by_variable(case))
    } by {
      same_values_give_it(variables, subject, subjects[subject], order.by_variable(case))
    }

    possible = budget.intersection(edit diagram, given, possible)
  }

  prove every case: [Bool] {
    diagram.has(possible, case) == can_occur(variables, order.by_variable(case))
  } by {
    only_subjects_count(variables, names, order.by_variable(case))
  }

  possible
}

fn cases_of_subject(
  edit diagram: Diagram,
  own: [Compared],
  order: Order,
  edit budget: Budget,
) -> Cases {
  claim diagram.extends(old diagram)
  claim if succeeds {
    diagram.knows(result) and every case: [Bool] {
      diagram.has(result, case) == is_given_by_some_value(own, order.by_variable(case))
    }
  }

  samples = sample_values(own.map(each => each.comparison.constant)).keys()
  var set = no_cases
  for at, value in samples {
    invariant diagram.extends(old diagram) and diagram.knows(set)
    invariant every case: [Bool] {
      diagram.has(set, case)
        == any done in 0..at { is_given_by(samples[done], own, order.by_variable(case)) }
    }

    matched = diagram.of_term(answers_for(value, own, order))
    set = budget.union(edit diagram, set, matched)
  }

  prove every case: [Bool] {
    diagram.has(set, case) == is_given_by_some_value(own, order.by_variable(case))
  } by {
    samples_are_enough(own, samples, order.by_variable(case))
  }

  set
}

// Returns the answers that a subject's value gives, as a term about the order's levels.
fn answers_for(value: Value, own: [Compared], order: Order) -> Term {
  claim every case: [Bool] {
    matches(result, case) == is_given_by(value, own, order.by_variable(case))
  }

  var term = own.map(each => {
    Literal { variable: order.levels[each.variable], value: each.comparison.holds(value) }
  })

  term.sort()
  term
}

// The package's claims are written in terms of these definitions.

// A case is possible if each subject can hold a value that gives its comparisons these answers.
pub spec fn can_occur(variables: [Text], case: [Bool]) -> Bool {
  opaque

  every subject: Text { can_give(variables, subject, case) }
}

pub spec fn can_give(variables: [Text], subject: Text, case: [Bool]) -> Bool {
  opaque

  any value: Value {
    can_hold(variables, subject, value) and gives(variables, subject, value, case)
  }
}

// A subject holds a value of any kind that it's compared with, or anything if that's only null.
pub spec fn can_hold(variables: [Text], subject: Text, value: Value) -> Bool {
  is_compared_with_kind = any name in variables {
    comparison_in(name) is some(own)
      and own.subject == subject
      and is_same_kind(own.constant, value)
  }

  is_compared_with_kind or every name in variables {
    if comparison_in(name) is some(own) and own.subject == subject { own.constant == :null }
  }
}

pub spec fn gives(variables: [Text], subject: Text, value: Value, case: [Bool]) -> Bool {
  every variable, name in variables {
    if comparison_in(name) is some(own) and own.subject == subject {
      value_in(case, variable) == own.holds(value)
    }
  }
}
