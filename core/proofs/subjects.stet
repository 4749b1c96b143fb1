// Why the cases that the sample values give are just the possible ones.

part of subjects

// These are the subject's variables, and it has no others.
spec fn are_compared(variables: [Text], subject: Text, own: [Compared]) -> Bool {
  (every each in own {
    each.variable < variables.size
      and comparison_in(variables[each.variable]) == each.comparison
      and each.comparison.subject == subject
  })
    and every variable, name in variables {
      if comparison_in(name) is some(comparison) and comparison.subject == subject {
        any each in own { each.variable == variable }
      }
    }
}

spec fn are_subjects(variables: [Text], subjects: Map<Text, List<Compared>>) -> Bool {
  (every subject, own in subjects { are_compared(variables, subject, own) })
    and every name in variables {
      if comparison_in(name) is some(own) { subjects.has(own.subject) }
    }
}

spec fn constants_of(own: [Compared]) -> [Value] { own.map(each => each.comparison.constant) }

spec fn is_given_by(value: Value, own: [Compared], case: [Bool]) -> Bool {
  every each in own {
    value_in(case, each.variable) == each.comparison.holds(value)
  }
}

spec fn is_given_by_some_value(own: [Compared], case: [Bool]) -> Bool {
  opaque

  any value: Value {
    is_allowed_by(constants_of(own), value) and is_given_by(value, own, case)
  }
}

pub proof fn own_variables_decide(
  variables: [Text],
  subject: Text,
  own: [Compared],
  value: Value,
  case: [Bool],
) {
  require are_compared(variables, subject, own)
  claim can_hold(variables, subject, value) == is_allowed_by(constants_of(own), value)
  claim gives(variables, subject, value, case) == is_given_by(value, own, case)
}

proof fn samples_are_enough(own: [Compared], samples: [Value], case: [Bool]) {
  spec constants = constants_of(own)

  require every sample in samples { is_allowed_by(constants, sample) }
  require every value: Value {
    if is_allowed_by(constants, value) {
      any sample in samples { are_alike(value, sample, constants) }
    }
  }

  claim is_given_by_some_value(own, case)
    == any sample in samples { is_given_by(sample, own, case) }
}

proof fn only_subjects_count(variables: [Text], subjects: [Text], case: [Bool]) {
  require every name in variables {
    if comparison_in(name) is some(own) { subjects.has(own.subject) }
  }

  claim can_occur(variables, case)
    == every subject in subjects { can_give(variables, subject, case) }

  prove every subject: Text {
    if not subjects.has(subject) { can_give(variables, subject, case) }
  } by {
    value_shows_it(variables, subject, :null, case)
  }
}

proof fn same_values_give_it(variables: [Text], subject: Text, own: [Compared], case: [Bool]) {
  require are_compared(variables, subject, own)
  claim is_given_by_some_value(own, case) == can_give(variables, subject, case)
}

pub proof fn value_shows_it(variables: [Text], subject: Text, value: Value, case: [Bool]) {
  require can_hold(variables, subject, value), gives(variables, subject, value, case)
  claim can_give(variables, subject, case)
}

pub proof fn same_answers_occur_alike(variables: [Text], a: [Bool], b: [Bool]) {
  require every variable: Size { value_in(a, variable) == value_in(b, variable) }
  claim can_occur(variables, a) == can_occur(variables, b)

  // The same values give both cases.
  prove every subject: Text, value: Value {
    gives(variables, subject, value, a) == gives(variables, subject, value, b)
  }
}
