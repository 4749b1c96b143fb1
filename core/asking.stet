// Turns real values into a case. `values` has those of subjects, and `answers` those of plain
// variables. They're kept apart because one name can be both.

import ../syntax/names { comparison_in, spelled }
import ./comparison { Value }
import ./subjects {
  can_give, can_hold, can_occur, is_value_for, own_variables_decide, subjects_of, value_shows_it,
}
import ./terms { value_in }

pub type ValueError =
  | missing_value(Text)   // The terms use this subject.
  | missing_answer(Text)  // The terms use this plain variable.
  | wrong_kind(Text)      // This subject can't hold the value that it was given.

pub ValueError is Shown {
  fn text(self) -> Text {
    match self {
      :missing_value(subject) => "the rule needs a value for {subject}"
      :missing_answer(name) => "the rule needs a yes or no for {spelled(name)}"
      :wrong_kind(subject) => "{subject} was given a kind of value that it's never compared with"
    }
  }
}

// Returns an answer for each variable. One that's unused and has no value gets false.
pub fn case_for(
  variables: [Text],
  is_used: [Bool],
  values: Map<Text, Value>,
  answers: Map<Text, Bool>,
) -> List<Bool> fails ValueError {
  require is_used.size == variables.size
  claim succeeds == are_acceptable(variables, is_used, values, answers)
  claim if fails problem {
    is_first_problem(problem, variables, is_used, values, answers)
  }

  claim if succeeds {
    result.size == variables.size and every variable, name in variables {
      if is_used[variable] { given_answer(name, values, answers) == result[variable] }
    }
  }

  subjects = subjects_of(variables)
  var case = List<Bool>()
  for variable, name in variables {
    invariant case.size == variable
    invariant every done in 0..variable {
      problem_with(done, variables, is_used, values, answers) is none
    }

    invariant every done in 0..variable {
      if is_used[done] { given_answer(variables[done], values, answers) == case[done] }
    }

    if comparison_in(name) is some(comparison) {
      subject = comparison.subject
      if values.get(subject) is some(value) {
        proof own_variables_decide(variables, subject, subjects[subject], value, case)
        if not is_value_for(subjects[subject], value) { fail :wrong_kind(subject) }
        case.push(comparison.holds(value))
      } else {
        if subjects[subject].any(own => is_used[own.variable]) { fail :missing_value(subject) }
        case.push(false)
      }
    } else {
      if is_used[variable] and not answers.has(name) { fail :missing_answer(name) }
      case.push(answers.get(name) == true)
    }
  }

  case
}

// The claims above are written in terms of these definitions.

// The case has the answers that these values give, and any answers where they give none.
pub spec fn is_case_for(
  variables: [Text],
  values: Map<Text, Value>,
  answers: Map<Text, Bool>,
  case: [Bool],
) -> Bool {
  every variable, name in variables {
    if given_answer(name, values, answers) is some(answer) { value_in(case, variable) == answer }
  }
}

spec fn given_answer(name: Text, values: Map<Text, Value>, answers: Map<Text, Bool>) -> Bool? {
  comparison = comparison_in(name) else return answers.get(name)
  comparison.holds(try values.get(comparison.subject))
}

pub spec fn are_acceptable(
  variables: [Text],
  is_used: [Bool],
  values: Map<Text, Value>,
  answers: Map<Text, Bool>,
) -> Bool {
  every at in 0..variables.size {
    problem_with(at, variables, is_used, values, answers) is none
  }
}

pub spec fn is_first_problem(
  problem: ValueError,
  variables: [Text],
  is_used: [Bool],
  values: Map<Text, Value>,
  answers: Map<Text, Bool>,
) -> Bool {
  any at in 0..variables.size {
    problem_with(at, variables, is_used, values, answers) == problem and every earlier in 0..at {
      problem_with(earlier, variables, is_used, values, answers) is none
    }
  }
}

spec fn problem_with(
  variable: Int,
  variables: [Text],
  is_used: [Bool],
  values: Map<Text, Value>,
  answers: Map<Text, Bool>,
) -> ValueError? {
  name = try variables.get(variable)
  comparison = comparison_in(name) else {
    is_missing = value_in(is_used, variable) and not answers.has(name)
    return if is_missing { :missing_answer(name) } else { none }
  }

  subject = comparison.subject
  if values.get(subject) is some(value) {
    return if can_hold(variables, subject, value) { none } else { :wrong_kind(subject) }
  }

  is_needed = any at, other in variables {
    comparison_in(other) is some(own) and own.subject == subject and value_in(is_used, at)
  }

  if is_needed { :missing_value(subject) } else { none }
}

// No values that the subjects can hold are ever written off as impossible.
pub proof fn real_values_give_a_possible_case(
  variables: [Text],
  values: Map<Text, Value>,
  answers: Map<Text, Bool>,
  case: [Bool],
) {
  require is_case_for(variables, values, answers, case)
  require every name in variables {
    if comparison_in(name) is some(own) {
      values.get(own.subject) is some(value) and can_hold(variables, own.subject, value)
    }
  }

  claim can_occur(variables, case)

  prove every subject: Text { can_give(variables, subject, case) } by {
    value_shows_it(variables, subject, values.get(subject) else Value.null, case)
  }
}
