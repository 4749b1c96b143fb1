import ./core/helpers { evaluate, every_case, term_of }
import ./tests/shorthands { simplified }

const a = Formula.variable("a")
const b = Formula.variable("b")
const c = Formula.variable("c")

test "a variable that makes no difference is listed as irrelevant" {
  rule = simplify_formula(parse_formula("a and b or a and not b"))
  expect rule.variables == ["a", "b"] and rule.terms == [term_of("1-")]
  expect rule.irrelevant() == ["b"]
}

test "variables come once each, as they first appear in the formula and then in `dont_care`" {
  formula = parse_formula("z and (m == not b) or z -> B")
  rule = simplify_formula(formula, dont_care: parse_formula("y and m and a"))
  expect rule.variables == ["z", "m", "b", "B", "y", "a"]
}

test "cases that don't matter shorten a rule" {
  expect simplified("a and b", dont_care: "a and not b") == "a"
}

test "a rule comes in either form" {
  expect simplified("a or b and not c") == "a or (b and not c)"
  expect simplified("a or b and not c", form: :and_of_ors) == "(a or b) and (a or not c)"
  expect simplified("`x > 1` and `x > y`", form: each(Form.all)) == "x > 1 and `x > y`"
}

test "a comparison prints without backticks if it reads back as the same name" {
  expect simplified("not age>=65 and `n == 3.0`") == "age < 65 and n == 3.0"
  text = each("`age>=65`", "not `age  >= 65`", "not `null`", "s == \"a`b\"\"\"")
  expect simplified(text) == text
}

test "a refusal shows each comparison in parentheses" {
  case = Case { variables: ["age >= 18", "member", "n<1"], values: [true, false, true] }
  expect case.text() == "[(age >= 18)=1 member=0 `n<1`=1]"
}

test "a rule that's always the same is a constant" {
  form = each(Form.all)
  expect simplified("a or not a", form: form) == "true"
  expect simplified("a and not a", form: form) == "false"
}

test "if no case matters, a rule has no terms" {
  expect simplified("a", dont_care: "true") == "false"
  expect simplified("a", form: :and_of_ors, dont_care: "true") == "true"
}

test "a table's text becomes a rule, unless it contradicts itself" {
  expect simplify_table(parse_table("a b | x\n1 1 | 1\n0 - | 0\nelse | -")).text() == "a"
  expect simplify_table(parse_table("a b | x\n1 - | 1\n- - | 0")) fails :contradiction(_)
}

test effort_for {
  0         => 100_000_000
  100_000   => 100_000_000
  100_001   => 100_001_000
  2_000_000 => 2_000_000_000
}

test "an input's size is its names with their repeats, or its cells that aren't dashes" {
  expect name_count(parse_formula("a and not (a == b) or true -> c")) == 4
  expect name_count(parse_formula("n > 1 or n == null")) == 2
  expect tables.filled_cell_count(parse_table("a b | x\n1 1 | 1\n0 - | -\nelse | 0")) == 3
}

// A generated formula is built by steps on a stack, so that its few names come up repeatedly.
type Name = p | q | r | s | t
type Step = push(Name) | push_constant(Bool) | negate | join_all | join_any | compare

fn formula_of(steps: [Step]) -> Formula {
  var stack = List<Formula>()
  for step in steps {
    stack.push(match step {
      :push(name) => :variable(name.name)
      :push_constant(value) => :constant(value)
      :negate => :negation(stack.pop() else a)
      :join_all => :all_of([stack.pop() else a, stack.pop() else b])
      :join_any => :any_of([stack.pop() else b, stack.pop() else c])
      :compare => :same(stack.pop() else c, stack.pop() else a)
    })
  }

  :any_of(stack)
}

test "a rule and its text agree with the formula wherever that matters" (
  steps: List<Step>,
  ignored: List<Step>,
  form: Form,
) {
  formula = formula_of(steps)
  dont_care = formula_of(ignored)
  rule = simplify_formula(formula, dont_care, form)
  reread = parse_formula(rule.text())
  for case in every_case(rule.variables.size) {
    if evaluate(dont_care, rule.variables, case) { continue }
    expect rule.holds(case) == evaluate(formula, rule.variables, case)
    expect rule.holds(case) == evaluate(reread, rule.variables, case)
  }
}

test "a rule's terms come shortest first, whatever the effort" (
  steps: List<Step>,
  ignored: List<Step>,
  form: Form,
  effort: u16,
) {
  rule = simplify_formula(formula_of(steps), formula_of(ignored), form, effort)
  expect rule.terms.map(term => term.size).is_sorted()
}

test "a small input gets the same rule each time, and with no effort as with the default one" (
  steps: List<Step>,
  ignored: List<Step>,
  form: Form,
) {
  formula = formula_of(steps)
  dont_care = formula_of(ignored)
  rule = simplify_formula(formula, dont_care, form)
  expect simplify_formula(formula, dont_care, form) == rule
  expect simplify_formula(formula, dont_care, form, default_effort) == rule
}

test "a short term goes ahead of longer ones with earlier variables" {
  expect simplified("a and b and c or d and e or f") == "f or (d and e) or (a and b and c)"
  expect simplified("(a or b or c) and (d or e) and f", form: :and_of_ors)
    == "f and (d or e) and (a or b or c)"
}

test "if every case matters, the irrelevant variables are those that never change the answer" (
  steps: List<Step>,
  form: Form,
) {
  formula = formula_of(steps)
  rule = simplify_formula(formula, form: form)
  for variable, name in rule.variables {
    matters = every_case(rule.variables.size).any(case => {
      var flipped = copy case
      flipped[variable] = not case[variable]
      evaluate(formula, rule.variables, case) != evaluate(formula, rule.variables, flipped)
    })

    expect rule.irrelevant().has(name) == not matters
  }
}
