// Reads formulas, and writes rules in a way that reads back as a formula.

import scan { ParseError, Scanner }
import ../core/formula { Formula }
import ../core/rule { Form, Rule }
import ../core/terms { Literal }
import ./names { eat_keyword, read_name, spelled, spelled_as_operand }
import ./opposites { Opposites }

// Each level of parentheses takes stack space, here and in all that walks the formula.
const max_nesting = 500

pub fn parse(text: Str) -> Formula fails ParseError {
  var input = scan.new(text)
  whole = read_formula(edit input) catch TooDeep(_) {
    fail input.error("parentheses are nested more than {max_nesting} deep")
  }

  if input.skip_to_token() is not none { fail input.error("expected an operator or the end") }
  whole
}

// The operator that binds least is `->`, and `a -> b -> c` means `a -> (b -> c)`.
fn read_formula(edit input: Scanner) -> Formula {
  max_depth max_nesting + 1

  var parts = List<Formula>(), last = read_alternatives(edit input)
  while input.eat_token("->") {
    parts.push(:negation(last))
    last = read_alternatives(edit input)
  }

  parts.push(last)
  if parts.size == 1 { parts.remove(0) } else { :any_of(parts) }
}

fn read_alternatives(edit input: Scanner) -> Formula {
  var parts: List<Formula> = [read_requirements(edit input)]
  while input.eat_token("||") or eat_keyword(edit input, "or") {
    parts.push(read_requirements(edit input))
  }

  if parts.size == 1 { parts.remove(0) } else { :any_of(parts) }
}

fn read_requirements(edit input: Scanner) -> Formula {
  var parts: List<Formula> = [read_equivalence(edit input)]
  while input.eat_token("&&") or eat_keyword(edit input, "and") {
    parts.push(read_equivalence(edit input))
  }

  if parts.size == 1 { parts.remove(0) } else { :all_of(parts) }
}

// Reads `a == b` or `a != b`, between yes-or-no operands. `read_name` reads `age == 18`.
fn read_equivalence(edit input: Scanner) -> Formula {
  left = read_negation(edit input)
  is_equality = input.eat_token("==")
  if not is_equality and not input.eat_token("!=") { return left }
  same = Formula.same(left, read_negation(edit input))

  // Python and C disagree about what `a == b == c` means.
  _ = input.skip_to_token()
  next = input.offset()
  if input.eat("==") or input.eat("!=") {
    fail input.error_at(next, "a chain of comparisons needs parentheses")
  }

  if is_equality { same } else { :negation(same) }
}

fn read_negation(edit input: Scanner) -> Formula {
  var is_negated = false
  while input.eat_token("!") or eat_keyword(edit input, "not") { is_negated = not is_negated }
  operand = read_operand(edit input)
  if is_negated { :negation(operand) } else { operand }
}

fn read_operand(edit input: Scanner) -> Formula {
  if input.eat_token("(") {
    inner = read_formula(edit input)
    if not input.eat_token(")") {
      fail input.error("expected an operator or a closing parenthesis")
    }

    return inner
  }

  if read_name(edit input) is some(name) { return :variable(name) }
  if eat_keyword(edit input, "true") { return :constant(true) }
  if eat_keyword(edit input, "false") { return :constant(false) }
  fail input.error("expected a variable, true, false or an opening parenthesis")
}

table spelling(form: Form) -> (Str, Str, Bool) {
  :or_of_ands => (" or ", " and ", false)
  :and_of_ors => (" and ", " or ", true)
}

// Returns text such as "(a and not b) or c".
pub fn write(rule: Rule) -> Text {
  (between_terms, between_literals, value_if_empty) = spelling(rule.form)
  if rule.terms.is_empty() { return "{value_if_empty}" }

  opposites = Opposites.new(rule)
  parts = rule.terms.map(term => {
    if term.is_empty() { return "{not value_if_empty}" }
    literals = term.map(literal => {
      opposites.name_for(literal, term) else write_literal(literal, rule.variables)
    })

    text = literals.join(between_literals)
    if term.size > 1 and rule.terms.size > 1 { "({text})" } else { text }
  })

  parts.join(between_terms)
}

fn write_literal(literal: Literal, variables: [Text]) -> Text {
  name = variables[literal.variable]
  if literal.value { spelled(name) } else { "not {spelled_as_operand(name)}" }
}
