// Turns a truth table or a tangled condition into a small equivalent rule, using the cases that
// don't matter to simplify it further.

pub module

import scan
import ./core/asking
import ./core/comparison
import ./core/formula as formulas
import ./core/formula/simplify as formula_rules
import ./core/formula/term_list { is_term_list, term_count }
import ./core/formula/variables { lists_in_order, name_count, names_in }
import ./core/number
import ./core/rule as rules
import ./core/terms
import ./core/truth_table as tables
import ./syntax/formula_text
import ./syntax/table_text
import ./syntax/value_text

pub type Formula = formulas.Formula
pub type Form = rules.Form
pub type Literal = terms.Literal
pub type ParseError = scan.ParseError
pub type Rule = rules.Rule

pub type Table = tables.Table
pub type Row = tables.Row
pub type Cell = tables.Cell
pub type Outcome = tables.Outcome
pub type TableError = tables.TableError
pub type Contradiction = tables.Contradiction
pub type Case = tables.Case

pub type Number = number.Number
pub type Value = comparison.Value
pub type ValueError = asking.ValueError

// An effort is how many steps each stage of the search for a shorter rule may take. With any
// effort, even 0, a rule is right and has nothing to spare. A call that gives none gets at least
// this many, which take a fraction of a second.
pub const default_effort: Size = 100_000_000

// Returns the effort for a call that gives none. Finding a term takes a few passes over the input,
// so a fixed effort would find fewer of them in a larger one.
fn effort_for(input_size: Size) -> Size {
  claim result >= default_effort

  max(default_effort, 1000 * input_size)
}

// Reads a formula such as "a and not (b or age >= 18)". README.md lists the operators.
pub fn parse_formula(text: Str) -> Formula fails ParseError { formula_text.parse(text) }

// Reads a table with a heading such as "a b | result" and rows such as "1 - | 0", which may end
// with one such as "else | -".
pub fn parse_table(text: Str) -> Table fails ParseError { table_text.parse(text) }

// Reads a number such as "-4.5", of any length, for `Rule.holds_for`.
pub fn parse_number(text: Str) -> Number fails ParseError { value_text.parse_number(text) }

// Returns a short rule that equals `formula` in every possible case in which `dont_care` is false.
// Its variables are those of both formulas, in the order of their first appearance. With no
// `effort`, it allows 1,000 steps for each name written in them, and at least `default_effort`.
pub fn simplify_formula(
  formula: Formula,
  dont_care: Formula = :constant(false),
  form: Form = :or_of_ands,
  effort: Size? = none,
) -> Rule {
  claim lists_in_order(result.variables, names_in(formula) + names_in(dont_care))
  claim result.form == form
  claim result.agrees_with(case => formulas.required(formula, dont_care, result.variables, case))
  claim result.has_nothing_to_spare(
    case => formulas.required(formula, dont_care, result.variables, case)
  )
  claim if result.is_shortest {
    result.has_no_shorter_rival(
      case => formulas.required(formula, dont_care, result.variables, case)
    )
  }

  claim if is_term_list(formula, form) {
    result.is_no_longer_than(term_count(formula, form), names_in(formula).size)
  }

  steps = effort else effort_for(name_count(formula) + name_count(dont_care))
  formula_rules.simplify(formula, dont_care, form, steps)
}

// Returns a short rule that gives what the table does in every case that matters. It refuses a
// table that gives a possible case as both true and false, leaves one out or has the wrong shape.
// With no `effort`, it allows 1,000 steps for each cell that isn't a dash, and at least
// `default_effort`.
pub fn simplify_table(source: Table, form: Form = :or_of_ands, effort: Size? = none) -> Rule
    fails TableError {
  claim succeeds == tables.is_acceptable(source)
  claim if fails problem { tables.is_real(source, problem) }
  claim if succeeds { result.variables == source.variables and result.form == form }
  claim if succeeds { result.agrees_with(case => tables.required(source, case)) }
  claim if succeeds {
    result.has_nothing_to_spare(case => tables.required(source, case))
  }

  claim if succeeds and result.is_shortest {
    result.has_no_shorter_rival(case => tables.required(source, case))
  }

  claim if succeeds and tables.is_term_list(source, form) {
    result.is_no_longer_than(tables.term_count(source, form), tables.cells_in_terms(source, form))
  }

  tables.simplify(source, form, effort else effort_for(tables.filled_cell_count(source)))
}
