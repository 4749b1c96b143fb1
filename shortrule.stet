// Turns a truth table or a tangled condition into a small equivalent rule, using the cases that
// don't matter to simplify it further.

pub module

import scan
import ./core/formula as formulas
import ./core/rule as rules
import ./core/terms
import ./syntax/formula_text

pub type Formula = formulas.Formula
pub type Form = rules.Form
pub type Literal = terms.Literal
pub type ParseError = scan.ParseError
pub type Rule = rules.Rule

// Reads a formula such as "a and not (b or c)". README.md lists the operators.
pub fn parse_formula(text: Str) -> Formula fails ParseError { formula_text.parse(text) }

// Returns a short rule that equals `formula` in every case in which `dont_care` is false. Its
// variables are those of both formulas, in the order of their first appearance.
pub fn simplify_formula(
  formula: Formula,
  dont_care: Formula = :constant(false),
  form: Form = :or_of_ands,
) -> Rule {
  claim formulas.has_names(result.variables, formula)
  claim formulas.has_names(result.variables, dont_care)
  claim result.form == form
  claim result.agrees_with(case => formulas.required(formula, dont_care, result.variables, case))
  claim result.has_nothing_to_spare(
    case => formulas.required(formula, dont_care, result.variables, case)
  )

  formulas.simplify(formula, dont_care, form)
}
