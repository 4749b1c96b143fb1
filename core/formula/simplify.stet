// Finds the rule for a formula.

import ../formula { Formula, required }
import ../pipeline { prepare, rules_carry_over }
import ../rule { Form, Rule }
import ./cases { goal_of, same_case_is_required_alike }
import ./groups { groups_of }
import ./term_list { is_term_list, term_count, written_terms }
import ./variables { lists_in_order, name_count, names_in, variables_of }

// The rule's variables are those of both formulas, in the order of their first appearance.
pub fn simplify(formula: Formula, dont_care: Formula, form: Form, effort: Size) -> Rule {
  claim lists_in_order(result.variables, names_in(formula) + names_in(dont_care))
  claim result.form == form
  claim result.agrees_with(case => required(formula, dont_care, result.variables, case))
  claim result.has_nothing_to_spare(case => required(formula, dont_care, result.variables, case))
  claim if result.is_shortest {
    result.has_no_shorter_rival(case => required(formula, dont_care, result.variables, case))
  }

  claim if is_term_list(formula, form) {
    result.is_no_longer_than(term_count(formula, form), names_in(formula).size)
  }

  variables = variables_of(formula, dont_care)
  prepared = prepare(
    variables,
    name_count(formula) + name_count(dont_care),
    () => groups_of(formula, dont_care, variables),
    (edit diagram, order, edit budget) => {
      goal_of(edit diagram, formula, dont_care, variables, order, edit budget)
    },
  )

  names = prepared.order.arrange(variables)
  proof same_case_is_required_alike(formula, dont_care, variables, names, prepared.order)
  proof rules_carry_over(prepared, case => required(formula, dont_care, variables, case))
  written = written_terms(formula, form, names)
  prepared.simplify(variables, written, form, effort)
}
