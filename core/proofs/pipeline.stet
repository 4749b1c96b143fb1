// Why a rule for what was prepared is also one for the input that it came from.

part of pipeline

// A case that's turned into levels is in the same sets as any other with those values.
proof fn levels_ask_the_same(prepared: Prepared) {
  spec order = prepared.order
  spec diagram = prepared.diagram
  spec goal = prepared.goal

  claim every by_level: [Bool], case: [Bool] {
    if order.is_same_case(by_level, case) {
      required_by(diagram, goal, by_level) == prepared.required(case)
    }
  } by {
    only_values_count(diagram, goal.wanted, by_level, order.by_level(case))

    // The same goes for the unwanted cases.
    only_values_count(diagram, goal.unwanted, by_level, order.by_level(case))
  }
}

pub proof fn rules_carry_over(prepared: Prepared, required: fn([Bool]) -> Bool?) {
  require every case: [Bool] { prepared.required(case) == required(case) }
  claim every rule: Rule {
    if prepared.is_answered_by(rule) {
      rule.agrees_with(required)
        and rule.has_nothing_to_spare(required)
        and if rule.is_shortest { rule.has_no_shorter_rival(required) }
    }
  }
}
