// Why a table means the same with its variables in another order.

part of truth_table

proof fn only_values_count(source: Table, a: [Bool], b: [Bool]) {
  require every variable: Size { value_in(a, variable) == value_in(b, variable) }
  claim required(source, a) == required(source, b)
    and is_acceptable_case(source, a) == is_acceptable_case(source, b)
}

proof fn same_case_is_required_alike(source: Table, order: Order) {
  claim every by_level: [Bool], case: [Bool] {
    if order.is_same_case(by_level, case) {
      required(source, order.by_variable(by_level)) == required(source, case)
    }
  } by {
    only_values_count(source, order.by_variable(by_level), case)
  }
}
