fn chart_of(costs: [Int], rows: [List<Size>]) -> Chart {
  Chart { columns: List.filled_by(costs.size, id => Column { id, cost: costs[id] }), rows }
}

fn essential_ids(edit chart: Chart) -> List<Size> {
  var budget = Budget.new(10_000), chosen = List<Column>()
  chart.reduce(edit chosen, edit budget)
  chosen.map(column => column.id)
}

test "a column that's alone in a row is taken, and a cycle is left for the search" {
  var chart = chart_of([1, 1, 1, 1], [[0], [0, 1], [0], [1, 2], [2, 3], [1, 3]])
  expect essential_ids(edit chart) == [0]
  expect chart.columns.map(column => column.id) == [1, 2, 3]
  expect chart.rows == [[0, 1], [1, 2], [0, 2]]
}

test "of two columns with the same rows, the cheaper one is taken" {
  var chart = chart_of([5, 3, 3], [[0, 1, 2], [0, 1, 2]])
  expect essential_ids(edit chart) == [2]
  expect chart.rows.is_empty()
}

test "a row that has all of another's columns is dropped" {
  var chart = chart_of([1, 1, 1], [[0, 1, 2], [0, 1], [1, 2], [0, 2]])
  expect essential_ids(edit chart).is_empty()
  expect chart.rows == [[0, 1], [1, 2], [0, 2]]
}

test "reducing stops when the budget runs out" {
  var chart = chart_of([1], [[0]]), budget = Budget.new(0), chosen = List<Column>()
  expect chart.reduce(edit chosen, edit budget) fails _
}
