import random

const column_count = 10

// Each row has two or three columns, which leaves many charts with cycles to search.
fn random_chart(seed: u32) -> Chart {
  var rng = random.new(seed)
  columns = List.filled_by(column_count, id => Column { id, cost: 2 + rng.below(3) })
  rows = List.filled_by(rng.below(25), _ => {
    Set.of(List.filled_by(3, _ => Size(rng.below(column_count)))).keys().sorted()
  })

  Chart { columns, rows }
}

fn is_cover(chart: Chart, columns: [Column]) -> Bool {
  chart.rows.all(row => columns.any(column => row.has(column.id)))
}

fn lowest_cost(chart: Chart) -> Int {
  var lowest = Int.max_value()
  for subset in 0..1 << column_count {
    columns = chart.columns.filter(column => (subset >> column.id) & 1 == 1)
    if is_cover(chart, columns) { lowest = min(lowest, cost_of(columns)) }
  }

  lowest
}

test "a cover is as cheap as the best subset of the columns" {
  chart = random_chart(u32(each(0..300)))
  cover = find_cover(chart, 1_000_000)
  expect is_cover(chart, cover.columns) and cover.is_cheapest
  expect cost_of(cover.columns) == lowest_cost(chart)
}

test "a search that's cut short still covers, and doesn't overstate its result" (
  seed: u32,
  effort: u16,
) {
  chart = random_chart(seed)
  cover = find_cover(chart, effort)
  expect is_cover(chart, cover.columns)
  if cover.is_cheapest { expect cost_of(cover.columns) == lowest_cost(chart) }
}

test "separate cycles are searched separately" {
  var rows = List<List<Size>>()
  for first in 0..300 by 3 {
    rows.append([[first, first + 1], [first + 1, first + 2], [first, first + 2]])
  }

  chart = Chart { columns: List.filled_by(300, id => Column { id, cost: 1 }), rows }
  cover = find_cover(chart, 1_000_000)
  expect cover.columns.size == 200 and cover.is_cheapest
}
