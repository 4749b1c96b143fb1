// Finds a cheap cover of a chart: a greedy one first, and then better ones by branch and bound for
// as long as the budget lasts.

import ./budget { Budget, OutOfSteps }
import ./chart { Chart, Column }

// `is_cheapest` says that the search finished, so no cover costs less.
pub data Cover { columns: List<Column>, is_cheapest: Bool }

pub fn find_cover(take chart: Chart, effort: Size) -> Cover {
  var budget = Budget.new(effort), columns = List<Column>(), is_cheapest = true

  // A chart that's only partly reduced is just slower to search.
  chart.reduce(edit columns, edit budget) catch OutOfSteps(_) {}

  // Small parts go first, so that a large one can't starve them.
  for part in independent_parts(chart).sorted_by(part => part.rows.size) {
    var best = greedy_cover(part)
    improve(part, [], edit best, edit budget) catch OutOfSteps(_) { is_cheapest = false }
    columns.append(best)
  }

  Cover { columns, is_cheapest }
}

// Replaces `best` with the cheapest cover that starts with `chosen`, if that costs less.
fn improve(
  take chart: Chart,
  take chosen: List<Column>,
  edit best: List<Column>,
  edit budget: Budget,
) {
  loop {
    chart.reduce(edit chosen, edit budget)
    if cost_of(chosen) + lower_bound(chart) >= cost_of(best) { return }
    if chart.rows.is_empty() {
      best = chosen
      return
    }

    column = worths(chart).find_max_by(worth => worth) else panic("a row has a column")

    // allow(may-not-terminate): Each level has fewer columns, and spends from the budget.
    improve(
      chart.after_choosing([column]),
      copy chosen + [chart.columns[column]],
      edit best,
      edit budget,
    )
    chart = chart.after_rejecting(column)
  }
}

fn cost_of(columns: [Column]) -> Int { columns.sum(column => column.cost) }

// Rows that share no column each need one of their own.
fn lower_bound(chart: Chart) -> Int {
  var is_taken = List.filled(chart.columns.size, false), bound = 0
  for row in chart.rows.sorted_by(row => row.size) {
    if row.any(column => is_taken[column]) { continue }
    for column in row { is_taken[column] = true }
    bound += row.map(column => chart.columns[column].cost).min() else panic("a row has a column")
  }

  bound
}

// A column is worth more for covering a row that few others do.
fn worth_of(row: [Size]) -> F64 { 1.0 / F64(row.size) }

fn worths(chart: Chart) -> List<F64> {
  var totals = List.filled(chart.columns.size, 0.0)
  for row in chart.rows {
    for column in row { totals[column] += worth_of(row) }
  }

  totals
}

data Offer { column: Size, worth: F64, cost: Int }

fn is_better(a: Offer, b: Offer) -> Bool {
  if a.worth != b.worth { a.worth > b.worth } else { (a.cost, a.column) < (b.cost, b.column) }
}

// Keeps taking the column that's worth the most. A column's worth only ever falls, so it's only
// brought up to date when it reaches the top of the heap.
fn greedy_cover(chart: Chart) -> List<Column> {
  rows_of = chart.rows_by_column()
  var offers = Heap<Offer>()
  for column, worth in worths(chart) {
    offers.push(Offer { column, worth, cost: chart.columns[column].cost }, is_better)
  }

  var is_covered = List.filled(chart.rows.size, false), chosen = List<Column>()
  while offers.pop(is_better) is some(offer) {
    var worth = 0.0
    for row in rows_of[offer.column] {
      if not is_covered[row] { worth += worth_of(chart.rows[row]) }
    }

    if worth == 0.0 { continue }
    if worth < offer.worth {
      offers.push(Offer { ..offer, worth }, is_better)
      continue
    }

    for row in rows_of[offer.column] { is_covered[row] = true }
    chosen.push(chart.columns[offer.column])
  }

  chosen
}

// Splits a chart into charts that share no rows or columns.
fn independent_parts(chart: Chart) -> List<Chart> {
  rows_of = chart.rows_by_column()
  var is_placed = List.filled(chart.rows.size, false), parts = List<Chart>()
  for first in 0..chart.rows.size {
    if is_placed[first] { continue }
    is_placed[first] = true
    var waiting: List<Size> = [first], moved_to = Map<Size, Size>()
    var part = Chart { columns: [], rows: [] }
    while waiting.pop() is some(row) {
      for column in chart.rows[row] {
        if moved_to.has(column) { continue }
        moved_to[column] = part.columns.size
        part.columns.push(chart.columns[column])
        for other in rows_of[column] {
          if not replace(edit is_placed[other], true) { waiting.push(other) }
        }
      }

      part.rows.push(chart.rows[row].map(column => moved_to[column]).sorted())
    }

    parts.push(part)
  }

  parts
}
