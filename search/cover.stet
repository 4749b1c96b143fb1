// Finds a cheap cover of a chart: a greedy one first, and then better ones by branch and bound for
// as long as the budget lasts.

part proofs/cover

import ./budget { Budget, OutOfSteps }
import ./chart {
  Chart, Column, Picks, are_distinct, cost_in, fewer_cost_less, is_flagged, total_cost,
}

// `is_cheapest` says that the search finished, so no cover costs less.
pub data Cover { columns: List<Column>, is_cheapest: Bool }

pub fn find_cover(take chart: Chart, effort: Size) -> Cover {
  proved require chart.is_sound()
  claim every column in result.columns { (old chart).columns.has(column) }
  claim if result.is_cheapest { (old chart).costs_at_least(total_cost(result.columns)) }

  var budget = Budget.new(effort), columns = List<Column>(), is_cheapest = true

  // A chart that's only partly reduced is just slower to search.
  chart.reduce(edit columns, edit budget) catch OutOfSteps(_) {}

  // Small parts go first, so that a large one can't starve them.
  parts = independent_parts(chart).sorted_by(part => part.rows.size)
  spec essential = total_cost(columns)
  prove are_parts_of(parts, chart)
  for at, part in parts {
    invariant every picks: Picks {
      if is_cheapest and chart.is_covered_by(picks) {
        total_cost(columns) <= essential + cost_in_parts(parts[..at], picks)
      }
    }

    var best = greedy_cover(part)
    improve(part, [], edit best, edit budget) catch OutOfSteps(_) { is_cheapest = false }
    columns.append(best)
  }

  Cover { columns, is_cheapest }
}

// Replaces `best` with the cheapest cover that starts with `chosen`, if that costs less.
fn improve(
  take chart: Chart,
  take chosen: List<Column>,
  edit best: List<Column>,
  edit budget: Budget,
) {
  proved require chart.is_sound()
  claim total_cost(best) <= total_cost(old best)
  claim every column in best {
    (old best).has(column) or (old chosen).has(column) or (old chart).columns.has(column)
  }

  claim if succeeds {
    (old chart).costs_at_least(total_cost(best) - total_cost(old chosen))
  }

  loop {
    invariant chart.comes_from(old chart) and total_cost(best) <= total_cost(old best)
    invariant every column in chosen { (old chosen).has(column) or (old chart).columns.has(column) }
    invariant every column in best {
      (old best).has(column) or (old chosen).has(column) or (old chart).columns.has(column)
    }

    invariant keeps_cheap_covers(
      chart,
      old chart,
      total_cost(chosen) - total_cost(old chosen),
      total_cost(best) - total_cost(old chosen),
    )

    chart.reduce(edit chosen, edit budget)
    spec paid = total_cost(chosen) - total_cost(old chosen)
    spec limit = total_cost(best) - total_cost(old chosen)
    prove keeps_cheap_covers(chart, old chart, paid, limit)
    if cost_of(chosen) + lower_bound(chart) >= cost_of(best) { return }
    if chart.rows.is_empty() {
      best = chosen
      return
    }

    column = worths(chart).find_max_by(worth => worth) else panic("a row has a column")

    // allow(may-not-terminate): Each level has fewer columns, and spends from the budget.
    improve(
      chart.after_choosing([column]),
      copy chosen + [chart.columns[column]],
      edit best,
      edit budget,
    )
    spec before = chart
    prove every picks: Picks {
      if chart.is_covered_by(picks) and chart.is_picked(column, picks) {
        total_cost(chosen) + cost_in(chart.columns, picks) >= total_cost(best)
      }
    }

    chart = chart.after_rejecting(column)
    prove keeps_cheap_covers(chart, before, 0, total_cost(best) - total_cost(chosen))
  }
}

fn cost_of(columns: [Column]) -> Int { columns.sum(column => column.cost) }

// Rows that share no column each need one of their own.
fn lower_bound(chart: Chart) -> Int {
  proved require chart.is_sound()
  claim result >= 0 and chart.costs_at_least(result)

  var is_taken = List.filled(chart.columns.size, false), bound = 0
  for row in chart.rows.sorted_by(row => row.size) {
    invariant every picks: Picks {
      if chart.is_covered_by(picks) { cost_among(chart.columns, is_taken, picks) >= bound }
    }

    if row.any(column => is_taken[column]) { continue }
    spec before = is_taken
    for column in row { is_taken[column] = true }

    cheapest = row.map(column => chart.columns[column].cost).min() else panic("a row has a column")
    proof row_adds_its_cheapest(chart, row, before, is_taken, cheapest)
    bound += cheapest
  }

  bound
}

// A column is worth more for covering a row that few others do.
fn worth_of(row: [Size]) -> F64 { 1.0 / F64(row.size) }

fn worths(chart: Chart) -> List<F64> {
  var totals = List.filled(chart.columns.size, 0.0)
  for row in chart.rows {
    for column in row { totals[column] += worth_of(row) }
  }

  totals
}

data Offer { column: Size, worth: F64, cost: Int }

fn is_better(a: Offer, b: Offer) -> Bool {
  if a.worth != b.worth { a.worth > b.worth } else { (a.cost, a.column) < (b.cost, b.column) }
}

// Keeps taking the column that's worth the most. A column's worth only ever falls, so it's only
// brought up to date when it reaches the top of the heap.
fn greedy_cover(chart: Chart) -> List<Column> {
  claim every column in result { chart.columns.has(column) }

  rows_of = chart.rows_by_column()
  var offers = Heap<Offer>()
  for column, worth in worths(chart) {
    offers.push(Offer { column, worth, cost: chart.columns[column].cost }, is_better)
  }

  var is_covered = List.filled(chart.rows.size, false), chosen = List<Column>()
  while offers.pop(is_better) is some(offer) {
    var worth = 0.0
    for row in rows_of[offer.column] {
      if not is_covered[row] { worth += worth_of(chart.rows[row]) }
    }

    if worth == 0.0 { continue }
    if worth < offer.worth {
      offers.push(Offer { ..offer, worth }, is_better)
      continue
    }

    for row in rows_of[offer.column] { is_covered[row] = true }
    chosen.push(chart.columns[offer.column])
  }

  chosen
}

// Splits a chart into charts that share no rows or columns.
fn independent_parts(chart: Chart) -> List<Chart> {
  proved require chart.is_sound()
  claim are_parts_of(result, chart)

  rows_of = chart.rows_by_column()
  var is_placed = List.filled(chart.rows.size, false), parts = List<Chart>()
  spec var used: [Column] = []
  for first in 0..chart.rows.size {
    invariant every picks: Picks { cost_in_parts(parts, picks) == cost_in(used, picks) }

    // No column is in two parts, so the parts together cost no more than the chart.
    invariant are_distinct(used) and every column in used { chart.columns.has(column) }
    invariant every column in used { is_used_up(chart, is_placed, column) }

    if is_placed[first] { continue }
    part = part_around(chart, rows_of, first, edit is_placed)
    spec used = used + part.columns
    parts.push(part)
  }

  prove every picks: Picks { cost_in(used, picks) <= cost_in(chart.columns, picks) } by {
    fewer_cost_less(used, chart.columns, picks)
  }

  parts
}

// Returns a row and all the others that are linked to it by columns, and marks them as placed.
fn part_around(chart: Chart, rows_of: [List<Size>], first: Size, edit is_placed: [Bool]) -> Chart {
  proved require chart.is_sound() and chart.is_indexed_by(rows_of)
  proved require is_placed.size == chart.rows.size and not is_flagged(is_placed, first)
  claim is_part_of(result, chart)
  claim includes(is_placed, old is_placed)
  claim every column in result.columns {
    is_used_up(chart, is_placed, column) and not is_used_up(chart, old is_placed, column)
  }

  is_placed[first] = true
  var waiting: List<Size> = [first], moved_to = Map<Size, Size>()
  var part = Chart { columns: [], rows: [] }
  while waiting.pop() is some(row) {
    invariant every each in waiting { not is_flagged(old is_placed, each) }
    invariant every picks: Picks {
      if chart.is_covered_by(picks) { part.is_covered_by(picks) }
    }

    spec start = part
    for at, column in chart.rows[row] {
      invariant includes(is_placed, old is_placed)
      invariant are_moved(chart, moved_to, part.columns)
      invariant every each in part.columns {
        is_used_up(chart, is_placed, each) and not is_used_up(chart, old is_placed, each)
      }

      invariant part.rows == start.rows and start.columns.is_prefix_of(part.columns)
      invariant every each in chart.rows[row][..at] { moved_to.has(each) }

      if moved_to.has(column) { continue }
      moved_to[column] = part.columns.size
      part.columns.push(chart.columns[column])
      spec earlier = is_placed
      for done, other in rows_of[column] {
        invariant includes(is_placed, earlier)
        invariant every each in waiting { not is_flagged(old is_placed, each) }
        invariant every each in rows_of[column][..done] { is_flagged(is_placed, each) }

        if not replace(edit is_placed[other], true) { waiting.push(other) }
      }

      prove is_used_up(chart, is_placed, chart.columns[column])
      prove not is_used_up(chart, old is_placed, chart.columns[column])
    }

    new_row = chart.rows[row].map(column => moved_to[column]).sorted()
    prove every picks: Picks {
      if chart.is_covered_by(picks) {
        any column in new_row { part.is_picked(column, picks) }
      }
    }

    part.rows.push(new_row)
  }

  part
}
