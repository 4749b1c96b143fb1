// A covering problem: choose columns, as cheaply as possible, so that every row has one of them.

import ./budget { Budget }

// A column's id stays the same when others are removed.
pub data Column { id: Size, cost: Int }

// Each row has the positions of its columns, in rising order, and has at least one.
pub data Chart { columns: List<Column>, rows: List<List<Size>> }

// Shrinks the chart, keeping one of its cheapest covers, until every row has two columns or more.
// It moves the essential columns, which are alone in some row, to `chosen`. If the budget runs out,
// the work so far is still valid.
pub fn Chart.reduce(edit self, edit chosen: List<Column>, edit budget: Budget) {
  loop {
    budget.spend(steps_per_entry * @rows.sum(row => row.size))
    forced = @rows.filter_map(row => if row.size == 1 { row[0] } else { none })
    if not forced.is_empty() {
      distinct = Set.of(forced).keys()
      chosen.extend(distinct.map(column => @columns[column]))
      self = @after_choosing(distinct)
      continue
    }

    rows_of = @rows_by_column()
    keeps_row = @undominated_rows(rows_of, edit budget)
    keeps_column = @undominated_columns(rows_of, edit budget)
    if not keeps_row.has(false) and not keeps_column.has(false) { return }
    self = @part(keeps_row, keeps_column)
  }
}

// A pass over a chart indexes it and copies it.
const steps_per_entry = 20

// Returns what's left to cover once these columns are chosen.
pub fn Chart.after_choosing(self, chosen: [Size]) -> Chart {
  var keeps_column = List.filled(@columns.size, true)
  for column in chosen { keeps_column[column] = false }
  @part(@rows.map(row => row.all(column => keeps_column[column])), keeps_column)
}

// Returns the chart without a column, which mustn't be the only one of any row.
pub fn Chart.after_rejecting(self, rejected: Size) -> Chart {
  @part(List.filled(@rows.size, true), List.filled_by(@columns.size, column => column != rejected))
}

pub fn Chart.rows_by_column(self) -> List<List<Size>> {
  var rows_of = List.filled(@columns.size, List<Size>())
  for at, row in @rows {
    for column in row { rows_of[column].push(at) }
  }

  rows_of
}

fn Chart.part(self, keeps_row: [Bool], keeps_column: [Bool]) -> Chart {
  var columns = List<Column>(), moved_to = List<Size?>()
  for at, column in @columns {
    moved_to.push(if keeps_column[at] { columns.size } else { none })
    if keeps_column[at] { columns.push(column) }
  }

  var rows = List<List<Size>>()
  for at, row in @rows {
    if keeps_row[at] { rows.push(row.filter_map(column => moved_to[column])) }
  }

  Chart { columns, rows }
}

// A row that has all of another row's columns is covered whenever that one is.
fn Chart.undominated_rows(self, rows_of: [List<Size>], edit budget: Budget) -> List<Bool> {
  var keeps = List.filled(@rows.size, true)
  for at, row in @rows {
    if not keeps[at] { continue }
    rarest = row.min_by(column => rows_of[column].size) else panic("a row has a column")
    for other in rows_of[rarest] {
      if other != at and is_subset(row, @rows[other], edit budget) { keeps[other] = false }
    }
  }

  keeps
}

// A column is no use if another one covers all of its rows and costs no more.
fn Chart.undominated_columns(self, rows_of: [List<Size>], edit budget: Budget) -> List<Bool> {
  var keeps = rows_of.map(rows => not rows.is_empty())
  for at, column in @columns {
    shortest = rows_of[at].min_by(row => @rows[row].size) else continue
    budget.spend(@rows[shortest].size)
    for other in @rows[shortest] {
      is_rival = other != at and keeps[other] and @columns[other].cost <= column.cost
      if is_rival and is_subset(rows_of[at], rows_of[other], edit budget) {
        keeps[at] = false
        break
      }
    }
  }

  keeps
}

// Both lists are in rising order.
fn is_subset(part: [Size], whole: [Size], edit budget: Budget) -> Bool {
  var found: Size = 0, passed: Size = 0
  while found < part.size and part.size - found <= whole.size - passed {
    if whole[passed] > part[found] { break }
    if whole[passed] == part[found] { found += 1 }
    passed += 1
  }

  budget.spend(4 + passed)
  found == part.size
}
