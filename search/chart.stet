// A covering problem: choose columns, as cheaply as possible, so that every row has one of them.

part proofs/chart

import ./budget { Budget }

// A column's id stays the same when others are removed.
pub data Column { id: Size, cost: Int }

// Each row has the positions of its columns, in rising order, and has at least one.
pub data Chart { columns: List<Column>, rows: List<List<Size>> }

// Shrinks the chart, keeping one of its cheapest covers, until every row has two columns or more.
// It moves the essential columns, which are alone in some row, to `chosen`. If the budget runs out,
// the work so far is still valid.
pub fn Chart.reduce(edit self, edit chosen: List<Column>, edit budget: Budget) {
  proved require @is_sound()
  claim @comes_from(old self)
  claim every column in chosen { (old chosen).has(column) or (old @columns).has(column) }
  claim @stands_for(old self, total_cost(chosen) - total_cost(old chosen))

  loop {
    // Whatever is dropped, a cover as cheap as any of the original's is left.
    invariant @stands_for(old self, total_cost(chosen) - total_cost(old chosen))

    spec before = self
    budget.spend(steps_per_entry * @rows.sum(row => row.size))
    forced = @rows.filter_map(row => if row.size == 1 { row[0] } else { none })
    if not forced.is_empty() {
      distinct = Set.of(forced).keys()
      chosen.extend(distinct.map(column => @columns[column]))
      self = @after_choosing(distinct)
      proof essentials_are_picked(before, distinct)
      continue
    }

    rows_of = @rows_by_column()
    keeps_row = @undominated_rows(rows_of, edit budget)
    keeps_column = @undominated_columns(rows_of, edit budget)
    if not keeps_row.has(false) and not keeps_column.has(false) { return }
    self = @part(keeps_row, keeps_column)
    prove @stands_for(before, 0)
  }
}

// A pass over a chart indexes it and copies it.
const steps_per_entry = 20

// Returns what's left to cover once these columns are chosen.
pub fn Chart.after_choosing(self, chosen: [Size]) -> Chart {
  proved require @is_sound() and chosen.all_distinct(column => column)
  claim result.comes_from(self)
  claim every picks: Picks {
    if @is_covered_by(picks) { result.is_covered_by(picks) }
  }

  claim every picks: Picks {
    if every column in chosen { @is_picked(column, picks) } {
      cost_in(result.columns, picks) + total_cost(@columns_at(chosen)) <= cost_in(@columns, picks)
    }
  }

  var keeps_column = List.filled(@columns.size, true)
  for at, column in chosen {
    invariant every each, is_kept in keeps_column { is_kept == not chosen[..at].has(each) }
    invariant every each in chosen[..at] { each < @columns.size }

    keeps_column[column] = false
  }

  rest = @part(@rows.map(row => row.all(column => keeps_column[column])), keeps_column)
  proof chosen_are_paid_for(@columns, rest.columns, @columns_at(chosen))
  rest
}

// Returns the chart without a column, which mustn't be the only one of any row.
pub fn Chart.after_rejecting(self, rejected: Size) -> Chart {
  proved require @is_sound()
  claim result.comes_from(self)
  claim every picks: Picks { cost_in(result.columns, picks) <= cost_in(@columns, picks) }
  claim every picks: Picks {
    if @is_covered_by(picks) and not @is_picked(rejected, picks) { result.is_covered_by(picks) }
  }

  @part(List.filled(@rows.size, true), List.filled_by(@columns.size, column => column != rejected))
}

pub fn Chart.rows_by_column(self) -> List<List<Size>> {
  claim @is_indexed_by(result)

  var rows_of = List.filled(@columns.size, List<Size>())
  for at, row in @rows {
    for column in row { rows_of[column].push(at) }
  }

  rows_of
}

fn Chart.part(self, keeps_row: [Bool], keeps_column: [Bool]) -> Chart {
  proved require @is_sound()
  claim result.comes_from(self)
  claim every at, column in @columns { result.columns.has(column) == is_flagged(keeps_column, at) }
  claim every picks: Picks { cost_in(result.columns, picks) <= cost_in(@columns, picks) }
  claim every picks: Picks {
    if every at, row in @rows {
      if is_flagged(keeps_row, at) { @has_pick_among(row, keeps_column, picks) }
    } {
      result.is_covered_by(picks)
    }
  }

  var columns = List<Column>(), moved_to = List<Size?>()
  for at, column in @columns {
    invariant moved_to.size == at and are_distinct(columns)
    invariant every kept in columns { @columns[..at].has(kept) }
    invariant every done in 0..at {
      if is_flagged(keeps_column, done) {
        moved_to[done] is some(place) and place < columns.size and columns[place] == @columns[done]
      }
    }

    moved_to.push(if keeps_column[at] { columns.size } else { none })
    if keeps_column[at] { columns.push(column) }
  }

  var rows = List<List<Size>>()
  for at, row in @rows {
    if keeps_row[at] { rows.push(row.filter_map(column => moved_to[column])) }
  }

  prove every picks: Picks { cost_in(columns, picks) <= cost_in(@columns, picks) } by {
    fewer_cost_less(columns, @columns, picks)
  }

  Chart { columns, rows }
}

// A row that has all of another row's columns is covered whenever that one is.
fn Chart.undominated_rows(self, rows_of: [List<Size>], edit budget: Budget) -> List<Bool> {
  var keeps = List.filled(@rows.size, true)
  for at, row in @rows {
    if not keeps[at] { continue }
    rarest = row.min_by(column => rows_of[column].size) else panic("a row has a column")
    for other in rows_of[rarest] {
      if other != at and is_subset(row, @rows[other], edit budget) { keeps[other] = false }
    }
  }

  keeps
}

// A column is no use if another one covers all of its rows and costs no more.
fn Chart.undominated_columns(self, rows_of: [List<Size>], edit budget: Budget) -> List<Bool> {
  proved require @is_sound() and @is_indexed_by(rows_of)
  claim if succeeds { @can_do_with(result) }

  var keeps = rows_of.map(rows => not rows.is_empty())
  for at, column in @columns {
    shortest = rows_of[at].min_by(row => @rows[row].size) else continue
    budget.spend(@rows[shortest].size)
    for other in @rows[shortest] {
      is_rival = other != at and keeps[other] and @columns[other].cost <= column.cost
      if is_rival and is_subset(rows_of[at], rows_of[other], edit budget) {
        proof rival_takes_over(self, keeps, at, other)
        keeps[at] = false
        break
      }
    }
  }

  keeps
}

// Both lists are in rising order.
fn is_subset(part: [Size], whole: [Size], edit budget: Budget) -> Bool {
  claim if succeeds and result {
    every item in part { whole.has(item) }
  }

  var found: Size = 0, passed: Size = 0
  while found < part.size and part.size - found <= whole.size - passed {
    if whole[passed] > part[found] { break }
    if whole[passed] == part[found] { found += 1 }
    passed += 1
  }

  budget.spend(4 + passed)
  found == part.size
}

// The claims above are written in terms of these definitions. They only say that no cheap cover is
// overlooked. A cover that misses a row is for `tighten` to mend.

// Any choice of columns. Those that a chart doesn't have make no difference to it.
pub type Picks = SpecSet<Column>

pub spec fn total_cost(columns: [Column]) -> Int { columns.sum(column => column.cost) }

pub spec fn cost_in(columns: [Column], picks: Picks) -> Int {
  columns.sum(column => if picks.has(column) { column.cost } else { 0 })
}

pub spec fn Chart.is_picked(self, column: Int, picks: Picks) -> Bool {
  0 <= column < @columns.size and picks.has(@columns[column])
}

pub spec fn Chart.is_covered_by(self, picks: Picks) -> Bool {
  every row in @rows {
    any column in row { @is_picked(column, picks) }
  }
}

pub spec fn Chart.costs_at_least(self, bound: Int) -> Bool {
  every picks: Picks {
    if @is_covered_by(picks) { cost_in(@columns, picks) >= bound }
  }
}

// For each cover of the original, this chart has one that's cheaper by at least `paid`.
pub spec fn Chart.stands_for(self, original: Chart, paid: Int) -> Bool {
  every picks: Picks {
    if original.is_covered_by(picks) {
      any rest: Picks {
        @is_covered_by(rest) and cost_in(@columns, rest) + paid <= cost_in(original.columns, picks)
      }
    }
  }
}

pub spec fn Chart.is_sound(self) -> Bool {
  are_distinct(@columns) and every column in @columns { column.cost >= 0 }
}

pub spec fn Chart.comes_from(self, original: Chart) -> Bool {
  @is_sound() and every column in @columns { original.columns.has(column) }
}

pub spec fn are_distinct(columns: [Column]) -> Bool { columns.all_distinct(column => column) }

pub spec fn Chart.columns_at(self, positions: [Size]) -> [Column] {
  positions.map(at => @columns.get(at) else Column { id: 0, cost: 0 })
}

// Each row is listed under all of its columns, and no others.
pub spec fn Chart.is_indexed_by(self, rows_of: [List<Size>]) -> Bool {
  rows_of.size == @columns.size
    and (every at, row in @rows { is_listed(rows_of, at, row) })
    and lists_no_strays(rows_of, @rows)
}

spec fn is_listed(rows_of: [List<Size>], row: Int, columns: [Size]) -> Bool {
  every column in columns {
    column < rows_of.size and any listed in rows_of[column] { listed == row }
  }
}

spec fn lists_no_strays(rows_of: [List<Size>], rows: [List<Size>]) -> Bool {
  every column, listed in rows_of {
    every row in listed { row < rows.size and rows[row].has(column) }
  }
}

pub spec fn is_flagged(flags: [Bool], at: Int) -> Bool { 0 <= at < flags.size and flags[at] }
