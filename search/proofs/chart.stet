// Why reducing a chart loses none of its cheapest covers.

part of chart

spec fn Chart.has_pick_among(self, row: [Size], keeps: [Bool], picks: Picks) -> Bool {
  any column in row { is_flagged(keeps, column) and @is_picked(column, picks) }
}

spec fn Chart.is_covered_among(self, keeps: [Bool], picks: Picks) -> Bool {
  every row in @rows { @has_pick_among(row, keeps, picks) }
}

// For each cover, there's one among the kept columns that costs no more.
spec fn Chart.can_do_with(self, keeps: [Bool]) -> Bool {
  every picks: Picks {
    if @is_covered_by(picks) {
      any other: Picks {
        @is_covered_among(keeps, other) and cost_in(@columns, other) <= cost_in(@columns, picks)
      }
    }
  }
}

pub proof fn fewer_cost_less(few: [Column], many: [Column], picks: Picks) {
  require are_distinct(few), every column in few { many.has(column) }
  require every column in many { column.cost >= 0 }
  claim cost_in(few, picks) <= cost_in(many, picks)
  decreases few.size

  last = few.last() else return
  at = many.find(last) else return
  fewer_cost_less(few[..few.size - 1], many.without(at), picks)
}

proof fn chosen_are_paid_for(all: [Column], rest: [Column], chosen: [Column]) {
  require are_distinct(rest), are_distinct(chosen), every column in all { column.cost >= 0 }
  require every column in rest { all.has(column) }
  require every column in chosen { all.has(column) and not rest.has(column) }
  claim every picks: Picks {
    if every column in chosen { picks.has(column) } {
      cost_in(rest, picks) + total_cost(chosen) <= cost_in(all, picks)
    }
  } by {
    fewer_cost_less(rest + chosen, all, picks)
  }
}

proof fn essentials_are_picked(chart: Chart, essentials: [Size]) {
  require every column in essentials {
    any row in chart.rows { row.size == 1 and row[0] == column }
  }

  claim every picks: Picks {
    if chart.is_covered_by(picks) {
      every column in essentials { chart.is_picked(column, picks) }
    }
  }
}

pub proof fn cost_changes_by_one(columns: [Column], picks: Picks, column: Column) {
  require are_distinct(columns), column.cost >= 0
  claim cost_in(columns, picks.with_key(column))
    == cost_in(columns, picks)
      + if columns.has(column) and not picks.has(column) { column.cost } else { 0 }
  claim cost_in(columns, picks.without(column))
    == cost_in(columns, picks)
      - if columns.has(column) and picks.has(column) { column.cost } else { 0 }

  if not columns.is_empty() {
    cost_changes_by_one(columns[..columns.size - 1], picks, column)
  }
}

// A cover that has the dropped column can have its rival instead.
proof fn rival_takes_over(chart: Chart, keeps: [Bool], dropped: Size, rival: Size) {
  require chart.is_sound(), keeps.size == chart.columns.size, chart.can_do_with(keeps)
  require dropped < keeps.size, is_flagged(keeps, rival), rival != dropped
  require chart.columns[rival].cost <= chart.columns[dropped].cost
  require every row in chart.rows { not row.has(dropped) or row.has(rival) }
  claim chart.can_do_with(keeps.with_item_at(dropped, false))

  spec fewer = keeps.with_item_at(dropped, false)
  prove every picks: Picks {
    if chart.is_covered_among(keeps, picks) {
      any other: Picks {
        chart.is_covered_among(fewer, other)
          and cost_in(chart.columns, other) <= cost_in(chart.columns, picks)
      }
    }
  } by {
    if chart.is_picked(dropped, picks) {
      spec rest = picks.without(chart.columns[dropped])
      cost_changes_by_one(chart.columns, picks, chart.columns[dropped])
      cost_changes_by_one(chart.columns, rest, chart.columns[rival])
      prove chart.is_covered_among(fewer, rest.with_key(chart.columns[rival]))
    } else {
      prove chart.is_covered_among(fewer, picks)
    }
  }
}
