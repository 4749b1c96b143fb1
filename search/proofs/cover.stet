// Why a search that finishes has overlooked no cheaper cover.

part of cover

// For each cover of the original that costs less than `limit`, the chart has one that's cheaper by
// at least `paid`.
spec fn keeps_cheap_covers(chart: Chart, original: Chart, paid: Int, limit: Int) -> Bool {
  every picks: Picks {
    if original.is_covered_by(picks) and cost_in(original.columns, picks) < limit {
      any rest: Picks {
        chart.is_covered_by(rest)
          and cost_in(chart.columns, rest) + paid <= cost_in(original.columns, picks)
      }
    }
  }
}

// What the picks among the flagged columns cost.
spec fn cost_among(columns: [Column], flags: [Bool], picks: Picks) -> Int {
  claim if every column in columns { column.cost >= 0 } { 0 <= result <= cost_in(columns, picks) }

  last = columns.last() else return 0
  cost_among(columns[..columns.size - 1], flags, picks)
    + if is_flagged(flags, columns.size - 1) and picks.has(last) { last.cost } else { 0 }
}

spec fn includes(many: [Bool], few: [Bool]) -> Bool {
  many.size == few.size and every at in 0..few.size { many[at] or not few[at] }
}

proof fn more_flags_cost_more(columns: [Column], few: [Bool], many: [Bool], picks: Picks) {
  require includes(many, few), every column in columns { column.cost >= 0 }
  claim cost_among(columns, few, picks) <= cost_among(columns, many, picks)
  claim every at, column in columns {
    if is_flagged(many, at) and not is_flagged(few, at) and picks.has(column) {
      cost_among(columns, few, picks) + column.cost <= cost_among(columns, many, picks)
    }
  }

  if not columns.is_empty() {
    more_flags_cost_more(columns[..columns.size - 1], few, many, picks)
  }
}

proof fn row_adds_its_cheapest(
  chart: Chart,
  row: [Size],
  few: [Bool],
  many: [Bool],
  cheapest: Int,
) {
  require chart.is_sound(), any each in chart.rows { each == row }, includes(many, few)
  require every column in row {
    is_flagged(many, column)
      and not is_flagged(few, column)
      and column < chart.columns.size
      and chart.columns[column].cost >= cheapest
  }

  claim every picks: Picks {
    if chart.is_covered_by(picks) {
      cost_among(chart.columns, few, picks) + cheapest <= cost_among(chart.columns, many, picks)
    }
  } by {
    more_flags_cost_more(chart.columns, few, many, picks)
  }
}

spec fn cost_in_parts(parts: [Chart], picks: Picks) -> Int {
  parts.sum(part => cost_in(part.columns, picks))
}

spec fn is_part_of(part: Chart, whole: Chart) -> Bool {
  part.comes_from(whole) and every picks: Picks {
    if whole.is_covered_by(picks) { part.is_covered_by(picks) }
  }
}

// A cover of the whole covers each part, and no column is paid for twice.
spec fn are_parts_of(parts: [Chart], whole: Chart) -> Bool {
  (every part in parts { is_part_of(part, whole) })
    and every picks: Picks { cost_in_parts(parts, picks) <= cost_in(whole.columns, picks) }
}

// All of this column's rows are placed, so no later part can have it.
spec fn is_used_up(chart: Chart, is_placed: [Bool], column: Column) -> Bool {
  every at, row in chart.rows {
    is_flagged(is_placed, at)
      or every each in row { each >= chart.columns.size or chart.columns[each] != column }
  }
}

// `columns` has each of the map's columns once, at the place that the map gives.
spec fn are_moved(chart: Chart, moved_to: Map<Size, Size>, columns: [Column]) -> Bool {
  are_distinct(columns)
    and (every from, to in moved_to {
      from < chart.columns.size and to < columns.size and columns[to] == chart.columns[from]
    })
    and every column in columns {
      any from in 0..chart.columns.size { chart.columns[from] == column and moved_to.has(from) }
    }
}
