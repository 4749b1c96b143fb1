// Why a cheapest cover of the chart is a shortest list of terms. Put a prime in the place of each
// of a rival's terms. That covers the chart, and is no longer than the rival.

part of propose

// The column of a prime for each of the rival's terms that has one.
spec fn picks_for(rival: [Term], primes: [Term], columns: [Column]) -> Picks {
  last = rival.last() else return Picks()
  earlier = picks_for(rival[..rival.size - 1], primes, columns)
  id = primes.find_where(prime => can_replace(prime, last)) else return earlier
  if id < columns.size { earlier.with_key(columns[id]) } else { earlier }
}

spec fn picked_count(columns: [Column], picks: Picks) -> Int {
  columns.sum(column => if picks.has(column) { 1 } else { 0 })
}

// A column costs `base`, and one more for each literal.
spec fn picked_literals(columns: [Column], picks: Picks, base: Int) -> Int {
  columns.sum(column => if picks.has(column) { column.cost - base } else { 0 })
}

proof fn cost_counts_terms_first(columns: [Column], terms: [Term], base: Int) {
  require columns.size == terms.size
  require every at, column in columns { column.cost == base + terms[at].size }
  claim total_cost(columns) == base * terms.size + literal_count(terms)

  if columns.is_empty() { return }
  cost_counts_terms_first(columns[..columns.size - 1], terms[..terms.size - 1], base)
}

proof fn picked_cost_splits(columns: [Column], primes: [Term], picks: Picks, base: Int) {
  require columns.size == primes.size
  require every at, column in columns { column.cost == base + primes[at].size }
  claim cost_in(columns, picks)
    == base * picked_count(columns, picks) + picked_literals(columns, picks, base)
  claim picked_literals(columns, picks, base) <= literal_count(primes)

  if columns.is_empty() { return }
  picked_cost_splits(columns[..columns.size - 1], primes[..primes.size - 1], picks, base)
}

proof fn one_more_pick(columns: [Column], picks: Picks, column: Column, base: Int) {
  require are_distinct(columns), column.cost >= base

  spec more = picks.with_key(column)
  claim picked_count(columns, more)
    <= picked_count(columns, picks) + if columns.has(column) { 1 } else { 0 }
  claim picked_literals(columns, more, base)
    <= picked_literals(columns, picks, base)
      + if columns.has(column) { column.cost - base } else { 0 }

  if not columns.is_empty() {
    one_more_pick(columns[..columns.size - 1], picks, column, base)
  }
}

proof fn picks_are_no_longer(rival: [Term], primes: [Term], columns: [Column], base: Int) {
  require are_distinct(columns), columns.size == primes.size
  require every at, column in columns { column.cost == base + primes[at].size }

  spec picks = picks_for(rival, primes, columns)
  claim picked_count(columns, picks) <= rival.size
  claim picked_literals(columns, picks, base) <= literal_count(rival)

  last = rival.last() else return
  earlier = rival[..rival.size - 1]
  picks_are_no_longer(earlier, primes, columns, base)
  id = primes.find_where(prime => can_replace(prime, last)) else return
  one_more_pick(columns, picks_for(earlier, primes, columns), columns[id], base)
}

proof fn picks_replace_terms(rival: [Term], primes: [Term], columns: [Column]) {
  require columns.size == primes.size
  claim every term in rival {
    if any prime in primes { can_replace(prime, term) } {
      any id, prime in primes {
        can_replace(prime, term) and picks_for(rival, primes, columns).has(columns[id])
      }
    }
  }

  if not rival.is_empty() {
    picks_replace_terms(rival[..rival.size - 1], primes, columns)
  }
}

// The base is more than all the literals of the dearer list, so no number of them outweighs a term.
proof fn cheaper_is_no_longer(
  base: Int,
  count: Int,
  literals: Int,
  other_count: Int,
  other_literals: Int,
) {
  require literals >= 0, other_literals < base, base > 0
  require base * count + literals <= base * other_count + other_literals
  claim count < other_count or count == other_count and literals <= other_literals
}

proof fn cheapest_is_shortest(
  diagram: Diagram,
  goal: Goal,
  primes: [Term],
  chart: Chart,
  terms: [Term],
) {
  spec base = literal_count(primes) + 1

  require has_every_prime(diagram, goal, primes), chart.is_sound(), has_columns_for(chart, primes)
  require every row in chart.rows { is_row_for(diagram, goal.wanted, primes, row) }
  require chart.costs_at_least(base * terms.size + literal_count(terms))

  claim no_cover_is_shorter(diagram, goal, terms)

  prove every rival: [Term] {
    if covers_wanted(diagram, goal, rival)
        and every term in rival { is_valid(diagram, goal.unwanted, term) } {
      not is_shorter(rival, terms)
    }
  } by {
    spec picks = picks_for(rival, primes, chart.columns)
    picks_replace_terms(rival, primes, chart.columns)
    prove chart.is_covered_by(picks)
    picks_are_no_longer(rival, primes, chart.columns, base)
    picked_cost_splits(chart.columns, primes, picks, base)
    cheaper_is_no_longer(
      base,
      terms.size,
      literal_count(terms),
      picked_count(chart.columns, picks),
      picked_literals(chart.columns, picks, base),
    )
  }
}
