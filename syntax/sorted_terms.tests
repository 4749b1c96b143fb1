type Variable = Int where 0 <= it < 4

fn term_from(pairs: [(Variable, Bool)]) -> Term {
  Set.of(pairs.map(((variable, value)) => Literal { variable, value })).keys().sorted()
}

test "a term within some literals is found just when a plain search finds one" (
  drawn: List<List<(Variable, Bool)>>,
  first: List<(Variable, Bool)>,
  second: List<(Variable, Bool)>,
) {
  terms = drawn.map(pairs => term_from(pairs))
  literals = term_from(first) + term_from(second)
  expect SortedTerms.new(terms).has_one_within(literals)
    == terms.any(term => term.all(each => literals.has(each)))
}
