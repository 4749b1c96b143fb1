// Why adding each new name to a list leaves it in the order of first appearance.

part of formula

spec fn with_new(known: [Text], names: [Text]) -> [Text] {
  last = names.last() else return known
  before = with_new(known, names[..names.size - 1])
  if before.has(last) { before } else { before + [last] }
}

proof fn additions_join(known: [Text], first: [Text], second: [Text]) {
  claim with_new(with_new(known, first), second) == with_new(known, first + second)
}

proof fn additions_are_in_order(names: [Text]) {
  claim lists_in_order(with_new([], names), names)

  if names.is_empty() { return }
  before = names[..names.size - 1]
  additions_are_in_order(before)
}
