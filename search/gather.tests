type Variable = Int where 0 <= it < 8

fn groups_of(lists: [List<Size>]) -> List<Group> {
  lists.map(members => Group { size: members.size, members })
}

test "small groups come together ahead of large ones" {
  expect gather(6, [], groups_of([[0, 1, 2], [0, 3], [1, 4], [2, 5]])).variables
    == [0, 3, 1, 4, 2, 5]
}

test "of groups of one size, those with rarer members come together first" {
  groups = groups_of([[0, 1], [0, 2], [1, 2], [0, 3], [1, 4], [2, 5]])
  expect gather(6, [], groups).variables == [0, 3, 1, 4, 2, 5]
}

test "a pair ends up side by side, whatever much larger groups there are" (
  a: Variable,
  b: Variable,
  others: List<List<Variable>>,
) {
  size = 4 * (others.sum(members => members.size) + 3)
  var groups = others.map(members => Group { size, members: members.map(each => Size(each)) })
  groups.push(Group { size: 2, members: [a, b] })
  order = gather(8, [], groups)
  expect (order.levels[a] - order.levels[b]).abs() <= 1
}

test "the closest variables are joined ahead of even the smallest group" {
  expect gather(4, [[0, 1, 3]], groups_of([[0, 2]])).variables == [0, 1, 3, 2]
}
