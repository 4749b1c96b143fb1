type Variable = Int where 0 <= it < 8

fn groups_of(lists: [List<Size>]) -> List<Group> {
  lists.map(members => Group { size: members.size, members })
}

test "small groups come together ahead of large ones" {
  expect gather(6, groups_of([[0, 1, 2], [0, 3], [1, 4], [2, 5]])).variables == [0, 3, 1, 4, 2, 5]
}

test "of groups of one size, those with rarer members come together first" {
  groups = groups_of([[0, 1], [0, 2], [1, 2], [0, 3], [1, 4], [2, 5]])
  expect gather(6, groups).variables == [0, 3, 1, 4, 2, 5]
}

test "a pair ends up side by side, whatever much larger groups there are" (
  a: Variable,
  b: Variable,
  others: List<List<Variable>>,
) {
  size = 4 * (others.sum(members => members.size) + 3)
  var groups = others.map(members => Group { size, members: members.map(each => Size(each)) })
  groups.push(Group { size: 2, members: [a, b] })
  order = gather(8, groups)
  expect (order.levels[a] - order.levels[b]).abs() <= 1
}

test "a guess gets as many steps as the given order did, which then gets more" {
  groups = groups_of([[0, 2]])
  first = Attempt.first(3, 2)
  second = first.next(groups, [])
  third = second.next(groups, [])
  expect first.order.variables == [0, 1, 2]
  expect second.order.variables == [0, 2, 1] and second.steps == first.steps
  expect third.order == first.order and third.steps > first.steps
}

test "a subject's comparisons are kept together in one guess, and not in the next" {
  groups = groups_of([[0, 2]])
  subjects: List<Subject> = [Subject { members: [0, 3] }]
  second = Attempt.first(4, 2).next(groups, subjects)
  third = second.next(groups, subjects)
  expect second.order.variables == [0, 3, 2, 1]
  expect third.order.variables == [0, 2, 1, 3] and third.steps == second.steps
  expect third.next(groups, subjects).turn == :given
}

test "the guess that keeps a long scale together has enough steps for its square" {
  scale = Subject { members: List.filled_by(100, n => 99 - n), is_long_scale: true }
  second = Attempt.first(100, 100).next([], [scale])
  expect second.order.variables == scale.members
  expect second.steps >= steps_per_lookup * 100 * 100
}
