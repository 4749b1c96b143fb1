const first_and_third: List<Group> = [Group { size: 2, members: [0, 2] }]

test "a guess gets as many steps as the given order did, which then gets more" {
  variables: List<Text> = ["a", "b", "c"]
  first = Attempt.first(3, 2)
  second = first.next(variables, first_and_third)
  third = second.next(variables, first_and_third)
  expect first.order.variables == [0, 1, 2]
  expect second.order.variables == [0, 2, 1] and second.steps == first.steps
  expect third.order == first.order and third.steps > first.steps
}

test "a subject's comparisons are kept together in one guess, and not in the next" {
  variables: List<Text> = ["x < 2", "a", "b", "x < 1"]
  second = Attempt.first(4, 2).next(variables, first_and_third)
  third = second.next(variables, first_and_third)
  expect second.order.variables == [0, 3, 2, 1] and not second.has_sorted_scale
  expect third.order.variables == [0, 2, 1, 3] and third.steps == second.steps
  expect third.next(variables, first_and_third).turn == :given
}

test "the guess that keeps a long scale together sorts it, and has enough steps for its square" {
  second = Attempt.first(100, 100).next(List.filled_by(100, n => "x < {99 - n}"), [])
  expect second.order.variables == List.filled_by(100, n => 99 - n) and second.has_sorted_scale
  expect second.steps >= steps_per_lookup * 100 * 100
}

test "twins stay together in the last guess, if their subject has many equalities" {
  (count, distance) = each((16, 16), (17, 1))
  variables = List.filled_by(count, n => "x == {n}") + List.filled_by(count, n => "x != {n}")
  levels = Attempt.first(2 * count, 0).next(variables, []).next(variables, []).order.levels
  for n in 0..count { expect (levels[n] - levels[count + n]).abs() == distance }
}
