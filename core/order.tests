import random
import ./helpers { term_of }

test "an order keeps the list that it's made of" (seed: u32) {
  var rng = random.new(seed), variables = Order.given(rng.below(12)).variables
  rng.shuffle(edit variables)
  expect Order.starting_with(variables, variables.size).variables == variables
}

test "a restored term has its literals in the order of their variables" {
  expect Order.starting_with([2, 0, 1], 3).restore(term_of("10-")) == term_of("0-1")
}
