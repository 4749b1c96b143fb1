// Chooses the order of a diagram's variables. A diagram is only small if variables that belong
// together are near each other, and any guess at which those are can be wrong. So the given order
// and two guesses take turns, with more steps in each round, until one of them builds the diagram.

import ../core/comparison { Value }
import ../core/number { is_less }
import ../core/order { Order }
import ../core/subjects { Compared, subjects_of }
import ./budget { steps_per_lookup }
import ./gather { Group, gather }

pub type Turn = given | by_subject | by_groups

// A try at building a diagram, which may take this many steps. If its order has a long scale
// sorted by number, the goal gets a bound, as `Goal` explains.
pub data Attempt { order: Order, steps: Size, turn: Turn, has_sorted_scale: Bool = false }

// It has enough steps for a diagram that's about as large as its input.
pub fn Attempt.first(variable_count: Size, input_size: Size) -> Attempt {
  as_given(variable_count, 16 * steps_per_lookup * (input_size + 1))
}

// Returns what to try if this attempt runs out of steps.
pub fn Attempt.next(self, variables: [Text], groups: [Group]) -> Attempt {
  claim result.order.variables.size == variables.size

  match @turn {
    :given => by_subject(variables, groups, @steps) else by_groups(variables, groups, @steps)
    :by_subject => by_groups(variables, groups, @steps)
    :by_groups => as_given(variables.size, 4 * @steps)
  }
}

fn as_given(variable_count: Size, steps: Size) -> Attempt {
  Attempt { order: Order.given(variable_count), steps, turn: :given }
}

// Keeps each subject's comparisons together, ahead of the groups. Returns none if no subject has
// more than one.
fn by_subject(variables: [Text], groups: [Group], steps: Size) -> Attempt? {
  subjects = subjects_of(variables).values()
  if subjects.all(own => own.size == 1) { return none }
  closest = subjects.map(own => variables_of(if is_long_scale(own) { by_number(own) } else { own }))

  // Long scales take about the square of their length even in this order, which suits them best, so
  // it would be a waste to take turns with fewer steps.
  length = subjects.sum(own => if is_long_scale(own) { own.size } else { 0 })
  Attempt {
    order: gather(variables.size, closest, groups),
    steps: max(steps, 8 * steps_per_lookup * length * length),
    turn: :by_subject,
    has_sorted_scale: length > 0,
  }
}

// Lets the groups pull a subject's comparisons apart, except for twins.
fn by_groups(variables: [Text], groups: [Group], steps: Size) -> Attempt {
  twins = subjects_of(variables).values().flat_map(own => twins_among(own))
  Attempt { order: gather(variables.size, twins, groups), steps, turn: :by_groups }
}

// This many limits of a subject, or this many of its equalities, make a small diagram in any order.
const few_comparisons = 32

// A long scale is a subject with many limits, such as `x < 5`.
fn is_long_scale(own: [Compared]) -> Bool {
  own.count(each => not is_equality(each)) > few_comparisons
}

// Sorts a scale by number, after any nulls and texts, so that the cases within a range are near
// each other in a diagram.
fn by_number(own: [Compared]) -> List<Compared> {
  var sorted = copy own
  sorted.sort_with((a, b) => comes_before(a.comparison.constant, b.comparison.constant))
  sorted
}

fn comes_before(a: Value, b: Value) -> Bool {
  :number(second) = b else return false
  :number(first) = a else return true
  is_less(first, second)
}

// Twins have one constant, as `x == 5` and `x != 5` do, so each gives away the other's answer. They
// only count in a subject with many equalities.
fn twins_among(own: [Compared]) -> List<List<Size>> {
  equalities = own.filter(each => is_equality(each))
  if equalities.size <= few_comparisons { return [] }
  equalities.group_by(each => each.comparison.constant).filter_map((_, alike) => {
    if alike.size > 1 { variables_of(alike) } else { none }
  })
}

fn is_equality(each: Compared) -> Bool { each.comparison.operator is :equal | :unequal }

fn variables_of(own: [Compared]) -> List<Size> { own.map(each => each.variable) }
