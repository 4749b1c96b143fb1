// Chooses the order of a diagram's variables. A diagram is only small if variables that belong
// together are near each other, and any guess at which those are can be wrong. So the given order
// and guessed ones take turns, with more steps each time, until one of them builds the diagram.

import ../core/diagram { Cases, all_cases }
import ../core/order { Order }
import ./budget { steps_per_lookup }

// A row, or a part of a formula, which uses `size` variables and so draws its members together.
pub data Group { size: Size, members: List<Size> }

// The comparisons of one subject. It's a long scale if many of them are limits, such as `x < 5`.
// If many of them aren't, `twins` has those that settle each other, such as `x == 5` and `x != 5`.
pub data Subject { members: List<Size>, is_long_scale: Bool = false, twins: List<List<Size>> = [] }

// The first guess keeps each subject's comparisons together, and the second only its twins.
pub type Turn = given | guess_by_subject | guess

// A try at building a diagram, which may take this many steps.
pub data Attempt { order: Order, steps: Size, turn: Turn, has_long_scales: Bool = false }

// It has enough steps for a diagram that's about as large as its input.
pub fn Attempt.first(variable_count: Size, input_size: Size) -> Attempt {
  steps = 16 * steps_per_lookup * (input_size + 1)
  Attempt { order: Order.given(variable_count), steps, turn: :given }
}

// Returns what to try if this attempt runs out of steps.
pub fn Attempt.next(self, groups: [Group], subjects: [Subject]) -> Attempt {
  claim result.order.variables.size == @order.variables.size

  variable_count = @order.variables.size
  if @turn == :guess {
    Attempt { order: Order.given(variable_count), steps: 4 * @steps, turn: :given }
  } else if @turn == :given and subjects.any(subject => subject.members.size > 1) {
    // A group of size 0 is joined ahead of all the others.
    closest = subjects.map(subject => Group { size: 0, members: subject.members })

    // Long scales take about the square of their length even in this order, which suits them best,
    // so it would be a waste to take turns with fewer steps.
    length = subjects.sum(subject => if subject.is_long_scale { subject.members.size } else { 0 })
    Attempt {
      order: gather(variable_count, closest + groups),
      steps: max(@steps, 8 * steps_per_lookup * length * length),
      turn: :guess_by_subject,
      has_long_scales: length > 0,
    }
  } else {
    twins = subjects.flat_map(subject => subject.twins.map(members => Group { size: 0, members }))
    Attempt { order: gather(variable_count, twins + groups), steps: @steps, turn: :guess }
  }
}

// Returns a set that has all of the possible cases, for a goal. Keeping terms within just those
// saves passes over a long scale that's in order, and only adds work anywhere else.
pub fn Attempt.bound_for(self, possible: Cases) -> Cases {
  if @has_long_scales { possible } else { all_cases }
}

// Each variable starts in a run of its own. Each group then joins its members' runs end to end.
// Small groups of rare members go first, since a common variable can't be near all of its partners.
fn gather(variable_count: Size, groups: [Group]) -> Order {
  claim result.variables.size == variable_count

  var uses_of = List.filled(variable_count, 0)
  for group in groups {
    for member in group.members { uses_of[member] += 1 }
  }

  var runs = List.filled_by(variable_count, variable => List<Size>.filled(1, variable))
  var run_of: List<Size> = List.filled_by(variable_count, variable => variable)
  for group in groups.sorted_by(each => each.size * each.members.sum(member => uses_of[member])) {
    // Leaving the longest run in place means that no variable moves more than log n times.
    longest =
      group.members.map(member => run_of[member]).max_by(run => runs[run].size) else continue
    for member in group.members {
      if run_of[member] == longest { continue }
      moved = replace(edit runs[run_of[member]], [])
      for variable in moved { run_of[variable] = longest }
      runs[longest].append(moved)
    }
  }

  Order.starting_with(runs.flat_map(run => run), variable_count)
}
