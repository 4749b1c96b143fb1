// Guesses an order for a diagram, by drawing together the variables that are used together.

import ../core/order { Order }

// A row, or a part of a formula, which uses `size` variables and so draws its members together.
pub data Group { size: Size, members: List<Size> }

// Returns an order in which the members of each list in `closest` are side by side, and then those
// of each group as near as they can be.
pub fn gather(variable_count: Size, closest: [List<Size>], groups: [Group]) -> Order {
  claim result.variables.size == variable_count

  var uses_of = List.filled(variable_count, 0)
  for members in closest {
    for member in members { uses_of[member] += 1 }
  }

  for group in groups {
    for member in group.members { uses_of[member] += 1 }
  }

  var runs = Runs.new(variable_count)
  for members in closest { runs.join(members) }

  // Small groups of rare members go first, since a common variable can't be near all its partners.
  for group in groups.sorted_by(each => each.size * each.members.sum(member => uses_of[member])) {
    runs.join(group.members)
  }

  Order.starting_with(runs.lists.flat_map(run => run), variable_count)
}

// Lists of variables that will be side by side, and the list that each variable is in.
type Runs { lists: List<List<Size>>, run_of: List<Size> }

// Each variable starts in a run of its own.
fn Runs.new(variable_count: Size) -> Runs {
  Runs {
    lists: List.filled_by(variable_count, variable => List<Size>.filled(1, variable)),
    run_of: List.filled_by(variable_count, variable => variable),
  }
}

// Joins these variables' runs end to end. Leaving the longest in place means that no variable moves
// more than log n times.
fn Runs.join(edit self, members: [Size]) {
  longest = members.map(member => @run_of[member]).max_by(run => @lists[run].size) else return
  for member in members {
    if @run_of[member] == longest { continue }
    moved = replace(edit @lists[@run_of[member]], [])
    for variable in moved { @run_of[variable] = longest }
    @lists[longest].append(moved)
  }
}
