// Which of a formula's variables belong together, for guessing an order for its diagram.

import ../../search/gather { Group }
import ../formula { Formula }
import ./variables { position }

pub fn groups_of(formula: Formula, dont_care: Formula, variables: [Text]) -> List<Group> {
  var groups = List<Group>(), times_seen = List.filled(variables.size, 0)
  _ = add_groups(formula, variables, edit times_seen, edit groups)
  _ = add_groups(dont_care, variables, edit times_seen, edit groups)
  groups
}

// How many names a part of a formula has, and the variable that stands for it in a larger group.
// That's its rarest one so far, since a common one belongs to other parts as much.
data Summary { size: Size, rarest: Size? }

// Adds a group for each operator that joins parts of a formula.
fn add_groups(
  formula: Formula,
  variables: [Text],
  edit times_seen: [Int],
  edit groups: List<Group>,
) -> Summary {
  var joined = List<Summary>()
  match formula {
    :constant(_) => return Summary { size: 0, rarest: none }
    :variable(name) => {
      variable = position(variables, name)
      times_seen[variable] += 1
      return Summary { size: 1, rarest: variable }
    }
    :negation(inner) => return add_groups(inner, variables, edit times_seen, edit groups)
    :all_of(parts) | :any_of(parts) => for part in parts {
      joined.push(add_groups(part, variables, edit times_seen, edit groups))
    }
    :same(left, right) => {
      joined.push(add_groups(left, variables, edit times_seen, edit groups))
      joined.push(add_groups(right, variables, edit times_seen, edit groups))
    }
  }

  size = joined.sum(part => part.size)
  members = joined.filter_map(part => part.rarest)
  rarest = members.min_by(member => times_seen[member])
  groups.push(Group { size, members })
  Summary { size, rarest }
}
