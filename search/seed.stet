// Chooses the case to broaden into the next term. Broadening drops a term's last literals first, so
// along a sorted scale it reaches far below the case, and hardly above it. A case at the top of a
// range therefore gives the whole range, where one at its bottom would give a sliver.

import ../core/diagram { Cases, Diagram, Node, no_cases }
import ../core/goal { Goal }
import ../core/terms { Literal, Term }

// Returns the term for one of the wanted cases that are left. A variable that it's free to choose
// is false, unless true leaves the goal's bound open for longer, which on a scale means higher.
pub fn seed_of(diagram: Diagram, goal: Goal, left: Cases) -> Term {
  var term = Term(), rest = left, bound = goal.bound
  for variable in 0..diagram.variable_count {
    node = diagram.split(rest, variable)
    sides = diagram.split(bound, variable)
    value = node.if_false == no_cases
      or node.if_true != no_cases and forks_sooner(diagram, sides.if_true, sides.if_false)
    term.push(Literal { variable, value })
    rest = node.side(value)
    bound = sides.side(value)
  }

  term
}

// Returns whether fewer variables are forced at the top of the first set than of the second.
// Neither may be empty.
fn forks_sooner(diagram: Diagram, first: Cases, second: Cases) -> Bool {
  if first == second { return false }
  after_second = only_side(diagram.nodes[second]) else return false
  after_first = only_side(diagram.nodes[first]) else return true

  // allow(may-not-terminate): Each level is for a later variable.
  forks_sooner(diagram, after_first, after_second)
}

fn only_side(node: Node) -> Cases? {
  if node.if_false == no_cases { return node.if_true }
  if node.if_true == no_cases { node.if_false } else { none }
}
