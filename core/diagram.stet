// Sets of cases, stored as a reduced, ordered binary decision diagram. A set's size in memory
// depends on how intricate it is and not on how many cases it has, so a condition over a hundred
// variables is usually no harder than one over ten.

import ./terms { Literal, fits, matches, value_in, with_value }

// A set of cases, as the position of its top node in a Diagram.
pub type Cases = u32

pub const no_cases: Cases = 0
pub const all_cases: Cases = 1

// A case is a list, and no list is longer than this.
pub type VariableCount = Int where 0 <= it <= 1 << 48

// A set that's split by the first variable that it depends on.
pub data Node { variable: Size, if_false: Cases, if_true: Cases }

pub fn Node.side(self, value: Bool) -> Cases {
  if value { @if_true } else { @if_false }
}

// A call of `choose`, and what it returned.
data Choice { test: Cases, inside: Cases, outside: Cases, answer: Cases }

const blank_choice = Choice { test: 0, inside: 0, outside: 0, answer: 0 }

// Nodes are only ever added, so a set keeps its meaning for as long as its diagram lasts.
pub type Diagram {
  pub readonly variable_count: VariableCount,
  pub readonly nodes: List<Node>,
  pub readonly work_done: Size = 0,  // How many times an operation had to split its sets.
  positions: Map<Node, Cases>,
  cache: List<Choice>,
}
  claim is_ordered(@nodes, @variable_count)
  claim every node, set in @positions { 2 <= set < @nodes.size and @nodes[set] == node }
  claim @cache.size > 0 and every choice in @cache { is_right(@nodes, choice) }

pub fn Diagram.new(variable_count: VariableCount) -> Diagram {
  claim result.variable_count == variable_count

  leaves = [no_cases, all_cases].map(set => {
    Node { variable: variable_count, if_false: set, if_true: set }
  })

  Diagram { variable_count, nodes: leaves, positions: Map(), cache: List.filled(64, blank_choice) }
}

// Returns the cases in which a literal holds.
pub fn Diagram.of_literal(edit self, literal: Literal) -> Cases {
  require literal.variable < @variable_count
  claim @extends(old self) and @knows(result)
  claim every case: [Bool] {
    @has(result, case) == (value_in(case, literal.variable) == literal.value)
  }

  (if_false, if_true) = if literal.value { (no_cases, all_cases) } else { (all_cases, no_cases) }
  @join(Node { variable: literal.variable, if_false, if_true })
}

// Returns the cases that a term matches.
pub fn Diagram.of_term(edit self, term: [Literal]) -> Cases {
  claim @extends(old self) and @knows(result)
  claim every case: [Bool] { @has(result, case) == matches(term, case) }
  claim fits(term, @variable_count)  // `of_literal` panics if it doesn't.

  // Going backward through a sorted term puts each new node on top, which takes one step.
  var set = all_cases
  for literal in reverse term {
    single = @of_literal(literal)
    set = @intersection(single, set)
  }

  set
}

pub fn Diagram.intersection(edit self, a: Cases, b: Cases) -> Cases {
  require a < @nodes.size, b < @nodes.size
  claim @extends(old self) and @knows(result)
  claim every case: [Bool] { @has(result, case) == (@has(a, case) and @has(b, case)) }
  claim @top(result) >= min(@top(a), @top(b))

  @choose(a, b, no_cases)
}

pub fn Diagram.union(edit self, a: Cases, b: Cases) -> Cases {
  require a < @nodes.size, b < @nodes.size
  claim @extends(old self) and @knows(result)
  claim every case: [Bool] { @has(result, case) == (@has(a, case) or @has(b, case)) }
  claim @top(result) >= min(@top(a), @top(b))

  @choose(a, all_cases, b)
}

pub fn Diagram.difference(edit self, a: Cases, b: Cases) -> Cases {
  require a < @nodes.size, b < @nodes.size
  claim @extends(old self) and @knows(result)
  claim every case: [Bool] { @has(result, case) == (@has(a, case) and not @has(b, case)) }

  @choose(b, no_cases, a)
}

// Returns the set that's like `inside` within `test`, and like `outside` everywhere else.
pub fn Diagram.choose(edit self, test: Cases, inside: Cases, outside: Cases) -> Cases {
  require test < @nodes.size, inside < @nodes.size, outside < @nodes.size
  claim @extends(old self)
  claim is_right(@nodes, Choice { test, inside, outside, answer: result })
  claim terminates

  @choose_within(test, inside, outside, Size.largest()) else panic("no call does that much work")
}

// Like `choose`, but gives up and returns none once it has added `limit` to `work_done`.
pub fn Diagram.choose_within(
  edit self,
  test: Cases,
  inside: Cases,
  outside: Cases,
  limit: Size,
) -> Cases? {
  require test < @nodes.size, inside < @nodes.size, outside < @nodes.size
  claim @extends(old self)
  claim if result is some(answer) { is_right(@nodes, Choice { test, inside, outside, answer }) }
  claim terminates

  @choose_part(test, inside, outside, @work_done, limit)
}

// Does part of a `choose_within`, which began when `work_done` was `start`.
fn Diagram.choose_part(
  edit self,
  test: Cases,
  inside: Cases,
  outside: Cases,
  start: Size,
  limit: Size,
) -> Cases? {
  require test < @nodes.size, inside < @nodes.size, outside < @nodes.size
  claim @extends(old self)
  claim if result is some(answer) { is_right(@nodes, Choice { test, inside, outside, answer }) }
  claim terminates
  decreases test + inside + outside

  if test == all_cases or inside == outside { return inside }
  if test == no_cases { return outside }
  if inside == all_cases and outside == no_cases { return test }

  slot = hash(test, inside, outside) % @cache.size
  seen = @cache[slot]
  if seen.test == test and seen.inside == inside and seen.outside == outside { return seen.answer }
  if @work_done - start >= limit { return none }

  variable = min(@nodes[test].variable, min(@nodes[inside].variable, @nodes[outside].variable))
  tests = @split(test, variable)
  insides = @split(inside, variable)
  outsides = @split(outside, variable)

  // allow(deep-input): Each level is for a later variable.
  if_false = try @choose_part(tests.if_false, insides.if_false, outsides.if_false, start, limit)
  if_true = try @choose_part(tests.if_true, insides.if_true, outsides.if_true, start, limit)
  answer = @join(Node { variable, if_false, if_true })
  @remember(Choice { test, inside, outside, answer }, start)
  answer
}

// Unlike `intersection`, this adds no nodes, and stops at the first case that's in both sets.
pub fn Diagram.are_disjoint(edit self, a: Cases, b: Cases) -> Bool {
  require a < @nodes.size, b < @nodes.size
  claim @extends(old self)
  claim result == every case: [Bool] { not (@has(a, case) and @has(b, case)) }

  @are_disjoint_part(a, b, @work_done)
}

fn Diagram.are_disjoint_part(edit self, a: Cases, b: Cases, start: Size) -> Bool {
  require a < @nodes.size, b < @nodes.size
  claim @nodes == old @nodes and @variable_count == old @variable_count
  claim result == every case: [Bool] { not (@has(a, case) and @has(b, case)) }
  claim terminates
  decreases a + b

  if a == no_cases or b == no_cases { return true }
  prove @has(a, @example(a)) and @has(b, @example(b))
  if a == all_cases or b == all_cases { return false }

  empty = Choice { test: a, inside: b, outside: no_cases, answer: no_cases }
  if @cache[hash(a, b, no_cases) % @cache.size] == empty { return true }

  variable = min(@nodes[a].variable, @nodes[b].variable)
  first = @split(a, variable)
  second = @split(b, variable)
  proof sides_overlap_within(self, a, b, variable, first, second)

  // allow(deep-input): Each level is for a later variable.
  if not @are_disjoint_part(first.if_false, second.if_false, start) { return false }
  if not @are_disjoint_part(first.if_true, second.if_true, start) { return false }
  @remember(empty, start)
  true
}

// Returns the cases that would be in a set if they were changed to make a literal hold.
pub fn Diagram.assuming(edit self, set: Cases, literal: Literal) -> Cases {
  require set < @nodes.size, literal.variable < @variable_count
  claim @extends(old self) and @is_assuming(set, literal, result)

  var known = Map<Cases, Cases>()
  @assume_part(set, literal, edit known)
}

fn Diagram.assume_part(
  edit self,
  set: Cases,
  literal: Literal,
  edit known: Map<Cases, Cases>,
) -> Cases {
  require set < @nodes.size, literal.variable < @variable_count
  proved require every each, answer in known { @is_assuming(each, literal, answer) }
  claim @extends(old self) and @is_assuming(set, literal, result)
  claim every each, answer in known { @is_assuming(each, literal, answer) }
  claim terminates
  decreases set

  node = @nodes[set]
  if node.variable >= literal.variable {
    side = @split(set, literal.variable).side(literal.value)
    prove every case: [Bool] {
      @has(side, with_value(case, literal.variable, literal.value)) == @has(side, case)
    } by {
      ignores_variable(self, side, case, literal.variable, literal.value)
    }

    return side
  }

  if known.get(set) is some(answer) { return answer }

  // allow(deep-input): Each level is for a later variable.
  if_false = @assume_part(node.if_false, literal, edit known)
  if_true = @assume_part(node.if_true, literal, edit known)
  answer = @join(Node { variable: node.variable, if_false, if_true })
  known[set] = answer
  @work_done += 1
  answer
}

// Splits a set by a variable, which mustn't come after the first one that the set depends on.
pub fn Diagram.split(self, set: Cases, variable: Size) -> Node {
  require set < @nodes.size, variable <= @nodes[set].variable
  claim if variable < @variable_count { @is_split(set, variable, result) }

  node = @nodes[set]
  if node.variable == variable { node } else { Node { variable, if_false: set, if_true: set } }
}

// Returns one of a set's cases, with false for each variable that it's free to choose.
pub fn Diagram.example(self, set: Cases) -> List<Bool> {
  require set != no_cases, set < @nodes.size
  claim result.size == @variable_count and @has(set, result)
  claim terminates
  decreases set

  if set == all_cases { return List.filled(@variable_count, false) }
  node = @nodes[set]
  value = node.if_false == no_cases
  rest = node.side(value)
  var case = @example(rest)  // allow(deep-input): Each level is for a later variable.
  proof ignores_earlier(@nodes, @variable_count, rest, case, node.variable, value)
  case[node.variable] = value
  case
}

// The opposite of `split`. Equal sets get the same node, so they can be compared with `==`.
fn Diagram.join(edit self, node: Node) -> Cases {
  proved require is_above(@nodes, node, node.if_false) and is_above(@nodes, node, node.if_true)
  claim @extends(old self) and @knows(result) and @nodes[result].variable >= node.variable
  claim every case: [Bool] {
    @has(result, case)
      == @has(if value_in(case, node.variable) { node.if_true } else { node.if_false }, case)
  }

  if node.if_false == node.if_true { return node.if_true }
  if @positions.get(node) is some(known) { return known }

  set = Cases(@nodes.size)
  proof adding_changes_nothing(@nodes, node)
  @nodes.push(node)
  @positions[node] = set
  set
}

// The cache keeps one call for each slot. It grows in step with the diagram, and also with the work
// of one `choose`, which can meet far more pairs of nodes than there are nodes. If it lost most of
// their answers, that work would be exponential.
fn Diagram.remember(edit self, choice: Choice, start: Size) {
  proved require is_right(@nodes, choice)
  claim @nodes == old @nodes and @variable_count == old @variable_count

  needed = max(@nodes.size, @work_done - start)
  if @cache.size < needed { @cache.grow_to(2 * needed, blank_choice) }
  slot = hash(choice.test, choice.inside, choice.outside) % @cache.size
  @cache[slot] = choice
  @work_done += 1
}

fn hash(a: Cases, b: Cases, c: Cases) -> Size {
  multiplier: u64 = 0x9e37_79b9_7f4a_7c15
  Size(((((u64(a) *% multiplier) +% u64(b)) *% multiplier +% u64(c)) *% multiplier) >> 24)
}

// The claims above are written in terms of these definitions.

pub spec fn Diagram.has(self, set: Cases, case: [Bool]) -> Bool { leads_to_true(@nodes, set, case) }

pub spec fn Diagram.knows(self, set: Cases) -> Bool { set < @nodes.size }

// The first variable that a set depends on, or `variable_count` if there's none.
pub spec fn Diagram.top(self, set: Cases) -> Int {
  if set < @nodes.size { @nodes[set].variable } else { @variable_count }
}

// The sides only depend on later variables, and together they make the set.
pub spec fn Diagram.is_split(self, set: Cases, variable: Int, sides: Node) -> Bool {
  @knows(sides.if_false)
    and @knows(sides.if_true)
    and variable < min(@top(sides.if_false), @top(sides.if_true))
    and (set == no_cases or sides.if_false != no_cases or sides.if_true != no_cases)
    and every case: [Bool] {
      @has(set, case)
        == @has(if value_in(case, variable) { sides.if_true } else { sides.if_false }, case)
    }
}

pub spec fn Diagram.is_assuming(self, set: Cases, literal: Literal, answer: Cases) -> Bool {
  literal.variable < @variable_count
    and @knows(set)
    and @knows(answer)
    and @top(answer) >= @top(set)
    and every case: [Bool] {
      @has(answer, case) == @has(set, with_value(case, literal.variable, literal.value))
        and if value_in(case, literal.variable) == literal.value {
          @has(answer, case) == @has(set, case)
        }
    }
}

// Every set of the earlier diagram is still here, and means the same.
pub spec fn Diagram.extends(self, earlier: Diagram) -> Bool {
  @variable_count == earlier.variable_count and keeps_sets(earlier.nodes, @nodes)
}

spec fn keeps_sets(before: [Node], after: [Node]) -> Bool {
  before.size <= after.size
    and (every at in 0..before.size { after[at] == before[at] })
    and every set: Cases, case: [Bool] {
      if set < before.size {
        leads_to_true(after, set, case) == leads_to_true(before, set, case)
      }
    }
}

spec fn leads_to_true(nodes: [Node], set: Cases, case: [Bool]) -> Bool {
  decreases set

  if set < 2 or set >= nodes.size { return set == all_cases }
  node = nodes[set]
  next = if value_in(case, node.variable) { node.if_true } else { node.if_false }
  next < set and leads_to_true(nodes, next, case)
}

spec fn is_above(nodes: [Node], node: Node, child: Cases) -> Bool {
  child < nodes.size and node.variable < nodes[child].variable
}

// The two leaves come first. Every other node has two different children, which are older than it
// is and test later variables.
spec fn is_ordered(nodes: [Node], variable_count: Int) -> Bool {
  nodes.size >= 2 and every at, node in nodes {
    if at < 2 {
      node.variable == variable_count
    } else {
      node.variable < variable_count
        and node.if_false != node.if_true
        and node.if_false < at
        and node.if_true < at
        and is_above(nodes, node, node.if_false)
        and is_above(nodes, node, node.if_true)
    }
  }
}

spec fn is_right(nodes: [Node], choice: Choice) -> Bool {
  Choice { test, inside, outside, answer } = choice
  max(max(test, inside), max(outside, answer)) < nodes.size
    and nodes[answer].variable
      >= min(nodes[test].variable, min(nodes[inside].variable, nodes[outside].variable))
    and every case: [Bool] {
      leads_to_true(nodes, answer, case) == leads_to_true(
        nodes,
        if leads_to_true(nodes, test, case) { inside } else { outside },
        case,
      )
    }
}

proof fn adding_changes_nothing(nodes: [Node], node: Node) {
  claim keeps_sets(nodes, nodes + [node])
}

proof fn ignores_earlier(
  nodes: [Node],
  variable_count: Int,
  set: Cases,
  case: [Bool],
  variable: Size,
  value: Bool,
) {
  require is_ordered(nodes, variable_count), set < nodes.size
  require variable < nodes[set].variable, variable < case.size
  claim leads_to_true(nodes, set, case.with_item_at(variable, value))
    == leads_to_true(nodes, set, case)
}

// A case that's in the same side of two sets is in both sets, once it has that side's value.
proof fn sides_overlap_within(
  diagram: Diagram,
  a: Cases,
  b: Cases,
  variable: Size,
  first: Node,
  second: Node,
) {
  require diagram.is_split(a, variable, first), diagram.is_split(b, variable, second)
  claim every case: [Bool], value: Bool {
    if diagram.has(first.side(value), case) and diagram.has(second.side(value), case) {
      any both: [Bool] { diagram.has(a, both) and diagram.has(b, both) }
    }
  } by {
    ignores_variable(diagram, first.side(value), case, variable, value)

    // The changed case stays in the second side for the same reason.
    ignores_variable(diagram, second.side(value), case, variable, value)
  }
}

// A set doesn't depend on any variable before its top one.
pub proof fn ignores_variable(
  diagram: Diagram,
  set: Cases,
  case: [Bool],
  variable: Size,
  value: Bool,
) {
  require diagram.knows(set), variable < diagram.top(set)
  claim diagram.has(set, with_value(case, variable, value)) == diagram.has(set, case)
  decreases set

  if set >= 2 {
    ignores_variable(diagram, diagram.nodes[set].if_false, case, variable, value)
    ignores_variable(diagram, diagram.nodes[set].if_true, case, variable, value)
  }
}

// Two cases with the same values are in the same sets, whatever their sizes are.
pub proof fn only_values_count(diagram: Diagram, set: Cases, a: [Bool], b: [Bool]) {
  require every variable: Size { value_in(a, variable) == value_in(b, variable) }
  claim diagram.has(set, a) == diagram.has(set, b)
}
