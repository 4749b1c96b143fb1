// A limit on a search's work. It counts steps and not time, so the same input always gets the same
// answer. A step is about the work of reading one number from a list.

import ../core/diagram { Cases, Diagram, all_cases, no_cases }

// What it costs to look something up in a large hash table, and add it.
pub const steps_per_lookup = 40

pub type Budget { pub readonly left: Size }
pub data OutOfSteps {}

pub fn Budget.new(steps: Size) -> Budget { Budget { left: steps } }

pub fn Budget.spend(edit self, steps: Size) fails OutOfSteps {
  if steps > @left {
    @left = 0
    fail OutOfSteps {}
  }

  @left -= steps
}

// Pays for the work that a diagram has done since its `work_done` was `start`.
pub fn Budget.spend_since(edit self, start: Size, diagram: Diagram) fails OutOfSteps {
  @spend(steps_per_lookup * (diagram.work_done - start))
}

// Two sets can combine into one that's their product in size, so these stop partway if they must.

pub fn Budget.intersection(edit self, edit diagram: Diagram, a: Cases, b: Cases) -> Cases {
  require a < diagram.nodes.size, b < diagram.nodes.size
  claim diagram.extends(old diagram)
  claim if succeeds {
    diagram.knows(result) and diagram.top(result) >= min(diagram.top(a), diagram.top(b))
  }

  claim if succeeds {
    every case: [Bool] {
      diagram.has(result, case) == (diagram.has(a, case) and diagram.has(b, case))
    }
  }

  @choose(edit diagram, a, b, no_cases)
}

pub fn Budget.union(edit self, edit diagram: Diagram, a: Cases, b: Cases) -> Cases {
  require a < diagram.nodes.size, b < diagram.nodes.size
  claim diagram.extends(old diagram)
  claim if succeeds {
    diagram.knows(result) and diagram.top(result) >= min(diagram.top(a), diagram.top(b))
  }

  claim if succeeds {
    every case: [Bool] {
      diagram.has(result, case) == (diagram.has(a, case) or diagram.has(b, case))
    }
  }

  @choose(edit diagram, a, all_cases, b)
}

pub fn Budget.difference(edit self, edit diagram: Diagram, a: Cases, b: Cases) -> Cases {
  require a < diagram.nodes.size, b < diagram.nodes.size
  claim diagram.extends(old diagram)
  claim if succeeds {
    diagram.knows(result) and every case: [Bool] {
      diagram.has(result, case) == (diagram.has(a, case) and not diagram.has(b, case))
    }
  }

  @choose(edit diagram, b, no_cases, a)
}

pub fn Budget.choose(
  edit self,
  edit diagram: Diagram,
  test: Cases,
  inside: Cases,
  outside: Cases,
) -> Cases {
  start = diagram.work_done
  answer = diagram.choose_within(test, inside, outside, @left / steps_per_lookup)
  @spend_since(start, diagram)
  answer else fail OutOfSteps {}
}
