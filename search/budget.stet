// A limit on a search's work. It counts steps and not time, so the same input always gets the same
// answer. A step is about the work of reading one number from a list.

import ../core/diagram { Diagram }

// What it costs to look something up in a large hash table, and add it.
pub const steps_per_lookup = 40

pub type Budget { left: Size }
pub data OutOfSteps {}

pub fn Budget.new(steps: Size) -> Budget { Budget { left: steps } }

pub fn Budget.spend(edit self, steps: Size) fails OutOfSteps {
  if steps > @left {
    @left = 0
    fail OutOfSteps {}
  }

  @left -= steps
}

// Pays for the work that a diagram has done since its `work_done` was `start`.
pub fn Budget.spend_since(edit self, start: Size, diagram: Diagram) fails OutOfSteps {
  @spend(steps_per_lookup * (diagram.work_done - start))
}
