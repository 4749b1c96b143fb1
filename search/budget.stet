// A limit on a search's work. It counts steps and not time, so the same input always gets the same
// answer. A step is about the work of reading one number from a list.

pub type Budget { left: Size }
pub data OutOfSteps {}

pub fn Budget.new(steps: Size) -> Budget { Budget { left: steps } }

pub fn Budget.spend(edit self, steps: Size) fails OutOfSteps {
  if steps > @left {
    @left = 0
    fail OutOfSteps {}
  }

  @left -= steps
}
