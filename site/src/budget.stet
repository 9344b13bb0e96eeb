// A limit on a search's work, so that the page always answers. It counts steps and not seconds, so
// every device gets the same stacks.

pub data OutOfSteps {}

pub type Budget { pub readonly steps_left: Int }

pub fn Budget.new(steps: Int) -> Budget { Budget { steps_left: steps } }

pub fn Budget.spend(edit self, steps: Int) {
  @steps_left -= steps
  if @steps_left < 0 { fail OutOfSteps {} }
}
