// Limits the time that goes into guesses at which services fit.
//
// In a tangled region, one start may bring in most of the services, only to be far over capacity,
// and each stopped service gets many such guesses. So once the steps are spent, a guess that's over
// capacity is soon dropped. Following a need is a step. A guess that fits is never dropped.

// These take about three seconds.
const usual_steps = 250_000_000

// How far a guess may go over capacity once they're spent, which is enough for a few services.
const hurried_steps = 50

pub type Effort { steps_left: Int? }

pub fn Effort.new(steps: Int? = usual_steps) -> Effort { Effort { steps_left: steps } }

// The steps after which the next guess is dropped if it doesn't fit.
pub fn Effort.patience(self) -> Int {
  if @steps_left is some(left) and left <= 0 { hurried_steps } else { Int.max_value() }
}

pub fn Effort.spend(edit self, steps: Int) { @steps_left = @steps_left.map(left => left - steps) }
