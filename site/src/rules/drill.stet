// Everything that's kept from one visit to the page to the next.
import json { Json }
import random
import ./learner { Learner }
import ./shift { Shift }

// Everyone meets the same first customer, so nothing needs saving until she has done something.
const first_seed = 9

pub data Drill { shift: Shift, learner: Learner = Learner {} }
pub Drill is Json

pub fn Drill.new() -> Drill {
  var rng = random.new(first_seed)
  Drill { shift: Shift(1, Learner {}, edit rng) }
}

pub fn Drill.hand_over(edit self) { @shift.hand_over(edit @learner) }

pub fn Drill.move_on(edit self, seed: Int) {
  var rng = random.new(seed)
  @shift.move_on(@learner, edit rng)
}
