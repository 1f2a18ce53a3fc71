// Everything that's kept from one visit to the page to the next.
import json { Json }
import random
import ./learner { Learner }
import ./shift { Shift }

// Everyone meets the same first customer, so nothing needs saving until she has done something.
const first_seed = 9

const results_kept = 4

pub data ShiftResult { key number: Int, sales_right: Int, discrepancy: Int }
pub ShiftResult is Json

// `results` has the latest of the earlier shifts first.
pub data Drill { shift: Shift, learner: Learner = Learner {}, results: List<ShiftResult> = [] }
pub Drill is Json

pub fn Drill.new() -> Drill {
  var rng = random.new(first_seed)
  Drill { shift: Shift(1, Learner {}, edit rng) }
}

pub fn Drill.hand_over(edit self) { @shift.hand_over(edit @learner) }

pub fn Drill.move_on(edit self, seed: Int) {
  var rng = random.new(seed)
  @shift.move_on(@learner, edit rng)
}

pub fn Drill.start_next_shift(edit self, seed: Int) {
  if @shift.stage() != :cashed_up { return }
  till = @shift.till
  @results.insert(0, ShiftResult {
    number: @shift.number,
    sales_right: till.sales_right(),
    discrepancy: till.discrepancy(),
  })

  @results.truncate(results_kept)
  var rng = random.new(seed)
  @shift = Shift(@shift.number + 1, @learner, edit rng)
}
