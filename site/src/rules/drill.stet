// One trainee's progress.
import json { Json }
import random
import ./advice { verdict }
import ./change { is_within }
import ./floats { float_for }
import ./learner { Learner }
import ./money { Piece, how_many, worth }
import ./shift { Shift, chosen_for, marked_fairly, moved_on }
import ./till { handed_over, only_moved_pieces }

// Everyone meets the same first customer, so nothing needs saving until she has done something.
const first_seed = 9

const results_kept = 4

pub data ShiftResult { key number: Int, sales_right: Int, discrepancy: Int }
pub ShiftResult is Json

// `results` has the latest of the earlier shifts first. Out loud, she's asked where the count
// starts and is shown each figure. Otherwise she gets no help.
pub data Drill {
  shift: Shift,
  learner: Learner = Learner {},
  results: List<ShiftResult> = [],
  prefers_aloud: Bool = true,
}

pub Drill is Json

pub fn Drill.new() -> Drill {
  var rng = random.new(first_seed)
  Drill { shift: Shift(1, Learner {}, edit rng) }
}

pub fn Drill.hand_over(edit self) {
  claim if old @shift.stage() == :counting {
    handed_over(old @shift.till, @shift.till) and @shift.stage() == :reviewing
  } else {
    identical(self, old self)
  }

  claim if old @shift.stage() == :counting { marked_fairly(@shift, old @learner, @learner) }

  @shift.hand_over(edit @learner)
}

// Nothing calls this. It makes the calls that the page does, to prove that whatever she has done so
// far, she can hand over any pile from the drawer, and is told "Spot on" just if it's the change.
pub fn any_combination_is_judged_fairly(take drill: Drill, pile: [Piece]) -> Bool {
  claim result

  sale = copy drill.shift.till.sale else return true
  drill.shift.make(:start_again)
  if not is_within(pile, drill.shift.till.drawer) { return true }
  spec at_first = drill.shift.till
  for laid, piece in pile {
    invariant drill.shift.till.mat == pile[..laid] and only_moved_pieces(at_first, drill.shift.till)

    prove how_many(pile[..laid], piece) < how_many(pile, piece)
    prove how_many(drill.shift.till.drawer, piece) > 0
    drill.shift.make(:pick_up(piece))
  }

  drill.hand_over()
  served = drill.shift.till.just_served() else return false
  served.given == pile and (verdict(served) == "Spot on") == (worth(pile) == sale.change)
}

pub fn Drill.move_on(edit self, seed: Int) {
  claim moved_on(old @shift, @shift) and identical(@learner, old @learner)
  claim if old @shift.stage() == :reviewing and @shift.stage() == :counting {
    chosen_for(@learner, @shift.visit.plan, @shift.till)
  }

  var rng = random.new(seed)
  @shift.move_on(@learner, edit rng)
}

pub fn Drill.start_next_shift(edit self, seed: Int) {
  // What's remembered of a shift is the net of its mistakes, and the next has a fresh float.
  spec served = old @shift.till.served
  claim if old @shift.stage() == :cashed_up {
    @results.first() is some(kept)
      and kept.number == old @shift.number
      and kept.discrepancy == served.sum(it => it.sale.change - worth(it.given))
      and kept.sales_right == served.count(it => worth(it.given) == it.sale.change)
      and @shift.number == kept.number + 1
      and @shift.till.served.is_empty()
      and @shift.till.drawer == float_for(@shift.number).pieces()
  } else {
    identical(self, old self)
  }

  // A stumble on the last customer carries over to the next shift's first.
  claim identical(@learner, old @learner)
  claim if old @shift.stage() == :cashed_up { chosen_for(@learner, @shift.visit.plan, @shift.till) }

  if @shift.stage() != :cashed_up { return }
  till = @shift.till
  @results.insert(0, ShiftResult {
    number: @shift.number,
    sales_right: till.sales_right(),
    discrepancy: till.discrepancy(),
  })

  @results.truncate(results_kept)
  var rng = random.new(seed)
  @shift = Shift(@shift.number + 1, @learner, edit rng)
}
