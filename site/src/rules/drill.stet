// One trainee's progress.
import json { Json }
import random
import ./advice { next_step, verdict }
import ./change { is_within }
import ./floats { float_for }
import ./learner { Learner }
import ./money { Piece, how_many, worth }
import ./moves { Move }
import ./shift { Shift, customers_a_shift, finished_test, marked_fairly, moved_on, well_chosen }
import ./till { dropped, handed_over, only_moved_pieces }

// Everyone meets the same first customer, so nothing needs saving until she has done something.
const first_seed = 9

const results_kept = 4

pub data ShiftResult { key number: Int, sales_right: Int, discrepancy: Int, is_test: Bool = false }
pub ShiftResult is Json

// `results` has the latest of the earlier shifts first. Out loud, she's asked where the count
// starts and is shown each figure. Otherwise she gets no help.
pub type Drill {
  pub readonly shift: Shift,
  pub readonly learner: Learner = Learner {},
  pub readonly results: List<ShiftResult> = [],
  pub readonly prefers_aloud: Bool = true,
  pub readonly is_ready: Bool = false,
}
  // Finishing a test decides whether she's ready for the till, and nothing else changes that.
  claim every method {
    @is_ready
      == if finished_test(old @shift, @shift) {
        @shift.till.served.size == 8
          and every it in @shift.till.served { worth(it.given) == it.sale.change }
      } else {
        old @is_ready
      }
  }
  // A test can't be restarted or abandoned, and leaves her way of counting as it was.
  claim every method {
    if old @shift.is_unfinished_test() {
      @shift.number == old @shift.number
        and @shift.test_order == old @shift.test_order
        and (old @shift.till.served).is_prefix_of(@shift.till.served)
        and @prefers_aloud == old @prefers_aloud
    }
  }
  // Her marks wait for a test's cash-up.
  claim every method {
    if @shift.is_unfinished_test() { identical(@learner, old @learner) }
  }
  // Nothing comes back from the safe during a shift.
  claim every method {
    if @shift.number == old @shift.number { (old @shift.till.safe).is_prefix_of(@shift.till.safe) }
  }

pub Drill is Json

pub fn Drill.new() -> Drill {
  claim not result.is_ready and not result.shift.is_test() and result.counts_aloud()
  claim result.shift.till.safe.is_empty()

  var rng = random.new(first_seed)
  Drill { shift: Shift(1, Learner {}, edit rng) }
}

pub fn Drill.counts_aloud(self) -> Bool { @prefers_aloud and not @shift.is_unfinished_test() }

pub fn Drill.set_counts_aloud(edit self, is_on: Bool) {
  if not @shift.is_unfinished_test() { @prefers_aloud = is_on }
}

pub fn Drill.make(edit self, move: Move) { @shift.make(move) }

pub fn Drill.drop_in_safe(edit self) {
  claim dropped(old @shift.till, @shift.till)

  // A drop earns no mark, and leaves her figures as they are.
  claim identical(self, Drill { ..old self, shift: @shift }) and @shift.visit == old @shift.visit

  @shift.drop_in_safe()
}

pub fn Drill.hand_over(edit self) {
  claim if old @shift.stage() == :counting {
    handed_over(old @shift.till, @shift.till) and @shift.stage() == :reviewing
  } else {
    identical(self, old self)
  }

  claim if old @shift.stage() == :counting { marked_fairly(@shift, old @learner, @learner) }

  @shift.hand_over(edit @learner)
}

// Nothing calls this. It makes the calls that the page does, to prove that whatever she has done so
// far, she can hand over any pile from the drawer, and is told "Spot on" just if it's the change.
pub fn any_combination_is_judged_fairly(take drill: Drill, pile: [Piece]) -> Bool {
  claim result

  sale = copy drill.shift.till.sale else return true
  drill.make(:start_again)
  if not is_within(pile, drill.shift.till.drawer) { return true }
  spec at_first = drill.shift.till
  for laid, piece in pile {
    invariant drill.shift.till.mat == pile[..laid] and only_moved_pieces(at_first, drill.shift.till)

    prove how_many(pile[..laid], piece) < how_many(pile, piece)
    prove how_many(drill.shift.till.drawer, piece) > 0
    drill.make(:pick_up(piece))
  }

  drill.hand_over()
  served = drill.shift.till.just_served() else return false
  served.given == pile and (verdict(served) == "Spot on") == (worth(pile) == sale.change)
}

pub fn Drill.move_on(edit self, seed: Int) {
  claim moved_on(old @shift, @shift)
  claim identical(@learner, old @learner) or finished_test(old @shift, @shift)
  claim if old @shift.stage() == :reviewing and @shift.stage() == :counting {
    well_chosen(@shift, @learner)
  }

  if @shift.stage() != :reviewing { return }
  var rng = random.new(seed)
  @shift.move_on(edit @learner, edit rng)
  if @shift.is_test() and @shift.stage() == :cashed_up {
    @is_ready = @shift.till.sales_right() == customers_a_shift
  }
}

pub fn Drill.offers_test(self) -> Bool {
  claim result
    == (@shift.stage() == :cashed_up
      and not @shift.is_test()
      and next_step(@shift.till, @learner, @prefers_aloud).starts_with("All four are solid"))

  @shift.stage() == :cashed_up
    and not @shift.is_test()
    and @learner.weakest() is none
    and @shift.till.sales_right() == customers_a_shift
}

pub fn Drill.start_next_shift(edit self, seed: Int, is_test: Bool = false) {
  spec starts = old @shift.stage() == :cashed_up and (not is_test or (old self).offers_test())

  // What's remembered of a shift is the net of its mistakes, and the next has a fresh float.
  spec served = old @shift.till.served
  claim if starts {
    @results.first() is some(kept)
      and kept.number == old @shift.number
      and kept.discrepancy == served.sum(it => it.sale.change - worth(it.given))
      and kept.sales_right == served.count(it => worth(it.given) == it.sale.change)
      and kept.is_test == old @shift.is_test()
      and @shift.number == kept.number + 1
      and @shift.is_test() == is_test
      and @shift.till.served.is_empty()
      and @shift.till.safe.is_empty()
      and @shift.till.drawer == float_for(@shift.number).pieces()
  } else {
    identical(self, old self)
  }

  // A stumble on the last customer carries over to the next shift's first.
  claim identical(@learner, old @learner)
  claim if starts { well_chosen(@shift, @learner) }

  if @shift.stage() != :cashed_up or (is_test and not @offers_test()) { return }
  till = @shift.till
  @results.insert(0, ShiftResult {
    number: @shift.number,
    sales_right: till.sales_right(),
    discrepancy: till.discrepancy(),
    is_test: @shift.is_test(),
  })

  @results.truncate(results_kept)
  var rng = random.new(seed)
  @shift = Shift(@shift.number + 1, @learner, edit rng, is_test: is_test)
}
