// A shift: a queue of customers at one till, and what the trainee did with each.
import json { Json }
import random { Rng }
import ./count { Calls, Count, after_calling }
import ./floats { float_for }
import ./learner { Learner, Plan }
import ./marks { blamed_fairly, picked_rightly, record_marks, recorded_stumbles }
import ./money { worth }
import ./moves { Move, mat_after }
import ./skills { Skill }
import ./slips { read_count }
import ./till { Served, Till, dropped, handed_over, only_moved_pieces }
import ./visits { Visit, calls_for, chosen_for, welcome }

pub const customers_a_shift = 8

pub type Stage = counting | reviewing | cashed_up

// `test_order` has the skill that each customer of a till test comes for. In practice it's empty.
// `abandoned` and `is_backing_up` hold her second thoughts in the open sale, as moves.stet notes
// them.
pub type Shift {
  pub readonly number: Int,
  pub readonly till: Till,
  pub readonly visit: Visit,
  earlier_visits: List<Visit> = [],
  abandoned: List<Count> = [],
  is_backing_up: Bool = false,
  is_cashed_up: Bool = false,
  pub readonly test_order: List<Skill> = [],
}
  // Each sale has its visit, and the drawer is only cashed up once the last customer has gone.
  claim @till.served.size == @earlier_visits.size + (if @till.sale is none { 1 } else { 0 })
  claim @earlier_visits.size < customers_a_shift
  claim if @is_cashed_up {
    @till.sale is none and @till.served.size == customers_a_shift
  }
  // A figure that was never asked for would be read as a slip that no skill is marked for.
  claim if @till.sale is some(sale) { @visit.calls.could_be_asked_of(sale) }
  // A test has two harder customers for each skill, and asks her no questions.
  claim if not @test_order.is_empty() {
    @test_order.size == customers_a_shift
      and every skill in Skill.all { @test_order.count(it => it == skill) == 2 }
      and @visit.plan == Plan { skill: @test_order[@earlier_visits.size], reason: :stretch }
      and @visit.calls == Calls {}
  }
  claim every method { @number == old @number and @test_order == old @test_order }
  claim every method { (old @till.safe).is_prefix_of(@till.safe) }
  // Her second thoughts count toward her marks unseen, so they only change along with what's seen.
  claim every method {
    if @till.sale == old @till.sale
        and @till.mat == old @till.mat
        and @visit.calls == old @visit.calls {
      @abandoned == old @abandoned and @is_backing_up == old @is_backing_up
    }
  }

pub Shift is Json

pub fn Shift.new(number: Int, learner: Learner, edit rng: Rng, is_test: Bool = false) -> Shift {
  claim result.number == number and result.is_test() == is_test and result.stage() == :counting
  claim result.till.drawer == float_for(number).pieces() and result.till.served.is_empty()
  claim result.till.mat.is_empty()
    and result.till.safe.is_empty()
    and result.visit.calls == Calls {}
  claim well_chosen(result, learner)

  var test_order = List<Skill>()
  if is_test {
    test_order = Skill.all[..] + Skill.all
    rng.shuffle(edit test_order)
  }

  var till = Till(float_for(number).pieces())
  visit = welcome(edit till, [], learner, edit rng, test_skill: test_order.first())
  Shift { number, till, visit, test_order }
}

// A till test is still one after its cash-up.
pub fn Shift.is_test(self) -> Bool { not @test_order.is_empty() }

// Until a test is cashed up, she gets no help and isn't told how it's going.
pub fn Shift.is_unfinished_test(self) -> Bool { @is_test() and not @is_cashed_up }

// What the customer's face, the progress dots and the sound go by.
pub fn Shift.seems_right(self, served: Served) -> Bool {
  claim if @is_test() and @stage() != :cashed_up {
    result
  } else {
    result == (worth(served.given) == served.sale.change)
  }

  @is_unfinished_test() or served.is_right()
}

pub fn Shift.stage(self) -> Stage {
  claim (result == :counting) == (@till.sale is not none)
  claim if result == :cashed_up { @till.served.size == 8 }

  if @is_cashed_up { :cashed_up } else if @till.sale is none { :reviewing } else { :counting }
}

pub fn Shift.visits(self) -> List<Visit> { @earlier_visits + [@visit] }

pub fn Shift.customer_number(self) -> Int { @earlier_visits.size + 1 }

pub fn Shift.is_on_last_customer(self) -> Bool { @customer_number() == customers_a_shift }

pub fn Shift.is_on_same_sale_as(self, other: Shift) -> Bool {
  @number == other.number
    and @customer_number() == other.customer_number()
    and @till.latest_sale() == other.till.latest_sale()
}

// This and the methods below do nothing at the wrong stage, so a repeated click is harmless.
pub fn Shift.make(edit self, move: Move) {
  // The mat changes just as she asked, and no piece is made or lost.
  claim if old @stage() == :counting {
    @till.mat == mat_after(move, old @till)
  } else {
    identical(self, old self)
  }

  claim only_moved_pieces(old @till, @till)

  // Her figures are kept as she called them, until she starts again.
  claim if old @till.sale is some(sale) {
    @visit.calls == match move {
      :call(cents) if not @is_test() => after_calling(old @visit.calls, sale, cents)
      :start_again => Calls {}
      else => old @visit.calls
    }
  }

  // A move that changes neither the mat nor her figures changes nothing, so it can't alter a mark.
  claim if @till.mat == old @till.mat and @visit.calls == old @visit.calls {
    identical(self, old self)
  }

  if @is_test() and move is :call(_) { return }
  before = @count()
  move.play(edit @till, edit @visit.calls)
  if @count() != before {
    move.note_second_thought(before, edit @abandoned, edit @is_backing_up)
  }
}

fn Shift.count(self) -> Count { Count { calls: @visit.calls, pile: @till.mat } }

// This isn't a `Move`, since it's no part of her count. It doesn't even part two pieces that go
// back in a row.
pub fn Shift.drop_in_safe(edit self) {
  claim dropped(old @till, @till)
  claim identical(self, Shift { ..old self, till: @till })

  @till.drop_in_safe()
}

pub fn Shift.hand_over(edit self, edit learner: Learner) {
  claim if old @stage() == :counting {
    handed_over(old @till, @till) and @stage() == :reviewing
  } else {
    identical(self, old self) and identical(learner, old learner)
  }

  claim if old @stage() == :counting { marked_fairly(self, old learner, learner) }

  // Only a count that set out from between two dollars can earn a tick for crossing one.
  claim if learner.recent(:dollar) != (old learner).recent(:dollar)
      and learner.recent(:dollar).last() == :clean {
    worth(old @till.mat) % 100 != 0
  }

  // Right change earns a tick for keeping count if it's $5 or more, and otherwise no mark for that.
  spec is_practice = not old @is_test()
  claim if is_practice and old @till.sale is some(sale) and worth(old @till.mat) == sale.change {
    if sale.change >= 500 {
      learner.recent(:count).last() == :clean
    } else {
      learner.recent(:count) == (old learner).recent(:count)
    }
  }

  // Wrong change earns no tick, except for a figure that she picked.
  claim if old @till.sale is some(sale) and worth(old @till.mat) != sale.change {
    every skill: Skill {
      learner.recent(skill) == (old learner).recent(skill)
        or learner.recent(skill).last() != :clean
        or picked_rightly(skill, sale, old @visit.calls)
    }
  }

  if @stage() != :counting { return }
  served = @till.hand_over()
  @visit.reading = read_count(served, @visit.calls, @abandoned)
  (@abandoned, @is_backing_up) = ([], false)
  if not @is_test() { record_marks(edit learner, @visit, served) }
}

// Brings in the next customer, or cashes up after the last.
pub fn Shift.move_on(edit self, edit learner: Learner, edit rng: Rng) {
  claim moved_on(old self, self)
  claim if old @stage() == :reviewing and @stage() == :counting { well_chosen(self, learner) }
  claim identical(learner, old learner) or finished_test(old self, self)

  if @stage() != :reviewing { return }
  if @is_on_last_customer() {
    @is_cashed_up = true
    if @is_test() {
      for index, visit in @visits() { record_marks(edit learner, visit, @till.served[index]) }
    }
  } else {
    @earlier_visits.push(@visit)
    test_skill = @test_order.get(@earlier_visits.size)
    @visit = welcome(edit @till, @earlier_visits, learner, edit rng, test_skill: test_skill)
  }
}

pub spec fn finished_test(before: Shift, after: Shift) -> Bool {
  before.is_unfinished_test() and after.is_test() and after.stage() == :cashed_up
}

// No money moves between customers, and the next one's count starts afresh.
pub spec fn moved_on(before: Shift, after: Shift) -> Bool {
  if before.stage() != :reviewing { return identical(after, before) }
  after.till.drawer == before.till.drawer
    and after.till.safe == before.till.safe
    and after.till.served == before.till.served
    and after.till.mat.is_empty()
    and if before.till.served.size == customers_a_shift {
      after.stage() == :cashed_up
    } else {
      after.stage() == :counting and after.visit.calls == Calls {}
    }
}

pub spec fn well_chosen(shift: Shift, learner: Learner) -> Bool {
  if shift.is_test() {
    calls_for(shift.visit.plan.skill, shift.till)
  } else {
    chosen_for(learner, shift.visit.plan, shift.till)
  }
}

// This is about the sale that has just finished. In a test, her marks wait for the cash-up.
pub spec fn marked_fairly(shift: Shift, before: Learner, after: Learner) -> Bool {
  served = shift.till.just_served() else return false
  reading = shift.visit.reading
  blamed_fairly(served, reading)
    and if shift.is_test() {
      identical(after, before)
    } else {
      recorded_stumbles(reading, before, after)
    }
}
