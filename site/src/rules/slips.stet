// Follows a count to find where it went wrong.
//
// What she called is known. Where she called nothing, each likely false start is tried, and the
// one from which her pieces best reach the payment is taken to be hers.
import json { Json }
import ./count { Calls, Count, running_count, starts_after_extra }
import ./money { Piece, dollar, worth }
import ./sale { Sale }
import ./skills { Mark, Skill }
import ./till { Served }

pub table Slip               | skill: Skill {
  misrounded(to: Int)        | :rounding
  rounded_each_line(to: Int) | :rounding
  extra_ignored              | :extra
  extra_added                | :extra
  extra_taken_twice          | :extra
  missed_dollar              | :dollar
  stepped_over_dollar        | :dollar
  dollar_out                 | :dollar
  lost_count                 | :count
}

pub Slip is Json

// `stumbles` led to wrong change, and `wobbles` didn't.
pub data Reading { stumbles: List<Slip> = [], wobbles: List<Slip> = [] }
pub Reading is Json

// A place that a count could have started from, and the slips that lead there.
data Start { cents: Int, slips: List<Slip> }

// `abandoned` has the count as it stood each time that she went back on it.
pub fn read_count(served: Served, calls: Calls, abandoned: [Count]) -> Reading {
  // Right change is never held against her as a stumble.
  claim if served.is_right() { result.stumbles.is_empty() }

  // Wrong change is never passed off as a clean count.
  claim if not served.is_right() { not result.stumbles.is_empty() }

  // She can lose count in any sale, but isn't blamed for another skill that it didn't call for.
  claim if calls.could_be_asked_of(served.sale) { could_happen_in(served.sale, result.stumbles) }

  // Keeping count has no wobbles.
  claim not result.wobbles.has(:lost_count)

  // Only a count that never landed on a dollar is told that it didn't.
  claim if result.stumbles.has(:missed_dollar) { not has_landed(served.sale, calls, served.given) }
  claim if result.wobbles.has(:missed_dollar) {
    any attempt in abandoned { not has_landed(served.sale, attempt.calls, attempt.pile) }
  }

  // Going back with no silver on the mat earns no wobble for crossing a dollar.
  claim if result.wobbles.has(:missed_dollar) or result.wobbles.has(:dollar_out) {
    any attempt in abandoned {
      any piece in attempt.pile { piece.cents < 100 }
    }
  }

  var reading = Reading {}
  var harmless = abandoned.flat_map(attempt => caught_slips(served, attempt))
  if served.is_right() {
    harmless += called_slips(served.sale, calls)
    if steps_over_dollar(served, served.given) { harmless.push(:stepped_over_dollar) }
  } else {
    reading.stumbles = explain(served.sale, Count { calls, pile: served.given }, is_finished: true)
  }

  // One remark on each skill is enough.
  for slip in harmless {
    if slip != :lost_count and not reading.mentions(slip.skill) { reading.wobbles.push(slip) }
  }

  reading
}

spec fn could_happen_in(sale: Sale, slips: [Slip]) -> Bool {
  every slip in slips { slip == :lost_count or slip.skill.is_needed_for(sale) }
}

// A piece brought her running count to a whole dollar.
spec fn has_landed(sale: Sale, calls: Calls, pile: [Piece]) -> Bool {
  any laid in 1..=pile.size { (own_start(sale, calls) + worth(pile[..laid])) % 100 == 0 }
}

// This goes by her own figures, and by the right ones where she picked none.
spec fn own_start(sale: Sale, calls: Calls) -> Int {
  calls.start else ((calls.cash_total(sale) else sale.due) - worth(sale.extra))
}

pub spec fn Reading.stumbled_on(self, skill: Skill) -> Bool {
  any slip in @stumbles { slip.skill == skill }
}

fn Reading.mentions(self, skill: Skill) -> Bool {
  (@stumbles + @wobbles).any(slip => slip.skill == skill)
}

// This is none if the sale showed nothing about the skill.
pub fn Reading.mark(self, skill: Skill, served: Served, calls: Calls) -> Mark? {
  if @stumbles.any(slip => slip.skill == skill) { return :stumble }
  if not skill.is_tested_by(served.sale) { return none }
  if @wobbles.any(slip => slip.skill == skill) { return :wobble }

  // Wrong change earns credit only for a figure that she picked, and never for a guess at one.
  was_picked = match skill {
    :rounding => calls.total == served.sale.due
    :extra => calls.cash_total(served.sale) is some(total)
      and calls.start == total - worth(served.sale.extra)
    :dollar | :count => false
  }

  if served.is_right() or was_picked { :clean } else { none }
}

fn caught_slips(served: Served, attempt: Count) -> List<Slip> {
  claim if result.has(:missed_dollar) { not has_landed(served.sale, attempt.calls, attempt.pile) }
  claim if result.any(slip => slip.skill == :dollar) {
    any piece in attempt.pile { piece.cents < 100 }
  }

  if had_gone_wrong(served, attempt.pile) {
    explain(served.sale, attempt, is_finished: false)
  } else {
    called_slips(served.sale, attempt.calls)
  }
}

// Putting a piece back is only a change of mind, unless the count had already gone wrong.
fn had_gone_wrong(served: Served, pile: [Piece]) -> Bool {
  last = pile.last() else return false
  is_off_the_dollar = (served.sale.change - worth(pile)) % dollar != 0
  left_silver_early = is_off_the_dollar and not last.is_silver() and not silver(pile).is_empty()
  worth(pile) > served.sale.change or left_silver_early or steps_over_dollar(served, pile)
}

// Whether her silver passed the next dollar without stopping on it, when the drawer let her stop.
fn steps_over_dollar(served: Served, pile: [Piece]) -> Bool {
  gap = served.sale.change % dollar
  could_stop = running_count(0, served.example).has(gap)
  could_stop and worth(silver(pile)) > gap and not running_count(0, silver(pile)).has(gap)
}

fn silver(pile: [Piece]) -> List<Piece> { pile.filter(piece => piece.is_silver()) }

// Where a count ends up, compared with the payment. The less likely that is, the more `doubt` it
// casts on the start that was supposed.
table Landing     | doubt: Int {
  on_payment      | 0
  a_dollar_out    | 3
  dollars_out     | 5
  between_dollars | 6
}

const doubt_per_slip = 2

fn Start.doubt(self, sale: Sale, counted: Int, is_finished: Bool) -> Int {
  @slips.size * doubt_per_slip + landing(sale, @cents + counted, is_finished).doubt
}

fn landing(sale: Sale, reached: Int, is_finished: Bool) -> Landing {
  over = reached - sale.count_to()
  if over % dollar != 0 { return :between_dollars }
  if over == 0 or (over < 0 and not is_finished) { return :on_payment }
  if over.abs() == dollar { :a_dollar_out } else { :dollars_out }
}

fn explain(sale: Sale, attempt: Count, is_finished: Bool = true) -> List<Slip> {
  claim if is_finished and worth(attempt.pile) != sale.change { not result.is_empty() }
  claim if attempt.calls.could_be_asked_of(sale) { could_happen_in(sale, result) }
  claim if result.has(:missed_dollar) { not has_landed(sale, attempt.calls, attempt.pile) }

  counted = worth(attempt.pile)
  starts = possible_starts(sale, attempt.calls)
  start =
    starts.min_by(it => it.doubt(sale, counted, is_finished)) else panic("there's always a start")

  // If she goes back before any silver is down, she hadn't begun to cross the dollar.
  had_begun = if is_finished { counted > 0 } else { not silver(attempt.pile).is_empty() }
  was_crossing = sale.crosses_dollar() and had_begun
  had_landed = running_count(start.cents, attempt.pile).any(figure => figure % dollar == 0)

  // Those figures are the sums that `has_landed` speaks of.
  prove every laid in 1..=attempt.pile.size {
    running_count(start.cents, attempt.pile)[laid - 1] == start.cents + worth(attempt.pile[..laid])
  }

  match landing(sale, start.cents + counted, is_finished) {
    :on_payment => start.slips
    :a_dollar_out if was_crossing => start.slips + [:dollar_out]
    :between_dollars if was_crossing and not had_landed => start.slips + [:missed_dollar]
    else => start.slips + [:lost_count]
  }
}

fn called_slips(sale: Sale, calls: Calls) -> List<Slip> { possible_starts(sale, calls)[0].slips }

// The first of these supposes no slip beyond those that she called.
fn possible_starts(sale: Sale, calls: Calls) -> List<Start> {
  claim if calls.could_be_asked_of(sale) {
    every start in result { could_happen_in(sale, start.slips) }
  }

  // Only the right start has no slip behind it.
  claim every start in result {
    if start.slips.is_empty() { start.cents == sale.due - worth(sale.extra) }
  }

  // No start explains a slip in crossing a dollar.
  claim every start in result { not start.slips.any(slip => slip.skill == :dollar) }

  // Any start but her own supposes more slips than she called, so a count that ends between dollars
  // is always read from her own.
  spec called = if (calls.cash_total(sale) else sale.due) == sale.due { 0 } else { 1 }
  claim every start in result {
    start.cents == own_start(sale, calls) or (calls.start is none and start.slips.size > called)
  }

  claim if calls.start is none { result.first()?.slips.size == called }

  extra = worth(sale.extra)
  var starts = List<Start>()
  for tried, total in possible_totals(sale, calls) {
    invariant (tried == 0) == starts.is_empty()

    figures: List<Int> = if calls.start is some(start) {
      [start]
    } else {
      starts_after_extra(total, extra)
    }

    for added, cents in figures {
      invariant if calls.start is none and tried + added > 0 { starts[0].slips.size == called }

      slips = rounding_slips(sale, total) + extra_slips(extra, total - cents)
      starts.push(Start { cents, slips })
    }
  }

  // Of several extra coins, she may have taken off just one, or all but one.
  if calls.start is none and sale.extra.size > 1 {
    total = calls.cash_total(sale) else sale.due
    for taken_off in sale.extra.flat_map(coin => [coin.cents, extra - coin.cents]) {
      invariant starts.first()?.slips.size == called

      slips = rounding_slips(sale, total) + [:extra_ignored]
      starts.push(Start { cents: total - taken_off, slips })
    }
  }

  starts
}

fn possible_totals(sale: Sale, calls: Calls) -> List<Int> {
  if calls.cash_total(sale) is some(total) { return [total] }
  wrong_way = if sale.due < sale.total() { sale.due + 5 } else { sale.due - 5 }
  [sale.due, wrong_way, sale.rounded_by_line()]
}

fn rounding_slips(sale: Sale, total: Int) -> List<Slip> {
  if total == sale.due { return [] }
  if total == sale.rounded_by_line() { [:rounded_each_line(total)] } else { [:misrounded(total)] }
}

fn extra_slips(extra: Int, taken_off: Int) -> List<Slip> {
  if taken_off == extra { return [] }
  if taken_off == 0 { return [:extra_ignored] }
  if taken_off < 0 { [:extra_added] } else { [:extra_taken_twice] }
}
