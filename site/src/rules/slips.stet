// Follows a count from the start that starts.stet guesses, to find where it went wrong.
import json { Json }
import ./count { Calls, Count, running_count }
import ./money { Piece, dollar, worth }
import ./sale { Sale }
import ./skills { Mark, Skill }
import ./starts { Guess, called_start, final_landing, guess_start, landing_so_far, own_start }
import ./till { Served }

pub table Slip               | skill: Skill {
  misrounded(to: Int)        | :rounding
  rounded_each_line(to: Int) | :rounding
  extra_ignored              | :extra
  extra_added                | :extra
  extra_taken_twice          | :extra
  missed_dollar              | :dollar
  stepped_over_dollar        | :dollar
  dollar_out                 | :dollar
  lost_count                 | :count
}

pub Slip is Json

// `stumbles` led to wrong change, and `wobbles` didn't.
pub data Reading { stumbles: List<Slip> = [], wobbles: List<Slip> = [] }
pub Reading is Json

// `abandoned` has the count as it stood each time that she went back on it.
pub fn read_count(served: Served, calls: Calls, abandoned: [Count]) -> Reading {
  // Right change is never held against her as a stumble.
  claim if served.is_right() { result.stumbles.is_empty() }

  // Wrong change is never passed off as a clean count.
  claim if not served.is_right() { not result.stumbles.is_empty() }

  // She can lose count in any sale, but isn't blamed for another skill that it didn't call for.
  claim if calls.could_be_asked_of(served.sale) { could_happen_in(served.sale, result.stumbles) }

  // Keeping count has no wobbles.
  claim not result.wobbles.has(:lost_count)

  // Only a count that never landed on a dollar is told that it didn't.
  claim if result.stumbles.has(:missed_dollar) { not has_landed(served.sale, calls, served.given) }
  claim if result.wobbles.has(:missed_dollar) {
    any attempt in abandoned { not has_landed(served.sale, attempt.calls, attempt.pile) }
  }

  // Going back with no silver on the mat earns no wobble for crossing a dollar.
  claim if result.wobbles.has(:missed_dollar) or result.wobbles.has(:dollar_out) {
    any attempt in abandoned {
      any piece in attempt.pile { piece.cents < 100 }
    }
  }

  var reading = Reading {}
  var harmless = abandoned.flat_map(attempt => caught_slips(served, attempt))
  if served.is_right() {
    harmless += called_start(served.sale, calls).slips
    if steps_over_dollar(served, served.given) { harmless.push(:stepped_over_dollar) }
  } else {
    reading.stumbles = costly_slips(served.sale, Count { calls, pile: served.given })
  }

  // One remark on each skill is enough.
  for slip in harmless {
    if slip != :lost_count and not reading.mentions(slip.skill) { reading.wobbles.push(slip) }
  }

  reading
}

fn Reading.mentions(self, skill: Skill) -> Bool {
  (@stumbles + @wobbles).any(slip => slip.skill == skill)
}

// This is none if the sale showed nothing about the skill.
pub fn Reading.mark(self, skill: Skill, served: Served, calls: Calls) -> Mark? {
  if @stumbles.any(slip => slip.skill == skill) { return :stumble }
  if not skill.is_called_for_by(served.sale) { return none }
  if @wobbles.any(slip => slip.skill == skill) { return :wobble }

  // Wrong change earns credit only for a figure that she picked, and never for a guess at one.
  was_picked = match skill {
    :rounding => calls.total == served.sale.due
    :extra => calls.cash_total(served.sale) is some(total)
      and calls.start == total - worth(served.sale.extra)
    :dollar | :count => false
  }

  if served.is_right() or was_picked { :clean } else { none }
}

// The slips in a count that gave the wrong change.
fn costly_slips(sale: Sale, count: Count) -> List<Slip> {
  claim if worth(count.pile) != sale.change { not result.is_empty() }
  claim if count.calls.could_be_asked_of(sale) { could_happen_in(sale, result) }
  claim if result.has(:missed_dollar) { not has_landed(sale, count.calls, count.pile) }

  guess = guess_start(sale, count, final_landing)
  guess.start.slips + slips_after_start(sale, guess, count.pile)
}

// The slips in a count that she went back on.
fn caught_slips(served: Served, attempt: Count) -> List<Slip> {
  claim if attempt.calls.could_be_asked_of(served.sale) { could_happen_in(served.sale, result) }
  claim if result.has(:missed_dollar) { not has_landed(served.sale, attempt.calls, attempt.pile) }
  claim if result.any(slip => slip.skill == :dollar) {
    any piece in attempt.pile { piece.cents < 100 }
  }

  if not had_gone_wrong(served, attempt.pile) {
    return called_start(served.sale, attempt.calls).slips
  }

  guess = guess_start(served.sale, attempt, landing_so_far)

  // With no silver down, she hadn't begun to cross the dollar.
  if silver(attempt.pile).is_empty() { return guess.start.slips }
  guess.start.slips + slips_after_start(served.sale, guess, attempt.pile)
}

// Keeping count takes the blame for whatever crossing a dollar doesn't explain.
fn slips_after_start(sale: Sale, guess: Guess, pile: [Piece]) -> List<Slip> {
  was_crossing = sale.crosses_dollar() and not pile.is_empty()
  match guess.landing {
    :on_payment => []
    :a_dollar_out if was_crossing => [:dollar_out]
    :between_dollars if was_crossing and not stops_on_a_dollar(guess.start.cents, pile) => [
      :missed_dollar,
    ]
    else => [:lost_count]
  }
}

fn stops_on_a_dollar(start: Int, pile: [Piece]) -> Bool {
  claim result == any laid in 1..=pile.size { (start + worth(pile[..laid])) % 100 == 0 }

  figures = running_count(start, pile)
  prove every laid in 1..=pile.size { figures[laid - 1] == start + worth(pile[..laid]) }
  figures.any(figure => figure % dollar == 0)
}

// Putting a piece back is only a change of mind, unless the count had already gone wrong.
fn had_gone_wrong(served: Served, pile: [Piece]) -> Bool {
  last = pile.last() else return false
  is_off_the_dollar = (served.sale.change - worth(pile)) % dollar != 0
  left_silver_early = is_off_the_dollar and not last.is_silver() and not silver(pile).is_empty()
  worth(pile) > served.sale.change or left_silver_early or steps_over_dollar(served, pile)
}

// Whether her silver passed the next dollar without stopping on it, when the drawer let her stop.
fn steps_over_dollar(served: Served, pile: [Piece]) -> Bool {
  gap = served.sale.change % dollar
  could_stop = running_count(0, served.example).has(gap)
  could_stop and worth(silver(pile)) > gap and not running_count(0, silver(pile)).has(gap)
}

fn silver(pile: [Piece]) -> List<Piece> { pile.filter(piece => piece.is_silver()) }

pub spec fn could_happen_in(sale: Sale, slips: [Slip]) -> Bool {
  every slip in slips { slip == :lost_count or slip.skill.is_needed_for(sale) }
}

// A piece brought her running count to a whole dollar.
spec fn has_landed(sale: Sale, calls: Calls, pile: [Piece]) -> Bool {
  any laid in 1..=pile.size { (own_start(sale, calls) + worth(pile[..laid])) % 100 == 0 }
}

pub spec fn Reading.stumbled_on(self, skill: Skill) -> Bool {
  any slip in @stumbles { slip.skill == skill }
}
