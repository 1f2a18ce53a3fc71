// Guesses where a count started.
//
// What she called is known. Where she called nothing, each likely false start is tried, and the
// one from which her pieces best reach the payment is taken to be hers.
import ./count { Calls, Count, starts_after_extra }
import ./money { dollar, worth }
import ./sale { Sale }
import ./slips { Slip, could_happen_in }

// A place that a count could have started from, and the slips that lead there.
pub data Start { cents: Int, slips: List<Slip> }

// A guess's doubt is that of its slips plus that of its landing, and the least doubtful wins. The
// numbers mean nothing by themselves, but their sums rank the ways to explain wrong change:
//   2  One slip at the start explains it exactly.
//   3  She ended a dollar out, which is likelier than making two slips.
//   4  Two slips at the start explain it exactly.
//   5  She ended several dollars out, or made one slip at the start and ended a dollar out.
//   6  She ended between dollars. Her own start is never worse, so no sum over this is believed.
const doubt_per_slip = 2

// Where a count ends up, compared with the payment.
pub table Landing | doubt: Int {
  on_payment      | 0
  a_dollar_out    | 3
  dollars_out     | 5
  between_dollars | 6
}

// `over` is how far past the payment the count went.
pub fn final_landing(over: Int) -> Landing {
  if over % dollar != 0 { return :between_dollars }
  if over == 0 { return :on_payment }
  if over.abs() == dollar { :a_dollar_out } else { :dollars_out }
}

// A count that she broke off whole dollars short was still on its way to the payment.
pub fn landing_so_far(over: Int) -> Landing {
  if over < 0 and over % dollar == 0 { :on_payment } else { final_landing(over) }
}

pub data Guess { start: Start, landing: Landing }

fn Guess.doubt(self) -> Int { @start.slips.size * doubt_per_slip + @landing.doubt }

// `landing` is `final_landing` or `landing_so_far`.
pub fn guess_start(sale: Sale, count: Count, landing: pure fn(Int) -> Landing) -> Guess {
  claim is_explained(result.start, sale, count.calls)
  claim result.landing == landing(result.start.cents + worth(count.pile) - sale.count_to())
  claim if result.landing == :between_dollars { result.start.cents == own_start(sale, count.calls) }

  // From here, her pieces would end on the payment.
  exact_start = sale.count_to() - worth(count.pile)
  called = called_start(sale, count.calls)
  var best = Guess { start: called, landing: landing(called.cents - exact_start) }
  for start in possible_starts(sale, count.calls) {
    guess = Guess { start, landing: landing(start.cents - exact_start) }

    // A false start explains nothing unless it brings her pieces to a whole dollar.
    if guess.landing != :between_dollars and guess.doubt() < best.doubt() { best = guess }
  }

  best
}

// This supposes no slip beyond those that she called.
pub fn called_start(sale: Sale, calls: Calls) -> Start {
  claim is_explained(result, sale, calls) and result.cents == own_start(sale, calls)

  total = calls.cash_total(sale) else sale.due
  Start(sale, total, calls.start else (total - worth(sale.extra)))
}

// The earlier of these wins a tie, so a missed coin is only supposed if nothing else fits as well.
// There's nothing to guess once she has called her start.
fn possible_starts(sale: Sale, calls: Calls) -> List<Start> {
  claim every start in result { is_explained(start, sale, calls) }

  if calls.start is not none { return [] }
  totals = possible_totals(sale, calls)
  totals.flat_map(total => starts_from(sale, total)) + starts_missing_a_coin(sale, totals[0])
}

// Her own total comes first.
fn possible_totals(sale: Sale, calls: Calls) -> List<Int> {
  if calls.cash_total(sale) is some(total) { return [total] }
  wrong_way = if sale.due < sale.total() { sale.due + 5 } else { sale.due - 5 }
  [sale.due, wrong_way, sale.rounded_by_line()]
}

fn starts_from(sale: Sale, total: Int) -> List<Start> {
  starts_after_extra(total, worth(sale.extra)).map(cents => Start(sale, total, cents))
}

// Of several extra coins, she may have taken off just one, or all but one.
fn starts_missing_a_coin(sale: Sale, total: Int) -> List<Start> {
  if sale.extra.size < 2 { return [] }
  slips = rounding_slips(sale, total) + [:extra_ignored]
  parts = sale.extra.flat_map(coin => [coin.cents, worth(sale.extra) - coin.cents])
  parts.map(taken_off => Start { cents: total - taken_off, slips })
}

// She took `total` to be the cash total, and then counted from `cents`.
fn Start.new(sale: Sale, total: Int, cents: Int) -> Start {
  Start {
    cents,
    slips: rounding_slips(sale, total) + extra_slips(worth(sale.extra), total - cents),
  }
}

fn rounding_slips(sale: Sale, total: Int) -> List<Slip> {
  if total == sale.due { return [] }
  if total == sale.rounded_by_line() { [:rounded_each_line(total)] } else { [:misrounded(total)] }
}

fn extra_slips(extra: Int, taken_off: Int) -> List<Slip> {
  if taken_off == extra { return [] }
  if taken_off == 0 { return [:extra_ignored] }
  if taken_off < 0 { [:extra_added] } else { [:extra_taken_twice] }
}

// Only the right start has no slip behind it. A start's slips are never in crossing a dollar, or in
// a skill that the sale didn't call for.
spec fn is_explained(start: Start, sale: Sale, calls: Calls) -> Bool {
  (if start.slips.is_empty() { start.cents == sale.due - worth(sale.extra) })
    and not start.slips.any(slip => slip.skill == :dollar)
    and if calls.could_be_asked_of(sale) { could_happen_in(sale, start.slips) }
}

// This goes by her own figures, and by the right ones where she picked none.
pub spec fn own_start(sale: Sale, calls: Calls) -> Int {
  calls.start else ((calls.cash_total(sale) else sale.due) - worth(sale.extra))
}
