// A count as the trainee makes it: the figures that she calls, and the pieces that she lays down.
import json { Json }
import random
import ./money { Piece, worth }
import ./sale { Sale }

// She may call the cash total, and then the start that extra coins leave. Either can be wrong.
pub data Calls { total: Int? = none, start: Int? = none }
pub Calls is Json

pub data Count { calls: Calls, pile: List<Piece> }
pub Count is Json

// Where her count starts, going by her own calls. It's none until she has made those it needs.
pub fn Calls.count_from(self, sale: Sale) -> Int? {
  if sale.has_extra() { @start } else { @cash_total(sale) }
}

pub fn Calls.cash_total(self, sale: Sale) -> Int? {
  if sale.needs_rounding() { @total } else { sale.due }
}

// She's only asked for a start when there are extra coins.
pub fn Calls.could_be_asked_of(self, sale: Sale) -> Bool { @start is none or sale.has_extra() }

pub type Question = cash_total | start_after_extra(total: Int)

pub fn Calls.next_question(self, sale: Sale) -> Question? {
  total = @cash_total(sale) else return :cash_total
  if sale.has_extra() and @start is none { :start_after_extra(total) } else { none }
}

// A figure that isn't among the question's choices is ignored.
pub fn Calls.answer(edit self, sale: Sale, cents: Int) {
  claim self == after_calling(old self, sale, cents)

  // The right answer is never refused, so it's always among the choices.
  claim if old @next_question(sale) == :cash_total and cents == sale.due { @total == cents }
  claim if old @next_question(sale) == :start_after_extra(sale.due)
      and cents == sale.due - worth(sale.extra)
      and cents >= 0 {
    @start == cents
  }

  question = @next_question(sale) else return
  if not question.choices(sale).has(cents) { return }
  if question is :cash_total { @total = cents } else { @start = cents }
}

pub spec fn after_calling(calls: Calls, sale: Sale, cents: Int) -> Calls {
  match calls.next_question(sale) {
    some(question) if not question.choices(sale).has(cents) => calls
    some(:cash_total) => Calls { ..calls, total: cents }
    some(:start_after_extra(_)) => Calls { ..calls, start: cents }
    none => calls
  }
}

pub fn Question.choices(self, sale: Sale) -> List<Int> {
  match self {
    :cash_total => {
      below = sale.total() / 5 * 5
      [below - 5, below, below + 5, below + 10]
    }
    :start_after_extra(total) => {
      var starts = starts_after_extra(total, worth(sale.extra)).filter(cents => cents >= 0)

      // The right one mustn't always be in the same place, nor move while she's looking.
      var rng = random.new(sale.total())
      rng.shuffle(edit starts)
      starts
    }
  }
}

// The right start comes first, and then those from ignoring, adding and doubling the extra coins.
pub fn starts_after_extra(total: Int, extra: Int) -> List<Int> {
  [total - extra, total, total + extra, total - 2 * extra]
}

// The figure that's said as each piece goes down.
pub fn running_count(start: Int, pile: [Piece]) -> List<Int> {
  List.filled_by(pile.size, index => start + worth(pile[..index + 1]))
}
