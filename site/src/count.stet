// A count as the trainee makes it: the figures that she calls, and the pieces that she lays down.
import json { Json }
import ./money { Piece, worth }
import ./sale { Sale }

// She may call the cash total, and then the start that extra coins leave. Either can be wrong.
pub data Calls { total: Int? = none, start: Int? = none }
pub Calls is Json

pub data Count { calls: Calls, pile: List<Piece> }
pub Count is Json

// Where her count starts, going by her own calls. It's none until she has made those it needs.
pub fn Calls.count_from(self, sale: Sale) -> Int? {
  if sale.has_extra() { @start } else { @cash_total(sale) }
}

pub fn Calls.cash_total(self, sale: Sale) -> Int? {
  if sale.needs_rounding() { @total } else { sale.due }
}

// The figure that's said as each piece goes down.
pub fn running_count(start: Int, pile: [Piece]) -> List<Int> {
  List.filled_by(pile.size, index => start + worth(pile[..index + 1]))
}
