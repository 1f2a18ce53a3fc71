// One sale: what was bought, what was paid, and the change that's owed.
import json { Json }
import ./money { Piece, dollar, fewest_pieces, round_to_five, worth }

pub type Price = Int where it > 0

pub data Line { label: Text, price: Price }
pub Line is Json

// The count goes up to what's `tendered`. The `extra` coins come on top, to even the change up.
pub type Sale {
  pub readonly lines: List<Line>,
  pub readonly due: Int,
  pub readonly tendered: List<Piece>,
  pub readonly extra: List<Piece>,
  pub readonly change: Int,
}
  // Only the total is rounded, so however many lines there are, nobody is out by over two cents.
  claim @due % 5 == 0 and -2 <= @due - @lines.sum(line => line.price) <= 2
  claim worth(@tendered) >= @due
  claim @change == worth(@tendered) + worth(@extra) - @due

pub Sale is Json

pub fn cash_total(lines: [Line]) -> Int { round_to_five(lines.sum(line => line.price)) }

// This is none if what's tendered doesn't cover the cash total.
pub fn Sale.paid_with(lines: [Line], tendered: [Piece], extra: [Piece]) -> Sale? {
  claim (result is none) == (worth(tendered) < cash_total(lines))
  claim if result is some(sale) {
    sale.lines == lines and sale.tendered == tendered and sale.extra == extra
  }

  due = cash_total(lines)
  if worth(tendered) < due { return none }
  Sale { lines, due, tendered, extra, change: worth(tendered) + worth(extra) - due }
}

pub fn Sale.paid_exactly(lines: [Line]) -> Sale {
  claim result.lines == lines and result.extra.is_empty() and result.change == 0

  due = cash_total(lines)
  Sale { lines, due, tendered: fewest_pieces(due), extra: [], change: 0 }
}

pub fn Sale.total(self) -> Int { @lines.sum(line => line.price) }

pub fn Sale.paid(self) -> Int { worth(@tendered) + worth(@extra) }

// Extra coins pay off part of the total, so the count starts that much lower.
pub fn Sale.count_from(self) -> Int { @due - worth(@extra) }

pub fn Sale.count_to(self) -> Int {
  // Counting up gives the same change as subtracting does.
  claim result - @count_from() == @change

  worth(@tendered)
}

pub fn Sale.needs_rounding(self) -> Bool { @total() != @due }

pub fn Sale.crosses_dollar(self) -> Bool { @change % dollar != 0 }

pub fn Sale.has_extra(self) -> Bool { not @extra.is_empty() }

// The total that someone would reach by wrongly rounding every line.
pub fn Sale.rounded_by_line(self) -> Int { @lines.sum(line => round_to_five(line.price)) }
