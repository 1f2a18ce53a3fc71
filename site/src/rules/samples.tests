// Helpers that let a test write its sales and drawers in plain cents, and skip ahead in a drill.
import ./change { find_change }
import ./drill { Drill }
import ./money { Piece }
import ./sale { Line, Price, Sale }

pub fn pieces(amounts: [Int]) -> List<Piece> {
  amounts.map(cents => Piece.all.first_where(it => it.cents == cents) else panic("no such piece"))
}

pub fn lines(prices: [Int]) -> List<Line> {
  prices.map(price => Line { label: "Pie", price: Price(price) })
}

pub fn sale_of(prices: [Int], tendered: [Int], extra: [Int] = []) -> Sale {
  Sale.paid_with(lines(prices), pieces(tendered), pieces(extra)) else panic("underpaid")
}

pub fn serve_rightly(edit drill: Drill, seed: Int) {
  sale = drill.shift.till.sale else panic("no sale is open")
  pile = find_change(sale.change, drill.shift.till.drawer) else panic("there's no change")
  for piece in pile { drill.make(:pick_up(piece)) }
  drill.hand_over()
  drill.move_on(seed)
}

// She has cashed up this many faultless shifts. The third, if there is one, was a test.
pub fn after_shifts(shifts: Int) -> Drill {
  var drill = Drill()
  for number in 1..=shifts {
    drill.start_next_shift(number, is_test: number == 3)
    for index in 0..8 { serve_rightly(edit drill, number * 8 + index) }
  }

  drill
}
