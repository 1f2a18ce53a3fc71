// Helpers that let a test write its sales and drawers in plain cents.
import ./money { Piece }
import ./sale { Line, Price, Sale }

pub fn pieces(amounts: [Int]) -> List<Piece> {
  amounts.map(cents => Piece.all.first_where(it => it.cents == cents) else panic("no such piece"))
}

pub fn lines(prices: [Int]) -> List<Line> {
  prices.map(price => Line { label: "Pie", price: Price(price) })
}

pub fn sale_of(prices: [Int], tendered: [Int], extra: [Int] = []) -> Sale {
  Sale.paid_with(lines(prices), pieces(tendered), pieces(extra)) else panic("underpaid")
}
