// What the rules' tests share: sales and drawers in plain cents, and ways to skip ahead in a drill.
import ./change { find_change }
import ./drill { Drill }
import ./money { Piece, worth }
import ./sale { Line, Price, Sale }
import ./skills { Skill }
import ./till { Till }

pub fn pieces(amounts: [Int]) -> List<Piece> {
  amounts.map(cents => Piece.all.first_where(it => it.cents == cents) else panic("no such piece"))
}

pub fn lines(prices: [Int]) -> List<Line> {
  prices.map(price => Line { label: "Pie", price: Price(price) })
}

pub fn sale_of(prices: [Int], tendered: [Int], extra: [Int] = []) -> Sale {
  Sale.paid_with(lines(prices), pieces(tendered), pieces(extra)) else panic("underpaid")
}

// Every amount under $100 that some of the pieces add up to. Nobody adds a note when the others are
// enough, so no more is ever owed. This checks `find_change`, and mustn't use it.
pub fn amounts_of_change(drawer: [Piece]) -> List<Int> {
  var amounts: List<Int> = [0]
  for piece in drawer { amounts += amounts.map(cents => cents + piece.cents) }
  amounts.filter(cents => cents < 10000)
}

// Whether the drawer could change some sale that calls for the skill.
pub fn could_try(skill: Skill, drawer: [Piece]) -> Bool {
  amounts_of_change(drawer).any(cents => match skill {
    :rounding => true
    :dollar => cents % 100 != 0
    :extra => cents > 0 and cents % 50 == 0
    :count => cents >= 500
  })
}

pub fn waiting_sale(till: Till) -> Sale { till.sale else panic("no sale is open") }

pub fn right_change(till: Till) -> List<Piece> {
  find_change(waiting_sale(till).change, till.drawer) else panic("the sale can't be changed")
}

// Serves a customer for each of the `mistakes`, which is how much too much to give, and moves on.
// If the drawer can't make a wrong amount, she gives nothing.
pub fn serve_customers(edit drill: Drill, mistakes: [Int], seed: Int) {
  for index, too_much in mistakes {
    amount = worth(right_change(drill.shift.till)) + too_much
    pile = find_change(amount, drill.shift.till.drawer) else []
    for piece in pile { drill.make(:pick_up(piece)) }
    drill.hand_over()
    drill.move_on(seed * 8 + index)
  }
}

// She has cashed up this many faultless shifts. The third, if there is one, was a test.
pub fn after_shifts(shifts: Int) -> Drill {
  var drill = Drill()
  for number in 1..=shifts {
    drill.start_next_shift(number, is_test: number == 3)
    serve_customers(edit drill, [0; 8], number)
  }

  drill
}
