import json
import ./samples { lines, pieces, sale_of }

fn till_with(float: [Int], wanted: [Sale]) -> Till {
  var till = Till(pieces(float))
  till.open_sale(wanted, lines([333]))
  till
}

fn give(edit till: Till, amounts: [Int]) -> Served {
  for piece in pieces(amounts) { till.pick_up(piece) }
  till.hand_over()
}

test "any combination that makes the change is right" {
  ways: List<List<Int>> = [[10, 50], [50, 10], [20, 20, 20], [5, 20, 10, 5, 20]]
  for way in ways {
    var till = till_with([50, 20, 20, 20, 10, 5, 5], [sale_of([440], [500])])
    expect give(edit till, way).is_right()
    expect till.discrepancy() == 0
  }
}

test "a sale that the drawer can't change is passed over" {
  till = till_with([50, 20], [sale_of([470], [500]), sale_of([430], [500])])
  expect till.sale?.change == 70
}

test "the payment can't be used to change its own sale" {
  till = till_with([20, 10], [sale_of([470], [500], extra: [20])])
  expect till.sale?.lines == lines([333])
}

test "the example can use what she gave away, but not the coin that she was paid" {
  var till = till_with([20, 10, 10, 10], [sale_of([470], [500], extra: [20])])
  expect give(edit till, [20, 10]).example == pieces([10, 10, 10, 20])
}

test "an empty drawer gets a customer with the exact money" {
  till = till_with([], [sale_of([470], [500])])
  expect till.sale?.tendered == pieces([200, 100, 20, 10, 5])
}

test "a piece can't be picked up once it has run out" {
  var till = till_with([20, 10, 10], [sale_of([460], [500])])
  expect give(edit till, [20, 20]).given == pieces([20])
}

test "mistakes in both directions net out in the drawer" {
  var till = till_with([200, 100, 50, 20, 5], [sale_of([452], [500])])
  expect give(edit till, [50, 100]).mistake() == -100
  till.open_sale([sale_of([773], [1000])], [])
  expect give(edit till, [20, 200]).mistake() == 5
  expect (till.takings(), till.expected(), worth(till.drawer)) == (1225, 1600, 1505)
  expect till.discrepancy() == -95
}

test "a saved till that doesn't add up isn't read" {
  saved = json.encode(till_with([50, 20], [sale_of([430], [500])]))
  expect json.try_decode<Till>(saved) is not none
  expect json.try_decode<Till>(saved.replace(`"float":70`, `"float":75`)) is none
  unchangeable = saved.replace(`"example":["twenty_cents"`, `"example":["ten_cents","ten_cents"`)
  expect json.try_decode<Till>(unchangeable) is none
}
