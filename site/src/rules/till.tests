import json
import ./samples { amounts_of_change, lines, pieces, sale_of }

fn till_with(float: [Int], wanted: [Sale]) -> Till {
  var till = Till(pieces(float))
  till.open_sale(wanted, lines([333]))
  till
}

fn give(edit till: Till, amounts: [Int]) -> Served {
  for piece in pieces(amounts) { till.pick_up(piece) }
  till.hand_over()
}

test "any combination that makes the change is right" {
  ways: List<List<Int>> = [[10, 50], [50, 10], [20, 20, 20], [5, 20, 10, 5, 20]]
  for way in ways {
    var till = till_with([50, 20, 20, 20, 10, 5, 5], [sale_of([440], [500])])
    expect give(edit till, way).is_right()
    expect till.discrepancy() == 0
  }
}

test "a sale that the drawer can't change is passed over" {
  till = till_with([50, 20], [sale_of([470], [500]), sale_of([430], [500])])
  expect till.sale?.change == 70
}

test "the payment can't be used to change its own sale" {
  till = till_with([20, 10], [sale_of([470], [500], extra: [20])])
  expect till.sale?.lines == lines([333])
}

test "the example can use what she gave away, but not the coin that she was paid" {
  var till = till_with([20, 10, 10, 10], [sale_of([470], [500], extra: [20])])
  expect give(edit till, [20, 10]).example == pieces([10, 10, 10, 20])
}

test "an empty drawer gets a customer with the exact money" {
  till = till_with([], [sale_of([470], [500])])
  expect till.sale?.tendered == pieces([200, 100, 20, 10, 5])
}

test "a piece can't be picked up once it has run out" {
  var till = till_with([20, 10, 10], [sale_of([460], [500])])
  expect give(edit till, [20, 20]).given == pieces([20])
}

test "mistakes in both directions net out in the drawer" {
  var till = till_with([200, 100, 50, 20, 5], [sale_of([452], [500])])
  expect give(edit till, [50, 100]).mistake() == -100
  till.open_sale([sale_of([773], [1000])], [])
  expect give(edit till, [20, 200]).mistake() == 5
  expect (till.takings(), till.expected(), worth(till.drawer)) == (1225, 1600, 1505)
  expect till.discrepancy() == -95
}

test "a drop takes the drawer's big notes, and leaves the mat and the payment" {
  var till = till_with([10000, 2000, 5000, 5000, 500], [sale_of([4500], [5000])])
  till.pick_up(:fifty_dollars)
  till.drop_in_safe()
  expect (till.drawer, till.mat) == (pieces([2000, 500]), pieces([5000]))
  expect till.safe == pieces([10000, 5000]) and not till.can_drop()
  till.put_back(0)
  expect till.can_drop() and give(edit till, [500]).is_right()

  // The drawer is shut between customers.
  till.drop_in_safe()
  expect till.drawer == pieces([2000, 5000, 5000]) and not till.can_drop()
  expect (till.expected(), till.discrepancy()) == (12000, 0)
}

test "a note stays if the change can't be made without it, and the others go" {
  var till = till_with([5000, 10000, 5000, 2000, 2000], [sale_of([5020], [10000], extra: [20])])
  till.drop_in_safe()
  expect worth(till.safe) == 15000 and till.drawer == pieces([5000, 2000, 2000])
  expect not till.can_drop() and give(edit till, [5000]).example == pieces([5000])
}

test "a note goes if the mat and the drawer can do without it, and leaves the example" {
  var till = till_with([5000, 2000, 2000, 1000], [sale_of([5020], [10000], extra: [20])])
  till.pick_up(:twenty_dollars)
  till.drop_in_safe()
  expect till.safe == pieces([5000])
  expect give(edit till, []).example == pieces([1000, 2000, 2000])
}

type Handful = List<Piece> where it.size <= 7

test "a drop keeps back one $50 note just if all the ways to make the change need it" (
  others: Handful,
  laid_down: Handful,
  choice: u16,
) {
  float = others + pieces([5000, 10000, 5000])
  amounts = amounts_of_change(float)
  change = amounts[choice % amounts.size]
  var till = Till(float)
  till.open_sale([sale_of([10000 - change], [10000])], [])
  for piece in laid_down { till.pick_up(piece) }
  before = copy till
  small = before.drawer.filter(it => it.cents < 5000)
  kept = pieces(if amounts_of_change(small + before.mat).has(change) { [] } else { [5000] })
  till.drop_in_safe()
  expect till.drawer.sorted_by(it => it.cents) == small.sorted_by(it => it.cents) + kept
  expect worth(till.safe) == worth(before.drawer) - worth(till.drawer) and till.mat == before.mat
  expect before.can_drop() == (till != before) and not till.can_drop()
}

test "a saved till that doesn't add up isn't read" {
  saved = json.encode(till_with([50, 20], [sale_of([430], [500])]))
  expect json.try_decode<Till>(saved) is not none
  expect json.try_decode<Till>(saved.replace(`"float":70`, `"float":75`)) is none
  expect json.try_decode<Till>(saved.replace(`"safe":[]`, `"safe":["fifty_dollars"]`)) is none
  unchangeable = saved.replace(`"example":["twenty_cents"`, `"example":["ten_cents","ten_cents"`)
  expect json.try_decode<Till>(unchangeable) is none
}
