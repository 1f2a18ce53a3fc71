// Dropping big notes in the safe.
import test_tabs { BrowserTab, css, open_tab }
import ./rules/floats { float_for }
import ./rules/samples { pieces, sale_of }
import ./rules/till { Till }
import ./trainee {
  add_trainee, amounts, behind_the_back_of, cash_due, choose, crew_key, figures, hand_over,
  lay_down, marks, move_on, on_mat, open_at_till, open_needing_a_fifty, open_with, rename,
  work_shift,
}

with test_tabs

fn by_the_button(tab: BrowserTab) -> List<Text> { tab.texts(css(".safe p")) }

fn big_notes(tab: BrowserTab) -> List<Text> {
  tab.texts(css("#stock-fifty_dollars, #stock-hundred_dollars"))
}

fn reckoning(tab: BrowserTab) -> List<Text> {
  tab.texts(css(".reckoning :is(dt, dd)")).chunks(2).map(line => line.join(" "))
}

test "a drop empties just the $50 slot, and her marks are as they'd be without it" {
  tab = open_tab("/")
  var stock = tab.texts(css(".stock"))
  expect big_notes(tab) == ["1 left", "none left"] and not tab.screen().contains("In the safe")
  if each(true, false) {
    tab.click("Safe drop")
    stock[3] = "none left"
    expect tab.texts(css(".stock")) == stock and tab.is_disabled("Safe drop")
    expect by_the_button(tab) == ["In the safe: $50.00"]
  }

  tab.click("$22.35")
  hand_over(tab, "5c 20c 20c 20c $2 $5")
  expect tab.is_visible("Spot on") and tab.is_visible("A clean count")
  expect marks(tab) == ["rounding clean", "dollar clean", "count clean"]
}

test "a drop leaves the mat and her figures, and can't take a note that's on the mat" {
  tab = open_tab("/")
  tab.click("$22.35")
  lay_down(tab, "5c 20c $50")
  expect tab.is_disabled("Safe drop") and by_the_button(tab).is_empty()
  tab.click("Put back $50")
  tab.click("Safe drop")
  expect on_mat(tab) == ["5c", "20c"] and figures(tab) == ["$22.35", "$22.40", "$22.60"]
  expect by_the_button(tab) == ["In the safe: $50.00"]
}

test "a payment can't be dropped until the next customer" {
  tab = open_with(sale_of([8120], [10000]))
  tab.click("Safe drop")
  expect by_the_button(tab) == ["In the safe: $50.00"] and tab.is_disabled("Safe drop")
  hand_over(tab, "20c 20c 20c 20c $1 $2 $5 $10")
  expect tab.is_visible("Spot on")
  move_on(tab)
  expect big_notes(tab) == ["none left", "1 left"]
  tab.click("Safe drop")
  expect by_the_button(tab) == ["In the safe: $150.00"]
  expect big_notes(tab) == ["none left", "none left"]
}

test "a note that the change needs stays, and only in practice is she told why" {
  is_test = each(true, false)
  tab = open_needing_a_fifty(is_test: is_test)
  expect by_the_button(tab).is_empty()
  tab.click("Safe drop")
  why: List<Text> = if is_test { [] } else { ["The $50 note stays, since this change needs it."] }
  expect by_the_button(tab) == [Text("In the safe: $150.00")] + why
  expect big_notes(tab) == ["1 left", "none left"] and tab.is_disabled("Safe drop")
  hand_over(tab, "$50")
  expect tab.is_visible(if is_test { "Handed over" } else { "Spot on" })
}

// She dropped the float's $50 note with the first customer, and the eighth brings the cash totals
// to $300.00.
fn open_on_last_customer() -> BrowserTab {
  var till = Till(float_for(1).pieces())
  till.open_sale([sale_of([2237], [2000, 1000])], [])
  till.drop_in_safe()
  for piece in pieces([5, 20, 20, 20, 200, 500]) { till.pick_up(piece) }
  _ = till.hand_over()
  for _ in 0..6 {
    till.open_sale([sale_of([4000], [2000, 2000])], [])
    _ = till.hand_over()
  }

  till.open_sale([sale_of([3765], [5000])], [])
  open_at_till(till)
}

test "the cash-up takes the safe off what should be there, and the next shift's is empty" {
  (too_much, counted, discrepancy, balance) =
    each((0, "$450.15", "$0.00", "balanced"), (5, "$450.10", "−$0.05", "$0.05 short"))
  tab = open_on_last_customer()
  work_shift(tab, [too_much])
  expect reckoning(tab) == [
    "Opening float $200.15", "Dockets +$300.02", "Rounding −$0.02", "To the safe −$50.00",
    "Should be there $450.15", "Counted {counted}", "Discrepancy {discrepancy}",
  ]
  expect tab.is_visible("The drawer is {balance}")
  expect amounts(tab, ".tally b").sum() == 45015 - too_much
  tab.click("Start shift 2")
  expect tab.texts(css(".notes .stock")) == ["2 left", "5 left", "3 left", "1 left", "none left"]
  expect by_the_button(tab).is_empty() and tab.is_enabled("Safe drop")
}

test "a shift with a drop whenever there's a big note still balances" {
  tab = open_tab("/")
  var dropped = 0, takings = 0
  for _ in 0..8 {
    counts = big_notes(tab).map(it => it.cut(' ').0.to_int() else 0)
    expect tab.is_enabled("Safe drop") == (counts != [0, 0])
    if tab.is_enabled("Safe drop") { tab.click("Safe drop") }
    dropped += counts[0] * 5000 + counts[1] * 10000
    takings += cash_due(tab)
    expect amounts(tab, ".safe b") == [dropped]
    work_shift(tab, [0])
  }

  left = 20015 + takings - dropped
  expect dropped > 5000 and amounts(tab, ".reckoning dd")[3..] == [-dropped, left, left, 0]
}

test "each trainee has her own safe, and a tab that still shows another only catches up" {
  tab = open_tab("/")
  rename(tab, "Trainee", "Tess")
  tab.click("Safe drop")
  tab.reload()
  expect by_the_button(tab) == ["In the safe: $50.00"]
  add_trainee(tab, "Bo")
  expect by_the_button(tab).is_empty() and big_notes(tab) == ["1 left", "none left"]
  behind_the_back_of(tab, other => choose(other, "Tess"))
  tab.click("Safe drop")
  expect tab.texts(css("header .name")) == ["Tess"]
  expect by_the_button(tab) == ["In the safe: $50.00"]
  choose(tab, "Bo")
  expect by_the_button(tab).is_empty() and big_notes(tab) == ["1 left", "none left"]
  choose(tab, "Tess")
  expect by_the_button(tab) == ["In the safe: $50.00"]
}

test "a drop does nothing if another tab has just dropped, taken the note or handed over" {
  tab = open_with(sale_of([8120], [10000]))
  behind_the_back_of(tab, other => other.click(each("Safe drop", "Take $50", "No change to give")))
  saved = tab.stored(:local, crew_key)
  tab.click("Safe drop")
  expect tab.stored(:local, crew_key) == saved and tab.screen() == open_tab("/").screen()
}

test "a drop in a till test gives no help, and she can still pass" {
  tab = open_with(sale_of([1745], [2000]), is_test: true)
  tab.click("Safe drop")
  expect by_the_button(tab) == ["In the safe: $50.00"] and tab.is_visible("Till test")
  expect tab.count(css(".choices, .figure")) == 0
  work_shift(tab, [0; 8])
  expect reckoning(tab)[3] == "To the safe −$50.00" and tab.is_visible("The drawer is balanced")
  expect tab.texts(css(".result")) == ["Passed. Ready for the till."]
}
