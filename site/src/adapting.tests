// Who comes in next, after what she did with the customer before.
import test_tabs { css, open_tab }
import ./rules/samples { sale_of }
import ./trainee {
  amounts, cash_due, change_owed, hand_over, lay_down, marks, move_on, open_with, work_shift,
}

with test_tabs

test "a stumble on rounding brings another total to round" {
  tab = open_with(sale_of([1783], [2000]))
  if each(false, true) { tab.click("$17.80") }
  hand_over(tab, "20c $2")
  expect tab.is_visible("5c too much")
  move_on(tab)
  expect tab.texts(css(".standing")) == ["Shaky", "Not seen yet", "Not seen yet", "Not seen yet"]
  expect tab.is_visible("You stumbled on rounding, so here’s another go.")
  expect amounts(tab, ".docket .total dd")[0] % 5 != 0
  expect (tab.count(css(".pips .wrong")), tab.count(css(".pips .right"))) == (1, 0)
}

test "a stumble at the dollar brings another dollar to cross" {
  tab = open_with(sale_of([1785], [2000]))
  work_shift(tab, [100])
  expect tab.is_visible("You stumbled on crossing a dollar, so here’s another go.")
  expect cash_due(tab) % 100 != 0
}

test "a stumble on an extra coin brings another customer with coins" {
  tab = open_with(sale_of([1720], [2000], extra: [20]))
  work_shift(tab, [-20])
  expect tab.count(css("#skill-extra .mark-stumble")) == 1
  expect tab.count(css(".payment .extra .cash")) > 0
}

test "a stumble on keeping count brings another long count" {
  tab = open_with(sale_of([1285], [5000]))
  hand_over(tab, "5c 10c $2 $5 $20")
  move_on(tab)
  expect tab.is_visible("You stumbled on keeping count, so here’s another go.")
  expect change_owed(tab) >= 500
}

test "after two stumbles in one sale, either is tried next" {
  tab = open_with(sale_of([1283], [5000]))
  tab.click("$12.80")
  hand_over(tab, "20c $2 $5 $20")
  move_on(tab)
  expect ["rounding", "keeping count"].any(
    it => tab.is_visible("You stumbled on {it}, so here’s another go.")
  )
}

test "with the silver gone, the second try is at extra coins every time" {
  set_time_limit(2m)
  for _ in 0..10 {
    tab = open_with(sale_of([1720], [2000], extra: [200]))
    tab.click("$17.20")

    // In this order, the count never lands on a dollar.
    lay_down(tab, "5c ".repeat(9) + "10c 20c ".repeat(9))
    tab.click("Hand it over")
    expect tab.is_visible("$1.65 too little") and marks(tab) == ["dollar stumble", "extra stumble"]
    move_on(tab)
    expect tab.is_visible("You stumbled on extra coins, so here’s another go.")
    expect tab.count(css(".payment .extra .cash")) > 0
    tab.close()
  }
}

test "two trainees who do the same get different sales after the first" {
  var dockets = List<List<Text>>()
  for tab in [open_tab("/"), open_tab("/", browser: "phone")] {
    work_shift(tab, [0])
    dockets.push(tab.texts(css(".docket .item")))
  }

  expect dockets[0] != dockets[1]
}
