import test_tabs { css, open_tab }
import ./rules/samples { sale_of }
import ./trainee { amounts, cash_due, change_owed, lay_down, marks, move_on, open_with, work_shift }

with test_tabs

test "a new trainee is told what the float lacks" {
  tab = open_tab("/")
  expect tab.texts(css(".boss b")) == ["no 50c coins", "hardly any $2 coins"]
  expect tab.texts(css(".skill h3"))
    == ["Rounding", "Crossing a dollar", "Extra coins", "Keeping count"]
  expect tab.texts(css(".standing")) == List.filled(4, "Not seen yet")
  expect tab.is_visible("Shift 1, customer 1 of 8")
  expect tab.is_visible("Let’s see how you go with rounding.")
}

test "a stumble on rounding brings another total to round" {
  tab = open_with(sale_of([1783], [2000]))
  if each(false, true) { tab.click("$17.80") }
  lay_down(tab, "20c $2")
  tab.click("Hand it over")
  expect tab.is_visible("5c too much")
  move_on(tab)
  expect tab.texts(css(".standing")) == ["Shaky", "Not seen yet", "Not seen yet", "Not seen yet"]
  expect tab.is_visible("You stumbled on rounding, so here’s another go.")
  expect amounts(tab, ".docket .total dd")[0] % 5 != 0
  expect (tab.count(css(".pips .wrong")), tab.count(css(".pips .right"))) == (1, 0)
}

test "a stumble at the dollar brings another dollar to cross" {
  tab = open_with(sale_of([1785], [2000]))
  work_shift(tab, [100])
  expect tab.is_visible("You stumbled on crossing a dollar, so here’s another go.")
  expect cash_due(tab) % 100 != 0
}

test "a stumble on an extra coin brings another customer with coins" {
  tab = open_with(sale_of([1720], [2000], extra: [20]))
  work_shift(tab, [-20])
  expect tab.count(css("#skill-extra .mark-stumble")) == 1
  expect tab.count(css(".payment .extra .cash")) > 0
}

test "overlooking one of two extra coins is a stumble on extra coins" {
  tab = open_with(sale_of([1720], [2000], extra: [200, 20]))
  lay_down(tab, each("$1 $2", "20c 20c 20c 20c $2 $2"))
  tab.click("Hand it over")
  expect tab.texts(css(".stumble b")) == ["Extra coins"]
  move_on(tab)
  expect tab.is_visible("You stumbled on extra coins, so here’s another go.")
}

test "with the silver gone, the second try is at extra coins every time" {
  set_time_limit(2m)
  for _ in 0..10 {
    tab = open_with(sale_of([1720], [2000], extra: [200]))
    tab.click("$17.20")

    // In this order, the count never lands on a dollar.
    lay_down(tab, "5c ".repeat(9) + "10c 20c ".repeat(9))
    tab.click("Hand it over")
    expect tab.is_visible("$1.65 too little") and marks(tab) == ["dollar stumble", "extra stumble"]
    move_on(tab)
    expect tab.is_visible("You stumbled on extra coins, so here’s another go.")
    expect tab.count(css(".payment .extra .cash")) > 0
    tab.close()
  }
}

test "losing count is a stumble, and brings another long count" {
  tab = open_with(sale_of([1285], [5000]))
  lay_down(tab, "5c 10c $2 $5 $20")
  tab.click("Hand it over")
  expect tab.is_visible("$10 too little") and tab.texts(css(".stumble b")) == ["Keeping count"]
  expect tab.texts(css(".stumble p")) == ["Keep counting until you reach $50, and go no further."]
  expect marks(tab) == ["count stumble"] and tab.count(css(".pips .wrong")) == 1
  move_on(tab)
  expect tab.is_visible("You stumbled on keeping count, so here’s another go.")
  expect change_owed(tab) >= 500
  work_shift(tab, [0; 7])
  expect tab.is_visible("The drawer is $10.00 over")
  expect tab.texts(css("tbody :is(th, td)"))[5..7] == ["Keeping count", "+$10.00"]
}

test "the right total still earns its tick when she then loses count" {
  tab = open_with(sale_of([1283], [5000]))
  tab.click("$12.85")
  lay_down(tab, "5c 10c $2 $5 $20")
  tab.click("Hand it over")
  expect tab.is_visible("$10 too little") and tab.texts(css(".stumble b")) == ["Keeping count"]
  expect marks(tab) == ["rounding clean", "count stumble"]
  move_on(tab)
  expect tab.is_visible("You stumbled on keeping count, so here’s another go.")
  expect change_owed(tab) >= 500
}

test "a wrong total and a lost count are both stumbles, and either is tried next" {
  tab = open_with(sale_of([1283], [5000]))
  tab.click("$12.80")
  lay_down(tab, "20c $2 $5 $20")
  tab.click("Hand it over")
  expect tab.texts(css(".stumble b")) == ["Rounding", "Keeping count"]
  expect marks(tab) == ["rounding stumble", "count stumble"]
  move_on(tab)
  expect ["rounding", "keeping count"].any(
    it => tab.is_visible("You stumbled on {it}, so here’s another go.")
  )
}

test "keeping count is ticked from $5 of change, but can be stumbled on with less" {
  (total, pile, verdict, mark) = each(
    (1500, "$2 $2 $1", "Spot on", "count clean"),
    (1505, "5c 10c 20c 20c 20c 20c $2 $2", "Spot on", "dollar clean"),
    (1800, "$1", "$1 too little", "count stumble"),
  )
  tab = open_with(sale_of([total], [2000]))
  lay_down(tab, pile)
  tab.click("Hand it over")
  expect tab.is_visible(verdict) and marks(tab) == [mark]
}

test "rounding the silver away earns no tick for crossing a dollar" {
  tab = open_with(sale_of([1797], [2000]))
  if each(true, false) { tab.click("$18.00") }
  lay_down(tab, each("$2", "20c 20c 20c 20c 20c $1"))
  tab.click("Hand it over")
  expect tab.texts(css(".standing")) == ["Shaky", "Not seen yet", "Not seen yet", "Not seen yet"]
}

test "a call that she takes back is marked as a wobble" {
  tab = open_with(sale_of([1798], [2000]))
  tab.click("$17.95")
  tab.click("Start again")
  lay_down(tab, "$2")
  tab.click("Hand it over")
  expect tab.count(css("#skill-rounding .mark-wobble")) == 1
}

test "two trainees who do the same get different sales after the first" {
  var dockets = List<List<Text>>()
  for tab in [open_tab("/"), open_tab("/", browser: "phone")] {
    work_shift(tab, [0])
    dockets.push(tab.texts(css(".docket .item")))
  }

  expect dockets[0] != dockets[1]
}

test "a finished shift is remembered" {
  tab = open_tab("/")
  work_shift(tab, [-100, 0, 0, 0, 0, 0, 0, 0])
  tab.click("Start shift 2")
  expect tab.texts(css(".earlier li")) == ["7 of 8 right, $1.00 over"]
  expect tab.is_visible("Shift 2, customer 1 of 8")
  expect tab.texts(css(".boss b")) == ["no 10c coins", "hardly any $5 notes"]

  // What the page has learned carries over, so no skill is met for the first time.
  expect not tab.texts(css(".outlook"))[0].starts_with("Let’s see")
}
