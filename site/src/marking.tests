// Which skill gets which mark. On a first visit, $22.37 is paid with $30.
import test_tabs { BrowserTab, css, open_tab }
import ./rules/samples { sale_of }
import ./trainee { change_owed, hand_over, lay_down, marks, move_on, open_with, work_shift }

with test_tabs

const right_change = "5c 20c 20c 20c $2 $5"
const go_no_further = "Keep counting until you reach $30, and go no further."
const missed_dollar = "The silver didn’t land on a dollar. From $22.35, it’s 65c to $23."

// With or without a "from" before the right change, this place has a 20c, even once one has gone
// back.
const a_twenty = css(".mat li:nth-child(3) button")

fn open_and_pick(figure: Str) -> BrowserTab {
  tab = open_tab("/")
  tab.click(figure)
  tab
}

fn remarks(tab: BrowserTab) -> List<Text> { tab.texts(css("#verdict h2, #remarks p")) }

fn expect_a_clean_count(tab: BrowserTab) {
  expect tab.is_visible("Spot on") and tab.texts(css("#remarks b")) == ["A clean count"]
  expect marks(tab) == ["rounding clean", "dollar clean", "count clean"]
}

test "keeping count is ticked from $5 of change, but can be stumbled on with less" {
  (total, pile, verdict, mark) = each(
    (1500, "$2 $2 $1", "Spot on", "count clean"),
    (1505, "5c 10c 20c 20c 20c 20c $2 $2", "Spot on", "dollar clean"),
    (1800, "$1", "$1 too little", "count stumble"),
  )
  tab = open_with(sale_of([total], [2000]))
  hand_over(tab, pile)
  expect tab.is_visible(verdict) and marks(tab) == [mark]
}

test "rounding the silver away earns no tick for crossing a dollar" {
  tab = open_with(sale_of([1797], [2000]))
  if each(true, false) { tab.click("$18.00") }
  hand_over(tab, each("$2", "20c 20c 20c 20c 20c $1"))
  expect tab.texts(css(".standing")) == ["Shaky", "Not seen yet", "Not seen yet", "Not seen yet"]
}

test "a start that adds the extra coin on is a stumble on extra coins" {
  tab = open_with(sale_of([1720], [2000], extra: [20]))
  tab.click("$17.40")
  hand_over(tab, "20c 20c 20c $2")
  expect remarks(tab) == [
    "40c too little",
    "Looks like the extra 20c was added on. Take it off the total once, and count from $17.00.",
  ]
  expect marks(tab) == ["extra stumble"]
}

test "overlooking one of two extra coins is a stumble on extra coins" {
  tab = open_with(sale_of([1720], [2000], extra: [200, 20]))
  hand_over(tab, each("$1 $2", "20c 20c 20c 20c $2 $2"))
  expect tab.texts(css(".stumble b")) == ["Extra coins"]
  move_on(tab)
  expect tab.is_visible("You stumbled on extra coins, so here’s another go.")
}

test "losing count is a stumble, and is listed at the cash-up" {
  tab = open_with(sale_of([1285], [5000]))
  hand_over(tab, "5c 10c $2 $5 $20")
  expect tab.is_visible("$10 too little") and tab.texts(css(".stumble b")) == ["Keeping count"]
  expect tab.texts(css(".stumble p")) == ["Keep counting until you reach $50, and go no further."]
  expect marks(tab) == ["count stumble"] and tab.count(css(".pips .wrong")) == 1
  move_on(tab)
  work_shift(tab, [0; 7])
  expect tab.is_visible("The drawer is $10.00 over")
  expect tab.texts(css("tbody :is(th, td)"))[5..7] == ["Keeping count", "+$10.00"]
}

test "the right total still earns its tick when she then loses count" {
  tab = open_with(sale_of([1283], [5000]))
  tab.click("$12.85")
  hand_over(tab, "5c 10c $2 $5 $20")
  expect tab.is_visible("$10 too little") and tab.texts(css(".stumble b")) == ["Keeping count"]
  expect marks(tab) == ["rounding clean", "count stumble"]
  move_on(tab)
  expect tab.is_visible("You stumbled on keeping count, so here’s another go.")
  expect change_owed(tab) >= 500
}

test "a wrong total and a lost count are both stumbles" {
  tab = open_with(sale_of([1283], [5000]))
  tab.click("$12.80")
  hand_over(tab, "20c $2 $5 $20")
  expect tab.texts(css(".stumble b")) == ["Rounding", "Keeping count"]
  expect marks(tab) == ["rounding stumble", "count stumble"]
}

test "ending between dollars after landing on one is a stumble on keeping count" {
  (given, verdict) = each(
    ("5c 20c 20c 20c $2 $5 10c", "10c too much"),
    ("$5 $2 20c 20c 20c 5c 10c", "10c too much"),
    ("5c 20c 20c 20c $1 20c 20c 20c 20c 10c $5", "10c too little"),
  )
  tab = open_and_pick("$22.35")
  hand_over(tab, given)
  expect remarks(tab) == [verdict, go_no_further]
  expect marks(tab) == ["rounding clean", "count stumble"]
  expect tab.texts(css("#skill-dollar .standing")) == ["Not seen yet"]
  move_on(tab)
  expect tab.is_visible("You stumbled on keeping count, so here’s another go.")
}

test "in her head, landing on a dollar goes by the start that's guessed" {
  tab = open_tab("/")
  tab.click("In my head")
  hand_over(tab, "{right_change} 10c")
  expect remarks(tab) == ["10c too much", go_no_further] and marks(tab) == ["count stumble"]
}

test "landing on a dollar goes by the start that she picked, even a wrong one" {
  tab = open_and_pick("$22.40")
  hand_over(tab, "20c 20c 20c $2 $5 10c")
  expect tab.is_visible("5c too much") and marks(tab) == ["rounding stumble", "count stumble"]
}

test "going on past the payment is a stumble on keeping count, even in a small sale" {
  tab = open_with(sale_of([1935], [2000]))
  hand_over(tab, "5c 20c 20c 20c 10c")
  expect tab.is_visible("10c too much") and marks(tab) == ["count stumble"]
}

test "a call that she takes back is marked as a wobble" {
  tab = open_with(sale_of([1798], [2000]))
  tab.click("$17.95")
  tab.click("Start again")
  hand_over(tab, "$2")
  expect tab.count(css("#skill-rounding .mark-wobble")) == 1
}

test "a slip that she puts right costs nothing, but is noticed" {
  tab = open_with(sale_of([1785], [2000]))
  lay_down(tab, "20c")
  tab.click("Put back 20c")
  hand_over(tab, "5c 10c $2")
  expect tab.is_visible("Spot on")
  expect tab.texts(css("#remarks b")) == ["Crossing a dollar: no harm done"]
}

test "a stray coin that goes back after she landed on a dollar is no wobble" {
  tab = open_and_pick("$22.35")
  lay_down(tab, "{right_change} 10c")
  tab.click("Put back 10c")
  tab.click("Hand it over")
  expect_a_clean_count(tab)
}

test "a note that goes back with no silver on the mat is no wobble" {
  tab = open_and_pick("$22.35")
  lay_down(tab, "$10")
  starts_again = each(false, true)
  tab.click(if starts_again { "Start again" } else { "Put back $10" })
  if starts_again { tab.click("$22.35") }
  hand_over(tab, right_change)
  expect_a_clean_count(tab)
}

test "a count that never lands on a dollar, or ends a whole one out, is a stumble on crossing" {
  (given, advice) = each(
    ("5c 20c 20c $2 $5", missed_dollar),
    ("$2 $5", missed_dollar),
    ("5c 20c 20c 20c $1 $5", "The count slipped by a whole dollar."),
  )
  tab = open_and_pick("$22.35")
  hand_over(tab, given)
  expect tab.has_text(css(".stumble p"), advice)
  expect marks(tab) == ["rounding clean", "dollar stumble"]
}

test "gold that goes down before the silver has reached a dollar is a wobble, once it's put back" {
  tab = open_and_pick("$22.35")
  lay_down(tab, "5c 20c $2")
  tab.click("Put back $2")
  hand_over(tab, "20c 20c $2 $5")
  expect remarks(tab) == ["Spot on", missed_dollar]
  expect marks(tab) == ["rounding clean", "dollar wobble", "count clean"]
}

test "right change that steps over the dollar gets a tip and a wobble" {
  tab = open_and_pick("$22.35")
  hand_over(tab, "20c ".repeat(8) + "5c $1 $5")
  expect tab.texts(css("#remarks b")) == ["Crossing a dollar: no harm done"]
  expect remarks(tab) == [
    "Spot on",
    "That works, but it’s easier to stop on the dollar. From $22.35, it’s 65c to $23.",
  ]
  expect marks(tab) == ["rounding clean", "dollar wobble", "count clean"]
}

test "landing on a dollar goes by the pieces as they lie when she hands over" {
  tab = open_and_pick("$22.35")
  lay_down(tab, right_change)
  tab.click(a_twenty)
  tab.click("Hand it over")
  expect remarks(tab) == ["20c too little", missed_dollar]
  expect marks(tab) == ["rounding clean", "dollar stumble"]
}

test "a figure that she picked still counts in her head" {
  tab = open_and_pick("$22.35")
  tab.click("In my head")
  hand_over(tab, "20c 20c 20c $2 $5")
  expect remarks(tab) == ["5c too little", missed_dollar]
  expect marks(tab) == ["rounding clean", "dollar stumble"]
}

test "starting again in her head clears a figure that she picked" {
  tab = open_and_pick("$22.35")
  for control in ["In my head", "Start again"] { tab.click(control) }
  expect tab.is_disabled("Start again")
  hand_over(tab, "20c 20c 20c $2 $5")
  expect tab.is_visible("5c too little") and marks(tab) == ["rounding stumble"]
  expect tab.has_text(css(".stumble p"), "Looks like you rounded to $22.40.")
}

// She has the right change down, and swaps two 20c for four 10c. The float has no 50c coins.
fn swap_coins_and_try_the_empty_slot(tab: BrowserTab) {
  lay_down(tab, right_change)
  tab.click(a_twenty)
  if each(true, false) { tab.click("Take 50c") } else { tab.press("4") }
  tab.click(a_twenty)
  hand_over(tab, "10c 10c 10c 10c")
}

test "an empty slot or its key, between two pieces that go back, is no wobble" {
  tab = open_and_pick("$22.35")
  swap_coins_and_try_the_empty_slot(tab)
  expect_a_clean_count(tab)
}

test "an empty slot or its key is no wobble in a till test either" {
  tab = open_with(sale_of([2237], [2000, 1000]), is_test: true)
  swap_coins_and_try_the_empty_slot(tab)
  move_on(tab)
  work_shift(tab, [0; 7])
  expect marks(tab).has("dollar clean") and marks(tab).all(it => it.ends_with("clean"))
}
