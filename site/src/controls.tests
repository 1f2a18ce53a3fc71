// The proofs begin at `Shift.make` and `Drill`'s methods. These test the controls that call them.
import test_tabs { BrowserTab, css, open_tab }
import ./rules/samples { sale_of }
import ./trainee {
  add_trainee, behind_the_back_of, choose, crew_key, hand_over, lay_down, move_on, on_mat,
  open_with, work_shift,
}

with test_tabs

const every_piece = "5c 10c 20c 50c $1 $2 $5 $10 $20 $50 $100"

// The first customer brings the 50c and the $100 that the float lacks.
fn open_with_every_piece() -> BrowserTab {
  tab = open_with(sale_of([9950], [10000], extra: [50]))
  work_shift(tab, [0])
  tab
}

test "each slot gives its own piece, and all of them are handed over" {
  tab = open_with_every_piece()
  hand_over(tab, every_piece)
  expect on_mat(tab).join(" ") == every_piece
  expect tab.texts(css("#verdict p")) == ["You gave $188.85"]
}

test "a sale can be made from the keyboard" {
  tab = open_with(sale_of([1285], [2000]))
  for key in "backspace 1 2 5 backspace 6 q".words() { tab.press(key) }
  expect on_mat(tab) == ["5c", "10c", "$2", "$5"]
  for key in "h h 1".words() { tab.press(key) }
  expect tab.is_visible("Spot on")
  tab.press("enter")
  expect tab.is_visible("Shift 1, customer 2 of 8") and on_mat(tab).is_empty()
}

test "each key gives its own piece" {
  tab = open_with_every_piece()
  for key in "1 2 3 4 5 6 q w e r t".words() { tab.press(key) }
  expect on_mat(tab).join(" ") == every_piece
}

test "the piece that's clicked is the one that goes back" {
  tab = open_with_every_piece()
  stock = tab.texts(css(".stock"))
  lay_down(tab, every_piece)
  for label in "$5 $100 5c 50c $20 10c $50 $1 $10 20c $2".words() {
    others = on_mat(tab).filter(it => it != label)
    tab.click("Put back {label}")
    expect on_mat(tab) == others
  }

  expect tab.texts(css(".stock")) == stock
}

test "a key that's held down takes one piece" {
  tab = open_tab("/")
  tab.key_down("1")
  tab.key_repeat("1")
  tab.key_up("1")
  expect on_mat(tab) == ["5c"]
}

// Does `act` twice at once: the second time is in a tab that hasn't yet heard of the first.
fn in_two_tabs(tab: BrowserTab, act: fn(BrowserTab)) {
  behind_the_back_of(tab, act)
  act(tab)
}

test "two tabs at once can't both take the last coin, hand over or move on" {
  tab = open_with(sale_of([1400], [2000]))
  in_two_tabs(tab, it => it.click("Take $1"))
  lay_down(tab, "$2")
  in_two_tabs(tab, it => it.click("Take $2"))
  expect on_mat(tab) == ["$1", "$1", "$2", "$2"]
  in_two_tabs(tab, it => it.click("Hand it over"))
  expect tab.is_visible("Spot on")
  in_two_tabs(tab, move_on)
  expect tab.is_visible("Shift 1, customer 2 of 8")
  expect (tab.count(css(".pips .right")), tab.count(css(".pips .wrong"))) == (1, 0)
}

test "a tab that has fallen behind doesn't send the next customer off with no change" {
  tab = open_with(sale_of([1800], [2000]))
  lay_down(tab, "$2")
  behind_the_back_of(tab, other => {
    other.click("Hand it over")
    move_on(other)
  })

  tab.click("Hand it over")
  expect (tab.count(css(".pips .right")), tab.count(css(".pips .wrong"))) == (1, 0)
  expect tab.is_visible("Shift 1, customer 2 of 8") and tab.is_visible("No change to give")
}

fn send_off_with_no_change(tab: BrowserTab, customers: Int) {
  for _ in 0..customers {
    tab.press("h")
    move_on(tab)
  }
}

// Each of these leaves the shift at the stage that it was at, but on a later customer.
fn go_round_again(tab: BrowserTab) {
  if tab.is_visible("Start shift 2") {
    tab.click("Start shift 2")
    send_off_with_no_change(tab, 8)
  } else if tab.is_visible("Next customer") {
    move_on(tab)
    tab.press("h")
  } else {
    send_off_with_no_change(tab, 1)
    lay_down(tab, "5c")
  }
}

test "no control acts on a customer who isn't on the screen" {
  control = each(
    "Take $1",
    "Put back 5c",
    "Start again",
    "Safe drop",
    "Hand it over",
    "Next customer",
    "Start shift 2",
  )
  tab = open_tab("/")
  lay_down(tab, "5c")
  if control == "Next customer" { tab.press("h") }
  if control == "Start shift 2" { send_off_with_no_change(tab, 8) }
  behind_the_back_of(tab, go_round_again)
  saved = tab.stored(:local, crew_key)
  tab.click(control)
  expect tab.stored(:local, crew_key) == saved
  expect tab.screen() == open_tab("/").screen()
}

test "a pile that isn't on the screen isn't handed over" {
  tab = open_with(sale_of([1800], [2000]))
  lay_down(tab, "$2")
  behind_the_back_of(tab, other => other.click(each("Take $5", "Put back $2")))
  tab.click("Hand it over")
  expect tab.count(css("#verdict")) == 0 and on_mat(tab) != ["$2"]
}

test "a move in a tab that still shows someone else only brings it up to date" {
  control = each("Take 5c", "$22.35", "No change to give", "In my head", "Safe drop")

  // They're both new, so they have the same first customer.
  tab = open_tab("/")
  for name in ["Bo", "Ana"] { add_trainee(tab, name) }
  behind_the_back_of(tab, other => choose(other, "Bo"))
  saved = tab.stored(:local, crew_key)
  expect tab.texts(css("header .name")) == ["Ana"]
  tab.click(control)
  expect tab.texts(css("header .name")) == ["Bo"] and on_mat(tab).is_empty()
  expect tab.stored(:local, crew_key) == saved
  choose(tab, "Ana")
  expect on_mat(tab).is_empty()
}
