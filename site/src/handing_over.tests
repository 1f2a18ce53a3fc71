// What she's shown once the change has been handed over.
import test_tabs { css }
import ./rules/samples { sale_of }
import ./trainee { figures, hand_over, lay_down, on_mat, open_with, serve }

with test_tabs

test "any correct combination is accepted, in any order" {
  tab = open_with(sale_of([1783], [2000]))
  hand_over(tab, each("5c 10c $2", "$2 10c 5c", "5c $1 5c $1 5c"))
  expect tab.is_visible("Spot on") and tab.is_visible("A clean count")
  expect tab.texts(css(".working")) == ["$20.00 paid − $17.85 in cash = $2.15 change"]
}

test "a rounding slip is explained, and both counts are shown from the right start" {
  tab = open_with(sale_of([1783], [2000]))
  tab.click("$17.80")
  lay_down(tab, "20c $2")
  expect tab.count(css(".rounded")) == 0
  tab.click("Hand it over")
  expect tab.texts(css("#verdict > *")) == ["5c too much", "You gave $2.20"]
  expect tab.texts(css(".rounded dd")) == ["$17.85"]
  expect tab.texts(css(".stumble p"))
    == ["Looks like you rounded to $17.80. An ending of 3, 4, 8 or 9 goes up, so $17.83 is $17.85."]
  expect figures(tab) == ["$17.85", "$18.05", "$20.05"]
  expect tab.texts(css(".example .figure")) == ["$17.85", "$17.90", "$18.00", "$20.00"]
}

test "an ignored coin is noticed, and the example does without the 50c that the drawer lacks" {
  tab = open_with(sale_of([1770], [2000], extra: [20]))
  hand_over(tab, "10c 20c $2")
  expect tab.is_visible("20c too little") and tab.texts(css(".stumble b")) == ["Extra coins"]
  expect tab.texts(css(".example .cash")) == ["10c", "20c", "20c", "$2"]
  expect figures(tab) == ["$17.50", "$17.60", "$17.80", "$19.80"]
  expect tab.is_visible("It should have ended on $20.")
  expect tab.texts(css(".working")) == ["$20.20 paid − $17.70 in cash = $2.50 change"]
}

test "a total that rounds to the note needs no change" {
  tab = open_with(sale_of([1998], [2000]))
  tab.click("No change to give")
  expect tab.is_visible("Spot on")
}

test "double clicks neither skip the verdict nor take a coin for the next customer" {
  tab = open_with(sale_of([1800], [2000]))
  lay_down(tab, "$2")
  tab.double_click("Hand it over")
  expect tab.is_visible("Spot on")
  tab.double_click("Next customer")
  expect on_mat(tab).is_empty()
  expect tab.texts(css("#stock-twenty_dollars, #stock-two_dollars")) == ["4 left", "1 left"]
}

test "the customer offers the coins, and reacts to the change" {
  (too_much, reply) = each((0, "Ta."), (100, "That seems generous."), (-100, "Feels a bit light."))
  tab = open_with(sale_of([1720], [2000], extra: [200, 20]))
  expect tab.texts(css(".bubble b")) == ["Hang on, I’ve got the $2.20."]
  _ = serve(tab, too_much: too_much)
  expect tab.has_text(css(".bubble p"), reply)
}
