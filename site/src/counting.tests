// The counter while she counts: the questions, the mat and the running figures.
import test_tabs { css, open_tab }
import ./rules/samples { sale_of }
import ./trainee { figures, lay_down, on_mat, open_with }

with test_tabs

test "the docket, the payment and the drawer are shown as they are" {
  tab = open_with(sale_of([452, 2269], [2000, 1000], extra: [20]))
  expect tab.texts(css(".docket dd")) == ["$4.52", "$22.69", "$27.21"]
  expect tab.texts(css(".payment .cash")) == ["$20", "$10", "20c"]
  expect tab.texts(css(".payment p")) == ["Pays $30 and 20c"]
  expect tab.texts(css(".notes .stock")) == ["5 left", "5 left", "3 left", "1 left", "none left"]
  expect tab.texts(css(".coins .stock"))
    == ["9 left", "9 left", "9 left", "none left", "8 left", "2 left"]
  expect tab.count(css(".drawer .cash-two_dollars")) == 2
}

test "the count runs up from the figures that she calls" {
  tab = open_with(sale_of([1721], [2000], extra: [20]))
  expect tab.texts(css(".prompt p")) == ["What’s $17.21 in cash?"]
  tab.click("$17.20")
  expect tab.texts(css(".prompt p")) == ["$17.20, and an extra 20c. Count up to $20 from…"]
  tab.click("$17.00")
  lay_down(tab, "$1 $2")
  expect figures(tab) == ["$17.00", "$18.00", "$20.00"]
}

test "a wrong call isn't corrected, but she can start again" {
  tab = open_with(sale_of([1783], [2000]))
  tab.click("$17.80")
  lay_down(tab, "20c")
  expect figures(tab) == ["$17.80", "$18.00"]
  tab.click("Start again")
  expect on_mat(tab).is_empty() and tab.texts(css("#stock-twenty_cents")) == ["9 left"]
  tab.click("$17.85")
  expect figures(tab) == ["$17.85"]
}

test "a coin that has run out can't be taken until one goes back" {
  tab = open_with(sale_of([1200], [2000]))
  lay_down(tab, "$2 $1 $2")
  tab.press("enter")
  expect on_mat(tab) == ["$2", "$1", "$2"] and tab.texts(css("#stock-two_dollars")) == ["none left"]
  tab.click(css(".mat li:nth-child(2) button"))
  expect figures(tab) == ["$12.00", "$13.00", "$15.00"]
  expect tab.texts(css("#stock-two_dollars")) == ["1 left"]
}

test "a double click takes two coins, but puts back only one" {
  tab = open_with(sale_of([1200], [2000]))
  lay_down(tab, "$5")
  tab.double_click("Take $1")
  tab.double_click("Put back $5")
  expect on_mat(tab) == ["$1", "$1"]
}

test "a count that's half done survives a reload, and is shared with another tab" {
  tab = open_with(sale_of([1783], [2000]))
  tab.click("$17.85")
  lay_down(tab, "5c")
  tab.reload()
  other = open_tab("/")
  lay_down(other, "10c")
  lay_down(tab, "$2")
  expect figures(tab) == ["$17.85", "$17.90", "$18.00", "$20.00"] and figures(other) == figures(tab)
}

test "a double click answers only one question" {
  tab = open_with(sale_of([1721], [2000], extra: [20]))
  tab.double_click("$17.20")
  expect tab.count(css(".choices button")) == 4 and figures(tab).is_empty()
}

test "in her head, she gets no figures, and the coins still show her slip" {
  tab = open_with(sale_of([452, 1332], [2000]))
  tab.click("In my head")
  tab.reload()
  lay_down(tab, "20c $2")
  expect tab.count(css(".choices")) == 0 and figures(tab).is_empty()
  tab.click("Hand it over")
  expect tab.has_text(css(".stumble"), "Rounding each line gives $17.80")
}

test "changing the way of counting keeps what's on the mat" {
  tab = open_with(sale_of([1785], [2000]))
  lay_down(tab, "5c")
  tab.click("In my head")
  lay_down(tab, "10c")
  expect figures(tab).is_empty()
  tab.click("Out loud")
  expect figures(tab) == ["$17.85", "$17.90", "$18.00"]
  expect tab.texts(css(".prompt p")) == ["Count up from $17.85 to $20."]
}
