import test_tabs { BrowserTab, css, open_tab, role }
import ./trainee { add_trainee, choose, crew_rows, lay_down, marks, move_on, on_mat, serve, way }

with test_tabs

const unseen = "Not seen yet | Not seen yet | Not seen yet | Not seen yet"

fn at_the_till(tab: BrowserTab) -> Text { tab.texts(css("header .name")).join("") }

test "a first visit has one trainee" {
  tab = open_tab("/")
  expect at_the_till(tab) == "Trainee"
  expect crew_rows(tab) == ["Trainee | 1 | {unseen}"]
}

test "a new trainee starts as on a first visit, and each carries on where she left off" {
  tab = open_tab("/")
  first_stock = tab.texts(css(".stock"))
  _ = serve(tab)
  move_on(tab)
  for control in ["In my head", "Sound", "Take 5c", "Take $2"] { tab.click(control) }
  tess = tab.screen()

  // The name has several of the till's keys in it.
  add_trainee(tab, " Heather 2 ")
  expect at_the_till(tab) == "Heather 2" and tab.is_visible("Shift 1, customer 1 of 8")
  expect way(tab) == "Out loud" and tab.is_visible("What’s $22.37 in cash?")
  expect marks(tab).is_empty() and on_mat(tab).is_empty()
  expect tab.texts(css(".stock")) == first_stock
  expect tab.attribute(role(:button, "Sound"), "aria-pressed") == "true"
  expect serve(tab, too_much: 5) == 5
  heather = tab.screen()
  for _ in 0..2 {
    choose(tab, "Trainee")
    expect tab.screen() == tess and way(tab) == "In my head" and on_mat(tab) == ["5c", "$2"]
    choose(tab, "Heather 2")
    expect tab.screen() == heather and tab.is_visible("5c too much")
    tab.reload()
    expect tab.screen() == heather
  }

  expect crew_rows(tab) == [
    "Trainee | 1 | Getting there | Getting there | Not seen yet | Getting there",
    "Heather 2 | 1 | Not seen yet | Shaky | Not seen yet | Not seen yet",
  ]
}

test "a thirteenth trainee is refused" {
  tab = open_tab("/")
  for number in 2..=13 { add_trainee(tab, "Hand {number}") }
  expect tab.texts(role(:alert)) == ["There’s only room for twelve. Remove someone first."]
  tab.click("Cancel")
  expect tab.texts(css(".crew .name")) == ["Trainee"] + List.filled_by(11, i => "Hand {i + 2}")
  expect at_the_till(tab) == "Hand 12"
}

test "every tab has the same trainee at the till" {
  (tab, other) = (open_tab("/"), open_tab("/"))
  lay_down(tab, "5c")
  add_trainee(other, "Bo")
  expect at_the_till(tab) == "Bo" and on_mat(tab).is_empty()
  choose(tab, "Trainee")
  expect at_the_till(other) == "Trainee" and on_mat(other) == ["5c"]
}
