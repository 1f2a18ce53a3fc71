import test_tabs { css, open_tab, role, wait }
import ./rules/samples { sale_of }
import ./trainee { on_mat, open_with, serve, way, work_shift }

with test_tabs

test "a sale can be made from the keyboard" {
  tab = open_with(sale_of([1285], [2000]))
  for key in "backspace 1 2 5 backspace 6 q".words() { tab.press(key) }
  expect on_mat(tab) == ["5c", "10c", "$2", "$5"]
  for key in "h h 1".words() { tab.press(key) }
  expect tab.is_visible("Spot on")
  tab.press("enter")
  expect tab.is_visible("Shift 1, customer 2 of 8") and on_mat(tab).is_empty()
}

test "the keyboard can find out what each icon button does" {
  tab = open_tab("/")
  tab.focus("In my head")
  for name in ["Sound", "How to count back"] {
    tab.press("tab")
    wait(1s)
    expect tab.is_focused(role(:button, name)) and tab.texts(role(:tooltip)) == [name]
  }

  // A browser shows a `title` only to the pointer.
  expect tab.count(css("[title]")) == 0
}

test "the lesson's counts add up, and keys don't reach the drawer behind it" {
  tab = open_tab("/")
  tab.click("How to count back")
  expect tab.texts(css(".help .figure")).join(" ")
    == "$12.85 $12.90 $13.00 $15.00 $20.00 $14.00 $15.00 $20.00"
  tab.press("1")
  tab.click("Back to the till")
  expect on_mat(tab).is_empty()
}

test "a new trainee starts afresh, but only once that's confirmed" {
  tab = open_tab("/")
  work_shift(tab, [0])
  tab.click("Crew")
  tab.click("New trainee…")
  tab.type(role(:field, "Name"), "Bo")
  tab.click("Cancel")
  expect tab.count(css(".mark-clean")) == 3
  tab.click("New trainee…")
  tab.type(role(:field, "Name"), "Bo")
  tab.click("Add")
  expect tab.is_visible("Shift 1, customer 1 of 8") and tab.count(css(".mark-clean")) == 0
}

test "a new trainee starts out loud, and keeps the sound" {
  tab = open_tab("/")
  for control in ["In my head", "Sound", "Crew", "New trainee…"] { tab.click(control) }
  tab.type(role(:field, "Name"), "Bo")
  is_added = each(true, false)
  tab.click(if is_added { "Add" } else { "Cancel" })
  if not is_added { tab.click("Back to the till") }
  for _ in 0..2 {
    expect way(tab) == if is_added { "Out loud" } else { "In my head" }
    expect tab.is_visible("What’s $22.37 in cash?") == is_added
    expect tab.attribute(role(:button, "Sound"), "aria-pressed") == "true"
    tab.reload()
  }
}

test "sound stays on after a reload, and a sale works with it" {
  tab = open_tab("/")
  tab.click("Sound")
  tab.reload()
  expect tab.attribute("Sound", "aria-pressed") == "true"
  _ = serve(tab)
  expect tab.is_visible("Spot on") and tab.count(role(:alert)) == 0
}

test "clicking at random breaks nothing" {
  set_time_limit(5m)
  tab = open_tab("/")
  expect tab.run_random_steps(300) succeeds
}
