// Taking the till test.
import test_tabs { BrowserTab, css }
import ./rules/samples { after_shifts, sale_of, serve_customers }
import ./trainee {
  add_trainee, amounts, behind_the_back_of, cash_due, change_owed, choose, crew_key, crew_rows,
  hand_over, lay_down, marks, move_on, open_saved, open_with, open_with_progress, serve, way,
  work_shift,
}

with test_tabs

fn readiness(tab: BrowserTab) -> List<Text> {
  crew_rows(tab).map(row => Text(row.split('|').list()[1].trim()))
}

test "she passes with eight out of eight, and stays ready whatever she does in practice" {
  set_time_limit(2m)
  tab = open_with_progress(after_shifts(2))
  add_trainee(tab, "Bo")
  choose(tab, "Trainee")
  expect tab.texts(css(".outlook")) == ["All four are solid. Now try it in your head."]
  expect tab.texts(css(".next button")) == ["Start shift 3", "Take the till test"]
  expect tab.count(css(".testing")) == 0 and readiness(tab) == ["Still training", "Still training"]
  tab.click("Take the till test")
  expect tab.texts(css(".testing")) == ["Till test"] and tab.is_visible("Shift 3, customer 1 of 8")
  expect tab.texts(css("#stock-one_dollar, #stock-twenty_cents")) == ["2 left", "none left"]
  var called_for = [0; 4]
  for _ in 0..8 {
    needs = [
      amounts(tab, ".docket .total dd")[0] != cash_due(tab),
      change_owed(tab) % 100 != 0,
      tab.count(css(".payment .extra")) > 0,
      change_owed(tab) >= 500,
    ]
    for skill, is_needed in needs {
      if is_needed { called_for[skill] += 1 }
    }

    expect way(tab) == "In my head" and tab.is_disabled("Out loud")
    lay_down(tab, "$10")
    expect tab.count(css(".choices, .figure, .outlook")) == 0
    tab.click("Put back $10")
    work_shift(tab, [0])
  }

  expect called_for.all(it => it >= 2) and tab.is_visible("The drawer is balanced")
  expect tab.texts(css(".result, .outlook")) == List.filled(2, "Passed. Ready for the till.")
  expect tab.texts(css(".next button")) == ["Start shift 4"]
  expect readiness(tab) == ["Ready for the till", "Still training"]
  tab.click("Start shift 4")
  expect way(tab) == "Out loud" and tab.is_enabled("In my head") and tab.count(css(".testing")) == 0
  expect tab.count(css(".choices, .figure")) > 0
  expect tab.texts(css(".earlier li"))[..2]
    == ["Till test: 8 of 8 right, balanced", "8 of 8 right, balanced"]
  for _ in 0..8 {
    lay_down(tab, if change_owed(tab) == 0 { "$20" } else { "" })
    tab.press("h")
    move_on(tab)
  }

  expect tab.count(css(".pips .wrong")) == 8
  expect readiness(tab) == ["Ready for the till", "Still training"]
}

// All that's on the screen after a sale, apart from the pieces that she gave.
fn reaction(tab: BrowserTab) -> List<Text> {
  classes = [".mat", ".debrief"].map(it => tab.attribute(css(it), "class") else "")
  smiles = tab.count(css(".portrait g > path[fill=white]"))
  dots = "{tab.count(css(".pips .right"))} right, {tab.count(css(".pips .wrong"))} wrong"
  tab.texts(css(".roadhouse > header, .scene, .docket, .payment, .prompt, .debrief, aside"))
    + classes[..]
    + [dots, "{smiles} smiling"]
    + marks(tab)
}

test "mistakes that cancel out aren't given away during a test, and fail it" {
  set_time_limit(2m)
  tab = open_with_progress(after_shifts(4))
  add_trainee(tab, "Bo")
  choose(tab, "Trainee")
  tab.click("Take the till test")
  marks_before = marks(tab)
  var slips: List<Int> = [1000, -1000]
  for _ in 0..8 {
    too_much = if change_owed(tab) >= 1000 { slips.pop() else 0 } else { 0 }

    // Another browser has the same customer, and gives the right change.
    twin = open_saved(tab.stored(:local, crew_key) else "", browser: "twin")
    _ = serve(twin)
    expect serve(tab, too_much: too_much) == too_much
    expect tab.texts(css("#verdict")) == ["Handed over"] and reaction(tab) == reaction(twin)
    expect tab.count(css(".figure, .rounded, .ending, .example, .wrong, .outlook")) == 0
    expect marks(tab) == marks_before and reaction(tab).has("1 smiling")
    twin.close()
    if too_much != 0 {
      place = tab.screen()
      tab.reload()
      expect tab.screen() == place
      choose(tab, "Bo")
      expect tab.count(css(".testing")) == 0 and way(tab) == "Out loud"
      choose(tab, "Trainee")
      expect tab.screen() == place
    }

    if tab.is_visible("Cash up") { expect readiness(tab)[0] == "Ready for the till" }
    move_on(tab)
  }

  expect tab.is_visible("The drawer is balanced") and tab.count(css(".pips .wrong")) == 2
  expect tab.texts(css(".result, .outlook")) == List.filled(2, "Not yet: 6 of 8 right.")
  expect tab.texts(css("tbody tr > :nth-child(6)")).filter(it => it != "")
    == ["Keeping count", "Keeping count"]
  expect tab.texts(css(".next button")) == ["Start shift 6"]
  expect readiness(tab)[0] == "Still training"
  tab.click("Start shift 6")
  expect readiness(tab)[0] == "Still training"
}

test "a test's marks are added once, at the cash-up, and bring a second try in the next shift" {
  tab = open_with_progress(after_shifts(2))
  tab.click("Take the till test")
  marks_before = marks(tab)
  work_shift(tab, [0; 7])
  expect serve(tab, too_much: 1000) == 1000 and marks(tab) == marks_before
  tab.click("Cash up")
  expect tab.is_visible("The drawer is $10.00 short")
  expect tab.texts(css(".result")) == ["Not yet: 7 of 8 right."]
  expect tab.count(css("#skill-count .mark-stumble:last-child")) == 1
  marks_after = marks(tab)
  tab.reload()
  expect marks(tab) == marks_after and tab.count(css(".mark-stumble")) == 1
  tab.click("Start shift 4")
  expect change_owed(tab) >= 500
  expect tab.is_visible("You stumbled on keeping count, so here’s another go.")
}

test "a stumble in a failed test brings no second try if a later tick covers it" {
  tab = open_with(sale_of([2237], [2000, 1000]), is_test: true)
  hand_over(tab, "5c 20c 20c 20c $2 $5 $5")
  move_on(tab)
  work_shift(tab, [0; 7])
  expect amounts(tab, "tbody tr > :nth-child(4)")[1..].any(owed => owed >= 500)
  expect tab.is_visible("The drawer is $5.00 short")
  expect tab.texts(css(".result")) == ["Not yet: 7 of 8 right."]
  expect tab.texts(css("tbody tr > :nth-child(6)")) == ["Keeping count", "", "", "", "", "", "", ""]
  tab.click("Start shift 2")
  expect not tab.texts(css(".outlook"))[0].starts_with("You stumbled")
  expect tab.texts(css(".earlier li")) == ["Till test: 7 of 8 right, $5.00 short"]
}

test "a test customer still offers extra coins, but the docket never gives the cash total" {
  is_test = each(true, false)
  tab = open_with(sale_of([2834], [2000, 1000], extra: [20, 10, 5]), is_test: is_test)
  expect tab.texts(css(".bubble b")) == ["Hang on, I’ve got the 35c."]
  hand_over(tab, "$2")
  expect tab.texts(css("#verdict h2")) == [if is_test { "Handed over" } else { "Spot on" }]
  expect tab.has_text(css(".docket"), "In cash") != is_test
}

test "a tab that has fallen behind can't restart a test, leave it or change the way of counting" {
  tab = open_with_progress(after_shifts(2))
  behind_the_back_of(tab, other => {
    other.click("Take the till test")
    lay_down(other, "5c")
  })

  saved = tab.stored(:local, crew_key)
  tab.click(each("Take the till test", "Start shift 3", "In my head"))
  expect tab.stored(:local, crew_key) == saved and tab.texts(css(".testing")) == ["Till test"]
}

test "two tabs that cash up a test at once add its marks once" {
  var drill = after_shifts(2)
  drill.start_next_shift(1, is_test: true)
  serve_customers(edit drill, [0; 7], 0)
  tab = open_with_progress(drill)
  expect serve(tab, too_much: 1000) == 1000
  behind_the_back_of(tab, move_on)
  saved = tab.stored(:local, crew_key)
  move_on(tab)
  expect tab.stored(:local, crew_key) == saved and tab.count(css(".mark-stumble")) == 1
}
