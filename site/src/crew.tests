// Adding, choosing, renaming and removing trainees.
import json
import test_tabs { BrowserTab, css, open_tab, role }
import ./rules/crew { Crew }
import ./rules/samples { after_shifts }
import ./trainee {
  add_trainee, at_the_till, choose, crew_key, crew_rows, lay_down, marks, on_mat, open_saved,
  rename, serve, way, work_shift,
}

with test_tabs

const unseen = "Not seen yet | Not seen yet | Not seen yet | Not seen yet"
const taken = "Someone else in the crew already has that name."
const blank = "A name needs at least one character, apart from spaces."

test "a first visit has one trainee" {
  tab = open_tab("/")
  expect at_the_till(tab) == "Trainee"
  expect crew_rows(tab) == ["Trainee | Still training | 1 | {unseen}"]
}

test "a new trainee starts as on a first visit, and each carries on where she left off" {
  set_time_limit(2m)
  tab = open_tab("/")
  first_stock = tab.texts(css(".stock"))
  rename(tab, "Trainee", "Tess")
  work_shift(tab, [0])
  for control in ["In my head", "Sound", "Take 5c", "Take $2"] { tab.click(control) }
  tess = tab.screen()

  // The name has several of the till's keys in it.
  add_trainee(tab, " Heather 2 ")
  expect at_the_till(tab) == "Heather 2" and tab.is_visible("Shift 1, customer 1 of 8")
  expect way(tab) == "Out loud" and tab.is_visible("What’s $22.37 in cash?")
  expect marks(tab).is_empty() and on_mat(tab).is_empty()
  expect tab.texts(css(".stock")) == first_stock
  expect tab.attribute(role(:button, "Sound"), "aria-pressed") == "true"
  expect serve(tab, too_much: 5) == 5
  heather = tab.screen()
  for _ in 0..2 {
    choose(tab, "Tess")
    expect tab.screen() == tess and way(tab) == "In my head" and on_mat(tab) == ["5c", "$2"]
    choose(tab, "Heather 2")
    expect tab.screen() == heather and tab.is_visible("5c too much")
    tab.reload()
    expect tab.screen() == heather
  }

  expect crew_rows(tab) == [
    "Tess | Still training | 1 | Getting there | Getting there | Not seen yet | Getting there",
    "Heather 2 | Still training | 1 | Not seen yet | Shaky | Not seen yet | Not seen yet",
  ]
}

test "a new trainee starts afresh, but only once that's confirmed" {
  tab = open_tab("/")
  work_shift(tab, [0])
  tab.click("Crew")
  tab.click("New trainee…")
  tab.type(role(:field, "Name"), "Bo")
  tab.click("Cancel")
  expect tab.count(css(".mark-clean")) == 3
  tab.click("New trainee…")
  tab.type(role(:field, "Name"), "Bo")
  tab.click("Add")
  expect tab.is_visible("Shift 1, customer 1 of 8") and tab.count(css(".mark-clean")) == 0
}

test "a new trainee starts out loud, and keeps the sound" {
  tab = open_tab("/")
  for control in ["In my head", "Sound", "Crew", "New trainee…"] { tab.click(control) }
  tab.type(role(:field, "Name"), "Bo")
  is_added = each(true, false)
  tab.click(if is_added { "Add" } else { "Cancel" })
  if not is_added { tab.click("Back to the till") }
  for _ in 0..2 {
    expect way(tab) == if is_added { "Out loud" } else { "In my head" }
    expect tab.is_visible("What’s $22.37 in cash?") == is_added
    expect tab.attribute(role(:button, "Sound"), "aria-pressed") == "true"
    tab.reload()
  }
}

// Each has made a sale, and Heather 2 is at the till.
fn open_with_two() -> BrowserTab {
  tab = open_tab("/")
  rename(tab, "Trainee", "Tess")
  _ = serve(tab)
  add_trainee(tab, "Heather 2")
  _ = serve(tab, too_much: 5)
  tab
}

test "a name that's taken, blank or too long is refused with the reason, and changes nothing" {
  tab = open_with_two()
  saved = tab.stored(:local, crew_key)
  tab.click("Crew")
  for control in ["New trainee…", "Rename Heather 2"] {
    tab.click(control)
    expect tab.count(role(:alert)) == 0
    for (typed, reason) in [
      ("tess", taken),
      ("   ", blank),
      ("abcdefghijklmnopqrstu", "A name can’t have more than 20 characters."),
    ] {
      tab.type(role(:field, "Name"), typed)
      tab.press("enter")
      expect tab.texts(role(:alert)) == [reason] and tab.stored(:local, crew_key) == saved
    }

    tab.click("Cancel")
  }

  expect tab.texts(css(".crew .name")) == ["Tess", "Heather 2"]
}

test "a name that only looks blank, or just like someone else's, is refused too" {
  tab = open_tab("/")
  rename(tab, "Trainee", "Mary Ann")
  add_trainee(tab, "Bo")
  saved = tab.stored(:local, crew_key)
  tab.click("Crew")
  for control in ["New trainee…", "Rename Bo"] {
    tab.click(control)
    for (typed, reason) in [
      ("Mary  Ann", taken),
      ("\u{200b}", blank),
      ("Mary\u{a0}Ann", taken),
      ("\u{ad}", blank),
      ("M\u{200b}ary Ann", taken),
    ] {
      tab.type(role(:field, "Name"), typed)
      tab.press("enter")
      expect tab.texts(role(:alert)) == [reason] and tab.stored(:local, crew_key) == saved
    }

    tab.click("Cancel")
  }
}

// `texts` runs spaces together, so this goes by what's saved.
fn saved_names(tab: BrowserTab) -> List<Text> {
  crew = json.try_decode<Crew>(tab.stored(:local, crew_key) else "") else panic("no crew is saved")
  crew.trainees.map(it => it.name)
}

test "a name is kept with single spaces, and differs from one that has none" {
  tab = open_tab("/")
  rename(tab, "Trainee", "Mary   Ann")
  for name in ["MaryAnn", "Jo   Lee"] { add_trainee(tab, name) }
  expect saved_names(tab) == ["Mary Ann", "MaryAnn", "Jo Lee"]
}

test "names that were saved with different spaces open as they are, and either can be renamed" {
  var crew = Crew(after_shifts(2))
  crew.rename(1, "Mary Ann")
  crew.add("Bo")
  tab = open_saved(json.encode(crew).replace(`"name":"Bo"`, `"name":"Mary  Ann"`))
  expect tab.count(role(:alert)) == 0
  expect crew_rows(tab) == [
    "Mary Ann | Still training | 2 | Solid | Solid | Solid | Solid",
    "Mary Ann | Still training | 1 | {unseen}",
  ]
  (row, names) = each((1, "Mary B, Mary  Ann"), (2, "Mary Ann, Mary B"))
  tab.click("Crew")
  tab.click(css(".crew tbody tr:nth-child({row}) .changes button:first-child"))
  tab.type(role(:field, "Name"), "Mary B")
  tab.click("Save")
  expect saved_names(tab).join(", ") == names
}

test "anyone else can be removed once that's confirmed, and a namesake starts from nothing" {
  tab = open_with_two()
  heather = tab.screen()
  rename(tab, "Tess", "TESS")
  saved = tab.stored(:local, crew_key)
  tab.click("Crew")
  expect tab.is_visible("Rename Heather 2") and not tab.is_visible("Remove Heather 2")
  tab.click("Remove TESS")
  expect tab.is_visible("Remove TESS from the crew?")
  tab.click("Cancel")
  expect tab.stored(:local, crew_key) == saved
  tab.click("Remove TESS")
  tab.click(role(:button, "Remove"))
  expect tab.texts(css(".crew .name")) == ["Heather 2"]
  tab.click("Back to the till")
  expect tab.screen() == heather
  add_trainee(tab, "Tess")
  expect crew_rows(tab)[1..] == ["Tess | Still training | 1 | {unseen}"]
  expect tab.is_visible("What’s $22.37 in cash?")
}

test "someone who goes to the till in another tab isn't removed by a question that was open" {
  tab = open_with_two()
  tab.click("Crew")
  tab.click("Remove Tess")
  choose(open_tab("/"), "Tess")
  tab.click(role(:button, "Remove"))
  expect tab.texts(css(".crew .name")) == ["Tess", "Heather 2"] and at_the_till(tab) == "Tess"
}

test "a thirteenth trainee is refused" {
  tab = open_tab("/")
  for number in 2..=13 { add_trainee(tab, "Hand {number}") }
  expect tab.texts(role(:alert)) == ["There’s only room for twelve. Remove someone first."]
  tab.click("Cancel")
  expect tab.texts(css(".crew .name")) == ["Trainee"] + List.filled_by(11, i => "Hand {i + 2}")
  expect at_the_till(tab) == "Hand 12"
}

test "every tab has the same trainee at the till" {
  (tab, other) = (open_tab("/"), open_tab("/"))
  lay_down(tab, "5c")
  add_trainee(other, "Bo")
  expect at_the_till(tab) == "Bo" and on_mat(tab).is_empty()
  choose(tab, "Trainee")
  expect at_the_till(other) == "Trainee" and on_mat(other) == ["5c"]
}
