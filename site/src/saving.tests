// Progress that an older page saved, or that can't be read.
import test_tabs { BrowserTab, css, open_blank_tab, open_tab }
import ./trainee {
  add_trainee, choose, crew_key, crew_rows, figures, lay_down, marks, on_mat, open_saved, rename,
  way, work_shift,
}

with test_tabs

const lost = "Your saved progress couldn’t be read, so this is a fresh start."

// The page wrote this when it had three skills. She had just lost count with the customer before.
const three_skills_save: [u8] = embed "three_skills_save.json"

test "progress from when there were three skills opens as it was" {
  tab = open_saved(three_skills_save.utf8_lossy())
  expect tab.is_visible("Shift 2, customer 2 of 8") and tab.is_visible("Wal, retired postie")
  expect tab.texts(css(".docket dd, .payment .cash")) == ["$25.98", "$25.98", "$50"]
  expect on_mat(tab) == ["5c", "20c"] and figures(tab) == ["$26.00", "$26.05", "$26.25"]
  expect tab.texts(css(".notes .stock")) == ["1 left", "5 left", "3 left", "none left", "1 left"]
  expect tab.texts(css(".coins .stock"))
    == ["8 left", "none left", "8 left", "5 left", "9 left", "8 left"]
  expect tab.texts(css(".standing")) == ["Solid", "Solid", "Getting there", "Not seen yet"]
  expect (tab.count(css(".mark-clean")), tab.count(css(".mark-stumble"))) == (10, 1)
  expect tab.texts(css(".earlier li")) == ["6 of 8 right, $10.05 short"]
  expect not tab.is_visible(lost)
}

// The page wrote this before there was a crew, when the way of counting had a key of its own.
const one_trainee_save: [u8] = embed "one_trainee_save.json"

fn open_from_before_the_crew(counts_aloud: Bool) -> BrowserTab {
  tab = open_blank_tab()
  tab.store(:local, crew_key, one_trainee_save.utf8_lossy())
  tab.store(:local, "counting-back.aloud", "{counts_aloud}")
  tab.visit("/")
  tab
}

test "progress from before there was a crew opens as it was, with its way of counting" {
  (counts_aloud, her_way) = each((false, "In my head"), (true, "Out loud"))
  tab = open_from_before_the_crew(counts_aloud)
  expect tab.is_visible("Shift 2, customer 3 of 8") and tab.is_visible("Dazza, road train driver")
  expect tab.texts(css(".docket dd, .payment .cash")) == ["$7.89", "$3.49", "$11.38", "$20"]
  expect on_mat(tab) == ["5c", "$2"]
  expect tab.texts(css(".notes .stock")) == ["2 left", "5 left", "none left", "2 left", "1 left"]
  expect tab.texts(css(".coins .stock"))
    == ["8 left", "none left", "9 left", "5 left", "7 left", "4 left"]
  expect tab.texts(css(".standing")) == ["Solid", "Solid", "Getting there", "Getting there"]
  expect (tab.count(css(".mark-clean")), tab.count(css(".mark-stumble"))) == (20, 2)
  expect tab.texts(css(".earlier li")) == ["7 of 8 right, $0.05 short"]
  expect way(tab) == her_way and not tab.is_visible(lost)
  expect crew_rows(tab)
    == ["Trainee | Still training | 2 | Solid | Solid | Getting there | Getting there"]
  before = tab.screen()
  rename(tab, "Trainee", "Tess")
  tab.reload()
  expect tab.screen() == before.replace("Trainee", "Tess")
  lay_down(tab, "5c")
  tab.reload()
  expect on_mat(tab) == ["5c", "$2", "5c"] and way(tab) == her_way
}

// The page wrote this before there was a safe. Bo is at the till, and Tess is midway through a
// test.
const crew_save: [u8] = embed "crew_save.json"

test "a crew from before there was a safe opens as it was, and a test carries on" {
  tab = open_saved(crew_save.utf8_lossy())
  expect tab.is_visible("Shift 1, customer 3 of 8") and tab.is_visible("Noreen, grey nomad")
  expect tab.texts(css(".docket dd, .payment .cash")) == ["$15.93", "$15.93", "$20"]
  expect on_mat(tab) == ["10c"] and marks(tab).size == 3 and not tab.is_visible(lost)
  expect tab.texts(css(".notes .stock")) == ["3 left", "6 left", "6 left", "1 left", "none left"]
  expect tab.is_enabled("Safe drop") and tab.texts(css(".safe p")).is_empty()
  expect crew_rows(tab) == [
    "Tess | Still training | 3 | Solid | Solid | Solid | Solid",
    "Bo | Still training | 1 | Not seen yet | Shaky | Not seen yet | Getting there",
  ]
  choose(tab, "Tess")
  expect tab.is_visible("Till test") and tab.is_visible("Shift 3, customer 5 of 8")
  expect tab.texts(css(".docket dd, .payment .cash")) == ["$4.11", "$4.11", "$10", "10c"]
  expect on_mat(tab) == ["5c"] and marks(tab).size == 29
  expect tab.texts(css(".notes .stock")) == ["5 left", "5 left", "5 left", "3 left", "none left"]
  expect tab.is_enabled("Safe drop") and tab.texts(css(".safe p")).is_empty()
  tab.click("Put back 5c")
  work_shift(tab, [0; 4])
  expect tab.texts(css(".result")) == ["Passed. Ready for the till."]
  expect tab.texts(css(".reckoning dt"))
    == ["Opening float", "Dockets", "Rounding", "Should be there", "Counted", "Discrepancy"]
}

test "she's told that her progress couldn't be read, until she makes a move" {
  tab = open_saved(each("oops", "", `{"shift": 7}`, `{"trainees": [], "on_duty": 0, "next_id": 2}`))
  expect tab.is_visible("Shift 1, customer 1 of 8") and tab.is_visible(lost)
  tab.click(each("Take 5c", "$22.35", "No change to give"))
  expect not tab.is_visible(lost)
  tab.reload()
  expect not tab.is_visible(lost)
}

test "the drill works when what's saved is damaged, and nothing more can be saved" {
  tab = open_tab("/")
  tab.store(:local, crew_key, `{"shift": 7}`)
  tab.reload()
  tab.set_storage_full(true)
  tab.click("$22.35")
  lay_down(tab, "5c 20c")
  expect figures(tab) == ["$22.35", "$22.40", "$22.60"]
}

test "the message goes with a move even if that can't be saved" {
  tab = open_saved("oops")
  tab.set_storage_full(true)
  lay_down(tab, "5c")
  expect on_mat(tab) == ["5c"] and not tab.is_visible(lost)
}

test "a first visit and a new trainee aren't told of lost progress" {
  is_first_visit = each(true, false)
  tab = if is_first_visit { open_tab("/") } else { open_saved("oops") }
  expect tab.is_visible(lost) != is_first_visit
  add_trainee(tab, "Bo")
  expect not tab.is_visible(lost)
  tab.reload()
  expect not tab.is_visible(lost)
}
