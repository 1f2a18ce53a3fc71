import test_tabs { css }
import ./trainee { figures, on_mat, open_saved }

with test_tabs

// The page wrote this when it had three skills. She had just lost count with the customer before.
const three_skills_save: [u8] = embed "three_skills_save.json"

test "progress from when there were three skills opens as it was" {
  tab = open_saved(three_skills_save.utf8_lossy())
  expect tab.is_visible("Shift 2, customer 2 of 8") and tab.is_visible("Wal, retired postie")
  expect tab.texts(css(".docket dd, .payment .cash")) == ["$25.98", "$25.98", "$50"]
  expect on_mat(tab) == ["5c", "20c"] and figures(tab) == ["$26.00", "$26.05", "$26.25"]
  expect tab.texts(css(".notes .stock")) == ["1 left", "5 left", "3 left", "none left", "1 left"]
  expect tab.texts(css(".coins .stock"))
    == ["8 left", "none left", "8 left", "5 left", "9 left", "8 left"]
  expect tab.texts(css(".standing")) == ["Solid", "Solid", "Getting there", "Not seen yet"]
  expect (tab.count(css(".mark-clean")), tab.count(css(".mark-stumble"))) == (10, 1)
  expect tab.texts(css(".earlier li")) == ["6 of 8 right, $10.05 short"]
}
