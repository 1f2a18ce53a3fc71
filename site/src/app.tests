// The page as a whole: a first visit, Bev's note, the help and the sound.
import test_tabs { BrowserTab, css, open_tab, role, wait }
import ./rules/money { Piece }
import ./rules/samples { after_shifts }
import ./trainee { figures, lay_down, marks, on_mat, open_with_progress, serve }

with test_tabs

test "a first visit says what the float lacks, and has seen no skill yet" {
  tab = open_tab("/")
  expect tab.texts(css(".boss b")) == ["no 50c coins", "hardly any $2 coins"]
  expect tab.texts(css(".skill h3"))
    == ["Rounding", "Crossing a dollar", "Extra coins", "Keeping count"]
  expect tab.texts(css(".standing")) == List.filled(4, "Not seen yet")
  expect tab.is_visible("Shift 1, customer 1 of 8")
  expect tab.is_visible("Let’s see how you go with rounding.")
}

test "the first sale goes as README.md says" {
  tab = open_tab("/")
  expect tab.is_visible("What’s $22.37 in cash?") and tab.is_visible("Pays $30")
  tab.click("$22.35")
  lay_down(tab, "5c 20c 20c 20c $2 $5")
  expect figures(tab) == ["$22.35", "$22.40", "$22.60", "$22.80", "$23.00", "$25.00", "$30.00"]
  tab.click("Hand it over")
  expect tab.is_visible("Spot on") and tab.is_visible("A clean count")
  expect marks(tab) == ["rounding clean", "dollar clean", "count clean"]
  tab.click("Next customer")
  expect tab.is_visible("Shift 1, customer 2 of 8")
}

fn open_shift(number: Int) -> BrowserTab {
  tab = open_with_progress(after_shifts(number - 1))
  tab.click("Start shift {number}")
  tab
}

test "a later shift's drawer is short of what Bev's note says" {
  (number, note, gone, low) = each(
    (3, "no $1 coins, hardly any 20c coins", Piece.one_dollar, Piece.twenty_cents),
    (4, "no 20c coins, hardly any $10 notes", Piece.twenty_cents, Piece.ten_dollars),
    (5, "no $5 notes, hardly any 5c coins", Piece.five_dollars, Piece.five_cents),
  )
  tab = open_shift(number)
  expect tab.texts(css(".boss b")).join(", ") == note
  expect tab.texts(css("#stock-{gone.name}")) == ["none left"]
  expect tab.texts(css("#stock-{low.name}")) == ["2 left"]
}

test "shift 6 has the same note and float as shift 1" {
  note_and_float = css(".boss, .stock")
  first = open_tab("/", browser: "phone").texts(note_and_float)
  expect first.size == 12 and open_shift(6).texts(note_and_float) == first
}

test "the keyboard can find out what each icon button does" {
  tab = open_tab("/")
  tab.focus("In my head")
  for name in ["Sound", "How to count back"] {
    tab.press("tab")
    wait(1s)
    expect tab.is_focused(role(:button, name)) and tab.texts(role(:tooltip)) == [name]
  }

  // A browser shows a `title` only to the pointer.
  expect tab.count(css("[title]")) == 0
}

test "the lesson's counts add up, and keys don't reach the drawer behind it" {
  tab = open_tab("/")
  tab.click("How to count back")
  expect tab.texts(css(".help .figure")).join(" ")
    == "$12.85 $12.90 $13.00 $15.00 $20.00 $14.00 $15.00 $20.00"
  tab.press("1")
  tab.click("Back to the till")
  expect on_mat(tab).is_empty()
}

test "the help explains the safe, the crew and the test, and has no lesson during one" {
  tab = open_with_progress(after_shifts(2))
  is_test = each(true, false)
  tab.click(if is_test { "Take the till test" } else { "Start shift 3" })
  tab.click("How to count back")
  expect tab.texts(css(".help h3")) == ["The safe", "The crew", "The till test"]
  expect tab.has_text(css(".help"), "Round the total") != is_test
  expect (tab.count(css(".help .figure")) == 0) == is_test
}

test "sound stays on after a reload, and a sale works with it" {
  tab = open_tab("/")
  tab.click("Sound")
  tab.reload()
  expect tab.attribute("Sound", "aria-pressed") == "true"
  _ = serve(tab)
  expect tab.is_visible("Spot on") and tab.count(role(:alert)) == 0
}

test "clicking at random breaks nothing" {
  set_time_limit(5m)
  tab = open_tab("/")
  expect tab.run_random_steps(300) succeeds
}
