// The end of a shift: the balance, the list of sales and the closing advice.
import test_tabs { BrowserTab, css, open_tab }
import ./rules/samples { sale_of }
import ./trainee { amounts, cash_due, open_with, serve, work_shift }

with test_tabs

// 45c + 90c + $1.80 + $8 + $4 in coins, and $25 + $50 + $60 + $50 in notes.
const first_float = 20015

test "the closing discrepancy is the net of her mistakes" {
  tab = open_with(sale_of([1721], [2000], extra: [20]))
  var dockets = 0, takings = 0
  for too_much in [-20, 0, 100, 0, 0, 5, 0, 0] {
    dockets += amounts(tab, ".docket .total dd")[0]
    takings += cash_due(tab)
    work_shift(tab, [too_much])
  }

  expected = first_float + takings
  expect tab.is_visible("The drawer is $0.85 short")
  expect tab.texts(css(".remark"))
    == ["3 customers got the wrong change. On balance, the roadhouse paid for it."]
  expect amounts(tab, ".reckoning dd")
    == [first_float, dockets, takings - dockets, expected, expected - 85, -85]
  expect amounts(tab, ".tally b").sum() == expected - 85
  (values, subtotals) = (amounts(tab, ".tally .cash"), amounts(tab, ".tally b"))
  expect tab.texts(css(".tally .times")) == List.filled_by(11, i => "× {subtotals[i] / values[i]}")
  expect amounts(tab, ".mistake") == [20, 0, -100, 0, 0, -5, 0, 0]
  expect amounts(tab, ".net b") == [-85]
  expect tab.texts(css("tbody :is(th, td)"))[..7]
    == ["Dazza", "$17.20", "$20.20", "$3.00", "$2.80", "Extra coins", "+$0.20"]
}

test "each row of the ledger has its own customer and slip" {
  tab = open_tab("/")
  var names = List<Text>(), slips = List<Text>()
  for number in 1..=8 {
    names.push(tab.texts(css(".bubble h2"))[0].cut(',').0)
    _ = serve(tab, too_much: if number == 3 { -100 } else { 0 })
    slips.push(tab.texts(css(".stumble b")).join(", "))
    tab.click(if number == 8 { "Cash up" } else { "Next customer" })
  }

  expect tab.texts(css("tbody tr > :nth-child(1)")) == names
  expect tab.texts(css("tbody tr > :nth-child(6)")) == slips
  expect tab.is_visible("1 customer got the wrong change. That extra money isn’t ours.")
}

test "the Drawer heading sorts the sales up, then down, and then as they were served" {
  tab = open_tab("/")
  work_shift(tab, [0, 1000, 0, -100, 0, 200, 0, 0])
  (customers, heading) = (css("tbody tr > :nth-child(1)"), css("thead button", text: "Drawer"))
  as_served = tab.texts(customers)
  for order in [
    "−$10.00 −$2.00 $0.00 $0.00 $0.00 $0.00 $0.00 +$1.00",
    "+$1.00 $0.00 $0.00 $0.00 $0.00 $0.00 −$2.00 −$10.00",
    "$0.00 −$10.00 $0.00 +$1.00 $0.00 −$2.00 $0.00 $0.00",
  ] {
    tab.click(heading)
    expect tab.texts(css(".mistake")).join(" ") == order
    expect tab.texts(css(".net")) == ["Net of your mistakes −$11.00"]
  }

  expect tab.texts(customers) == as_served
}

test "mistakes that cancel out aren't passed off as a perfect shift" {
  tab = open_tab("/")
  work_shift(tab, [-100, 100, 0, 0, 0, 0, 0, 0])
  expect tab.is_visible("The drawer is balanced")
  expect tab.is_visible(
    "2 customers got the wrong change, and the mistakes happened to cancel out."
  )
}

test "a perfect shift balances, and the next has a fresh float with another shortage" {
  tab = open_tab("/")
  work_shift(tab, [0; 8])
  tab.reload()
  expect tab.is_visible("Every customer got the right change. Who needs a register?")
  tab.click("Start shift 2")
  expect tab.texts(css(".coins .stock"))
    == ["9 left", "none left", "9 left", "5 left", "8 left", "8 left"]
}

fn open_after_two_clean_shifts() -> BrowserTab {
  tab = open_tab("/")
  for next in [2, 3] {
    work_shift(tab, [0; 8])
    tab.click("Start shift {next}")
  }

  expect tab.texts(css(".standing")).all(it => it == "Solid")
  tab
}

test "a shift of lost counts brings more practice, and no praise" {
  tab = open_after_two_clean_shifts()
  work_shift(tab, [1000; 8])
  expect tab.is_visible("The drawer is $80.00 short")
  expect tab.texts(css(".outlook")) == ["Next shift, expect more practice with keeping count."]
  expect tab.texts(css(".next button")) == ["Start shift 4"]
}

test "she isn't praised for a shift with early slips, even if she's solid again by its end" {
  tab = open_after_two_clean_shifts()
  work_shift(tab, [1000, -1000, 0, 0, 0, 0, 0, 0])
  expect tab.is_visible("The drawer is balanced")
  expect tab.texts(css(".standing")) == List.filled(4, "Solid")
  expect tab.texts(css(".outlook")) == ["Next shift, aim for eight out of eight."]
  expect tab.texts(css(".next button")) == ["Start shift 4"]
}

test "a clean shift with all four solid is praised" {
  tab = open_after_two_clean_shifts()
  work_shift(tab, [0; 8])
  expect tab.texts(css(".outlook")) == ["All four are solid. Now try it in your head."]
  tab.click("In my head")
  expect tab.texts(css(".outlook")) == ["All four are solid. Keep it up."]
}

test "a finished shift is remembered" {
  tab = open_tab("/")
  work_shift(tab, [-100, 0, 0, 0, 0, 0, 0, 0])
  tab.click("Start shift 2")
  expect tab.texts(css(".earlier li")) == ["7 of 8 right, $1.00 over"]
  expect tab.is_visible("Shift 2, customer 1 of 8")
  expect tab.texts(css(".boss b")) == ["no 10c coins", "hardly any $5 notes"]

  // What the page has learned carries over, so no skill is met for the first time.
  expect not tab.texts(css(".outlook"))[0].starts_with("Let’s see")
}
