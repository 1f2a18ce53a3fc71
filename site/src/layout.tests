// What has to stay still, show whole or keep clear, from 320 pixels wide. These run in Chromium.
import json
import test_tabs { BoundingBox, BrowserTab, css, open_tab }
import ./rules/crew { Crew }
import ./rules/money { Piece }
import ./rules/samples { after_shifts, pieces, sale_of, serve_customers }
import ./rules/till { Till }
import ./trainee {
  at_the_till, hand_over, lay_down, move_on, on_mat, open_at_till, open_needing_a_fifty, open_saved,
  open_with, work_shift,
}

with test_tabs

// The narrowest and widest window for each of the page's layouts.
const widths = [320, 760, 761, 940, 941, 1180, 1181, 1920]

fn slots(tab: BrowserTab) -> List<BoundingBox> { tab.bounding_boxes(css(".slot")) }

fn is_inside(inner: BoundingBox, outer: BoundingBox) -> Bool {
  outer.x <= inner.x + 0.5
    and outer.y <= inner.y + 0.5
    and inner.x + inner.width <= outer.x + outer.width + 0.5
    and inner.y + inner.height <= outer.y + outer.height + 0.5
}

fn expect_apart(boxes: [BoundingBox]) {
  for index, box in boxes { expect not boxes[..index].any(it => it.overlaps(box)) }
}

fn expect_within_width(boxes: [BoundingBox], width: Int) {
  for box in boxes { expect box.x >= 0.0 and box.x + box.width <= F64(width) }
}

fn is_latest_in_view(tab: BrowserTab) -> Bool {
  boxes = tab.bounding_boxes(css(".pile, .pile li:last-child > *"))
  boxes[1..].all(it => is_inside(it, boxes[0]))
}

fn latest_figure(tab: BrowserTab) -> List<Text> { tab.texts(css(".mat li:last-child .figure")) }

// This clicks whatever is at that place in the window now.
fn click_middle_of(tab: BrowserTab, place: BoundingBox) {
  page = tab.bounding_box(css(".roadhouse"))
  (x, y) = (place.x + place.width / 2.0, place.y + place.height / 2.0)
  tab.point_at(css(".roadhouse"), x - page.x, y - page.y)
  tab.pointer_down()
  tab.pointer_up()
}

test "the drawer stays still while she lays down the whole float, and she can put back the first" {
  set_time_limit(3m)
  tab = open_tab("/")
  tab.resize(each(320, 375, 768, 1280), 1200)
  tab.click("$22.35")
  (at_first, dollar_slot) = (slots(tab), tab.bounding_box("Take $1"))
  lay_down(tab, "5c 20c 20c 20c")
  for _ in 0..7 { click_middle_of(tab, dollar_slot) }
  expect on_mat(tab)[4..] == List.filled(7, "$1") and slots(tab) == at_first
  expect latest_figure(tab) == ["$30.00"] and is_latest_in_view(tab)
  for key in ("1".repeat(8) + "2".repeat(9) + "333333566qqqqqwwwwweeer").chars {
    tab.press("{key}")
  }

  expect on_mat(tab).size == 51 and slots(tab) == at_first
  expect latest_figure(tab) == ["$222.50"] and is_latest_in_view(tab)
  expect not tab.overflows_horizontally(css("html"))
  tab.click(css(".mat li:nth-child(2) button"))
  expect on_mat(tab)[0] == "20c" and slots(tab) == at_first
  expect latest_figure(tab) == ["$222.45"] and is_latest_in_view(tab)
}

// A page that changed its height could gain a scroll bar, or slide if it was scrolled to its end.
fn expect_still_through(tab: BrowserTab, keys: Str) {
  parts = css(".slot, .roadhouse")
  at_first = tab.bounding_boxes(parts)
  for key in keys.words() {
    tab.press(key)
    expect tab.bounding_boxes(parts) == at_first
    expect is_latest_in_view(tab)
  }

  expect not tab.overflows_horizontally(css("html"))
}

test "in every layout, no piece that goes down or comes back moves a slot" {
  set_time_limit(5m)
  tab = open_with(sale_of([1721], [2000], extra: [20]))
  for control in each("", "$17.20", "$17.20 $17.00").words() { tab.click(control) }
  for width in widths {
    // The window is short, so that anything which scrolled the page would move the slots too.
    tab.resize(width, 300)
    tab.focus("Take 5c")

    // The notes are the widest pieces, and three slots run out on the way.
    expect_still_through(tab, "r e e e w w 6 6 w w 1 " + "backspace ".repeat(11))
  }
}

test "she can scroll back to the first piece, and any move brings the latest into view again" {
  set_time_limit(2m)
  tab = open_tab("/")
  tab.resize(375, 800)
  lay_down(tab, "5c " + "10c ".repeat(9) + "$1 ".repeat(5))
  (at_first, first_piece) = (slots(tab), css(".mat li:first-child"))
  for control in ["Take $2", "Put back 5c", "Put back $2"] {
    expect not is_inside(tab.bounding_box(first_piece), tab.bounding_box(css(".pile")))
    tab.scroll_by(css(".strip"), -1000.0, 0.0)
    expect is_inside(tab.bounding_box(first_piece), tab.bounding_box(css(".pile")))
    tab.click(control)
    expect is_latest_in_view(tab) and slots(tab) == at_first
  }

  tab.reload()
  expect on_mat(tab).size == 14 and is_latest_in_view(tab)
}

test "on a phone, the drawer stays still while she counts, and the verdict stays in sight" {
  tab = open_with(sale_of([1262, 375, 600], [2000, 1000]))
  tab.resize(375, 700)
  counter_height = tab.bounding_box(css(".counter")).height
  tab.click("$22.40")
  lay_down(tab, "20c 20c 20c $1 $1 $5")
  expect tab.bounding_box(css(".counter")).height == counter_height
  tab.click("Hand it over")
  expect tab.bounding_box(css("#verdict")).y > 0
  expect not tab.overflows_horizontally(css("html"))
}

test "the line about a note that stays comes and goes without moving a slot" {
  set_time_limit(2m)
  tab = open_needing_a_fifty()
  tab.click("Safe drop")
  for width in widths {
    tab.resize(width, 700)
    expect tab.is_visible("The $50 note stays, since this change needs it.")
    expect_still_through(tab, "r backspace")
  }
}

test "the safe is clear of the slots, even on a phone, and the keys work after a drop" {
  tab = open_needing_a_fifty()
  width = each(375, 1280)
  tab.resize(width, 800)
  tab.click("Safe drop")
  parts = tab.bounding_boxes(css(".safe :is(button, p), .slot"))
  expect parts.size == 14 and not tab.overflows_horizontally(css("html, .safe"))
  expect parts.all(it => it.y + it.height <= 800.0)
  expect_within_width(parts, width)
  expect_apart(parts)
  tab.press("r")
  expect on_mat(tab) == ["$50"]
}

test "the message about lost progress is clear of the till, which stays still when it goes" {
  tab = open_saved("oops")
  tab.resize(each(375, 1280), 800)
  (message, counter) = (tab.bounding_box(css(".alert")), tab.bounding_box(css(".counter")))
  expect message.y > 0 and message.y + message.height <= counter.y
  lay_down(tab, "5c")
  expect tab.bounding_box(css(".counter")) == counter
}

// No cell is cut off, spills over another or has to be scrolled to.
fn expect_whole_ledger(tab: BrowserTab) {
  expect not tab.overflows_horizontally(css("html, .cash-up, .ledger div, tbody :is(th, td)"))
  ledger = tab.bounding_box(css(".ledger"))
  cells = tab.bounding_boxes(css("tbody :is(th, td)"))
  expect cells.all(cell => is_inside(cell, ledger))
  expect_apart(cells)

  // A figure loses its cents to a "…" if it's wider than its cell by even part of a pixel.
  for pair in tab.bounding_boxes(css("td:has(.mistake), .mistake")).chunks(2) {
    expect pair[1].width <= pair[0].width
  }
}

test "the cash-up shows all of a sale with three stumbles, on a phone, a tablet or a laptop" {
  set_time_limit(2m)
  tab = open_with(sale_of([1772], [2000], extra: [20]))
  for control in ["$17.75", "$17.75", "Take 5c", "Hand it over"] { tab.click(control) }
  move_on(tab)
  work_shift(tab, [0; 7])
  for width in [320, 375, 768, 820, 1280] {
    tab.resize(width, 900)
    expect tab.texts(css("tbody tr:first-child > :nth-child(n + 6)"))
      == ["Rounding, Extra coins, Crossing a dollar", "+$2.45"]
    expect_whole_ledger(tab)
  }
}

test "on a phone, a test's cash-up shows what she stumbled on in each sale" {
  set_time_limit(2m)
  tab = open_with(sale_of([1721], [5000], extra: [20]), is_test: true)
  tab.resize(375, 700)
  tab.click("Safe drop")
  hand_over(tab, "5c 10c 20c 20c 20c $2 $10 $20")
  move_on(tab)
  work_shift(tab, [1000, 0, 0, 0, 0, 0, 0])
  expect tab.is_visible("Rounding, Extra coins")
    and tab.is_visible(css("td", text: "Keeping count"))
  expect tab.texts(css("tbody tr > :nth-child(6)")).filter(it => it != "")
    == ["Rounding, Extra coins", "Keeping count"]
  expect tab.texts(css("tbody tr:nth-child(2) > *"))[3..] == ["Keeping count", "−$10.00"]
  expect_whole_ledger(tab)
  expect_within_width(tab.bounding_boxes(css("tbody :is(th, td)")), 375)
}

// The last sale has the most stumbles that one can, and more given away than a shift takes in.
fn open_on_widest_cash_up() -> BrowserTab {
  drawer = pieces([5, 50, 200]) + List.filled(20, Piece.hundred_dollars)
  var till = Till(drawer)
  for _ in 0..7 {
    till.open_sale([sale_of([20000], [10000, 10000])], [])
    _ = till.hand_over()
  }

  till.open_sale([sale_of([19772], [10000, 10000], extra: [20])], [])
  for piece in drawer { till.pick_up(piece) }
  tab = open_at_till(till)
  for control in ["$197.75", "$197.75", "Hand it over", "Cash up"] { tab.click(control) }
  tab
}

test "in every layout, the widest cash-up shows whole, however it's sorted" {
  set_time_limit(3m)
  tab = open_on_widest_cash_up()
  expect tab.texts(css("tbody tr:last-child > *"))[1..] == [
    "$197.70",
    "$200.20",
    "$2.50",
    "$2,002.55",
    "Rounding, Extra coins, Crossing a dollar",
    "−$2,000.05",
  ]
  for width in widths {
    tab.resize(width, 900)
    expect tab.texts(css("thead th")).size == if width <= 760 { 5 } else { 7 }
    expect_whole_ledger(tab)
    for column in [1, 5, 7] {
      tab.click(css("thead th:nth-child({column}) button"))
      expect_whole_ledger(tab)
    }
  }
}

fn widest_name(number: Int) -> Text { "W".repeat(19) + "ABCDEFGHIJKL"[number - 1..number] }

// Twelve who are ready for the till, each on the last customer of another test.
fn open_with_largest_crew() -> BrowserTab {
  var drill = after_shifts(4)
  drill.start_next_shift(1, is_test: true)
  serve_customers(edit drill, [0; 7], 0)
  var crew = Crew(drill)
  crew.rename(1, widest_name(1))
  for number in 2..=12 {
    crew.add(widest_name(number))
    crew.work_as(number, it => it = copy drill)
  }

  open_saved(json.encode(crew))
}

test "twelve of the widest names fit the top bar and the list, even on a phone" {
  set_time_limit(2m)
  tab = open_with_largest_crew()
  width = each(375, 840, 1280)
  tab.resize(width, 700)
  expect not tab.overflows_horizontally(css("html"))
  expect_apart(tab.bounding_boxes(css(".roadhouse > header :is(h1, button, .who p, .progress)")))
  tab.click("Crew")
  expect tab.texts(css(".crew .name")) == List.filled_by(12, index => widest_name(index + 1))
  expect tab.count(css(".crew .standing")) == 48 and tab.count(css(".crew .ready")) == 12
  expect not tab.overflows_horizontally(css(".crew, .crew div, .crew tbody :is(th, td)"))
  parts = tab.bounding_boxes(css(".crew :is(button, .standing, .readiness)"))
  expect_within_width(parts, width)
  expect_apart(parts)
  for control in ["Rename {widest_name(12)}", "Remove {widest_name(11)}", "New trainee…"] {
    tab.click(control)
    expect not tab.overflows_horizontally(css("dialog"))
    tab.click("Cancel")
  }

  tab.click(css(".crew .name", text: widest_name(6)))
  expect at_the_till(tab) == widest_name(6)
}
