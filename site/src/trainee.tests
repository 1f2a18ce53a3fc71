// What the page tests do at the counter.
import json
import test_tabs { BrowserTab, css, open_blank_tab, open_tab, role }
import ./rules/change { find_change }
import ./rules/crew { Crew }
import ./rules/customers { Customer }
import ./rules/drill { Drill }
import ./rules/floats { float_for }
import ./rules/learner { Plan, Reason }
import ./rules/money { Piece }
import ./rules/sale { Sale }
import ./rules/samples { pieces, sale_of }
import ./rules/skills { Mark, Skill }
import ./rules/till { Till }
import ./rules/visits { Visit }

pub const crew_key = "counting-back.drill"

// This has no 50c coins, and only two $2 coins.
const first_drawer = float_for(1).pieces()

// Opens the page with Dazza waiting on this sale, in practice or in a till test.
pub fn open_with(sale: Sale, drawer: [Piece] = first_drawer, is_test: Bool = false) -> BrowserTab {
  var till = Till(drawer)
  till.open_sale([sale], [])
  open_at_till(till, is_test: is_test)
}

// The drawer can only make this customer's $50 of change with one of its $50 notes.
pub fn open_needing_a_fifty(is_test: Bool = false) -> BrowserTab {
  drawer = pieces([2000, 2000, 5000, 5000, 10000])
  open_with(sale_of([5020], [10000], extra: [20]), drawer: drawer, is_test: is_test)
}

// Opens the page on this till's open sale, in shift 1.
pub fn open_at_till(till: Till, is_test: Bool = false) -> BrowserTab {
  order: List<Skill> = if is_test { Skill.all[..] + Skill.all } else { [] }
  reason = if is_test { Reason.stretch } else { Reason.first_look }
  var visits = List.filled_by(till.served.size + 1, index => Visit {
    customer: Customer.all[index],
    plan: Plan { skill: order.get(index) else :rounding, reason },
  })

  fields = [
    `"number": 1, "till": ` + json.encode(till),
    `"visit": ` + json.encode(visits.pop()),
    `"earlier_visits": ` + json.encode(visits),
    `"test_order": ` + json.encode(order),
  ]
  open_saved(`{"shift": {` + fields.join(", ") + `}}`)
}

// Opens the page on a crew of one, who has got this far.
pub fn open_with_progress(drill: Drill) -> BrowserTab { open_saved(json.encode(Crew(drill))) }

pub fn open_saved(progress: Str, browser: Str = "tab") -> BrowserTab {
  tab = open_blank_tab(browser: browser)
  tab.store(:local, crew_key, progress)
  tab.visit("/")
  tab
}

pub fn lay_down(tab: BrowserTab, labels: Str) {
  for label in labels.words() { tab.click("Take {label}") }
}

pub fn hand_over(tab: BrowserTab, labels: Str) {
  lay_down(tab, labels)
  tab.click("Hand it over")
}

pub fn figures(tab: BrowserTab) -> List<Text> { tab.texts(css(".mat .figure")) }

pub fn on_mat(tab: BrowserTab) -> List<Text> { tab.texts(css(".mat .cash")) }

// Every mark on the noticeboard, such as "rounding clean", by skill and then by kind.
pub fn marks(tab: BrowserTab) -> List<Text> {
  var shown = List<Text>()
  for skill in Skill.all {
    for mark in Mark.all {
      times = tab.count(css("#skill-{skill.name} .mark-{mark.name}"))
      shown += List.filled(times, "{skill.name} {mark.name}")
    }
  }

  shown
}

// Reads an amount such as "35c", "$2", "$12.05" or "−$0.05".
pub fn cents_in(amount: Str) -> Int {
  digits = amount.bytes.filter(byte => byte.is_digit()).utf8_lossy()
  number = digits.to_int() else panic("not an amount")
  cents = if amount.has('.') or amount.ends_with("c") { number } else { number * 100 }
  if amount.starts_with("−") { -cents } else { cents }
}

pub fn amounts(tab: BrowserTab, selector: Str) -> List<Int> {
  tab.texts(css(selector)).map(text => cents_in(text))
}

// This goes only by what's on the screen, and has its own rounding.
pub fn cash_due(tab: BrowserTab) -> Int {
  total = amounts(tab, ".docket .item dd").sum()
  total + [0, -1, -2, 2, 1][total % 5]
}

pub fn change_owed(tab: BrowserTab) -> Int { amounts(tab, ".payment strong").sum() - cash_due(tab) }

// Hands over the right change and `too_much` more, or the right change if the drawer can't make
// that. Returns how much too much was given.
pub fn serve(tab: BrowserTab, too_much: Int = 0) -> Int {
  owed = change_owed(tab)
  drawer = Piece.all.flat_map(piece => List.filled(stock(tab, piece), piece))
  right = find_change(owed, drawer) else panic("the drawer can't change this sale")
  pile = find_change(owed + too_much, drawer) else right
  for piece in pile { tab.click("Take {piece.label}") }
  tab.click(if pile.is_empty() { "No change to give" } else { "Hand it over" })
  pile.sum(piece => piece.cents) - owed
}

fn stock(tab: BrowserTab, piece: Piece) -> Int {
  (number, _) = tab.texts(css("#stock-{piece.name}"))[0].cut(' ')
  if number == "none" { 0 } else { number.to_int() else panic("not a count") }
}

pub fn move_on(tab: BrowserTab) { tab.click(css(".debrief .go")) }

// The way of counting that's switched on.
pub fn way(tab: BrowserTab) -> Text { tab.texts(css(".ways [aria-pressed=true]")).join(", ") }

pub fn at_the_till(tab: BrowserTab) -> Text { tab.texts(css("header .name")).join("") }

pub fn add_trainee(tab: BrowserTab, name: Str) {
  tab.click("Crew")
  tab.click("New trainee…")
  tab.type(role(:field, "Name"), name)
  tab.press("enter")
}

pub fn rename(tab: BrowserTab, name: Str, new_name: Str) {
  tab.click("Crew")
  tab.click("Rename {name}")
  tab.type(role(:field, "Name"), new_name)
  tab.click("Save")
  tab.click("Back to the till")
}

pub fn choose(tab: BrowserTab, name: Str) {
  tab.click("Crew")
  tab.click(css(".crew .name", text: name))
}

// Each row of the crew's list, such as "Tess | Still training | 2 | Solid | Shaky | Solid | Solid".
pub fn crew_rows(tab: BrowserTab) -> List<Text> {
  tab.click("Crew")
  cells = tab.texts(css(".crew :is(.name, .readiness, .shift, .standing)"))
  tab.click("Back to the till")
  cells.chunks(7).map(row => row.join(" | "))
}

// Serves a customer for each of the `mistakes`, which is how much too much to give, and moves on.
pub fn work_shift(tab: BrowserTab, mistakes: [Int]) {
  for too_much in mistakes {
    expect serve(tab, too_much: too_much) == too_much
    move_on(tab)
  }
}

// Does `act` in another tab, and `tab` doesn't hear of it.
pub fn behind_the_back_of(tab: BrowserTab, act: fn(BrowserTab)) {
  earlier = tab.stored(:local, crew_key)
  other = open_tab("/")
  act(other)
  later = other.stored(:local, crew_key)
  other.close()
  tab.store(:local, crew_key, earlier)
  tab.store(:local, crew_key, later, is_heard: false)
}
