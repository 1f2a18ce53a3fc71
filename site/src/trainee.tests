// What the page tests do at the counter.
import json
import test_tabs { BrowserTab, css, open_blank_tab }
import ./rules/floats { float_for }
import ./rules/sale { Sale }
import ./rules/till { Till }

pub const drill_key = "counting-back.drill"

// Opens the page with Dazza waiting on this sale. The first shift's drawer has no 50c coins, and
// only two $2 coins.
pub fn open_with(sale: Sale) -> BrowserTab {
  var till = Till(float_for(1).pieces())
  till.open_sale([sale], [])
  visit = `{"customer": "dazza", "plan": {"skill": "rounding", "reason": "first_look"}}`
  shift = `{"number": 1, "till": ` + json.encode(till) + `, "visit": ` + visit + `}`
  tab = open_blank_tab()
  tab.store(:local, drill_key, `{"shift": ` + shift + `}`)
  tab.visit("/")
  tab
}

pub fn lay_down(tab: BrowserTab, labels: Str) {
  for label in labels.words() { tab.click("Take {label}") }
}

pub fn figures(tab: BrowserTab) -> List<Text> { tab.texts(css(".mat .figure")) }

pub fn on_mat(tab: BrowserTab) -> List<Text> { tab.texts(css(".mat .cash")) }
