// What the trainee is told about her sales and shifts.
import ./learner { Learner, Plan }
import ./money { dollar, dollars, spoken, worth }
import ./sale { Sale }
import ./skills { Skill }
import ./slips { Slip }
import ./till { Served, Till }

// This is none if the drawer was too bare for a sale that suits the plan.
pub fn why_chosen(plan: Plan, sale: Sale) -> Text? {
  if not plan.skill.is_called_for_by(sale) { return none }
  skill = plan.skill.title.lower_ascii()
  match plan.reason {
    :first_look => "Let’s see how you go with {skill}."
    :second_try => "You stumbled on {skill}, so here’s another go."
    :practice => "A bit more practice with {skill}."
    :stretch => "You’re good with {skill}, so expect harder ones."
  }
}

pub fn verdict(served: Served) -> Text {
  if served.is_right() { return "Spot on" }
  amount = spoken(served.mistake().abs())
  if served.mistake() < 0 { "{amount} too much" } else { "{amount} too little" }
}

pub fn balance(discrepancy: Int) -> Text {
  if discrepancy == 0 { return "balanced" }
  amount = dollars(discrepancy.abs())
  if discrepancy < 0 { "{amount} short" } else { "{amount} over" }
}

pub fn closing_remark(till: Till) -> Text {
  wrong = till.served.size - till.sales_right()
  if wrong == 0 {
    return "Every customer got the right change. Who needs a register?"
  }

  tally = "{wrong.with_noun("customer", "customers")} got the wrong change"
  if till.discrepancy() == 0 { return "{tally}, and the mistakes happened to cancel out." }
  if till.discrepancy() < 0 { return "{tally}. On balance, the roadhouse paid for it." }
  "{tally}. That extra money isn’t ours."
}

// What she's told to work on when a shift closes.
pub fn next_step(till: Till, learner: Learner, counts_aloud: Bool) -> Text {
  spec is_solid = every skill in Skill.all { learner.standing(skill) == :solid }
  spec was_faultless = every served in till.served { worth(served.given) == served.sale.change }
  claim result.starts_with("All four are solid") == (is_solid and was_faultless)
  claim (result == "Next shift, aim for eight out of eight.") == (is_solid and not was_faultless)

  if learner.weakest() is some(skill) {
    return "Next shift, expect more practice with {skill.title.lower_ascii()}."
  }

  if till.sales_right() < till.served.size { return "Next shift, aim for eight out of eight." }
  challenge = if counts_aloud { "Now try it in your head." } else { "Keep it up." }
  "All four are solid. {challenge}"
}

// What takes the place of `next_step` when a till test closes.
pub fn test_result(till: Till) -> Text {
  claim (result == "Passed. Ready for the till.")
    == every served in till.served { worth(served.given) == served.sale.change }

  if till.sales_right() == till.served.size { return "Passed. Ready for the till." }
  "Not yet: {till.sales_right()} of {till.served.size} right."
}

// The sum behind the count.
pub fn working(sale: Sale) -> Text {
  "{dollars(sale.paid())} paid − {dollars(sale.due)} in cash = {dollars(sale.change)} change"
}

pub fn topic(slip: Slip) -> Text { slip.skill.title }

pub fn advice(slip: Slip, sale: Sale) -> Text {
  extra = spoken(worth(sale.extra))
  take_it_off = "Take it off the total once, and count from {dollars(sale.count_from())}."
  match slip {
    :misrounded(to) => "Looks like you rounded to {dollars(to)}. {how_to_round(sale)}"
    :rounded_each_line(to) =>
      "Rounding each line gives {dollars(to)}, but only the total is rounded. {how_to_round(sale)}"
    :extra_ignored if sale.extra.size > 1 =>
      "Looks like some or all of the extra {extra} was left out. {take_it_off}"
    :extra_ignored => "Looks like the extra {extra} was left out. {take_it_off}"
    :extra_added => "Looks like the extra {extra} was added on. {take_it_off}"
    :extra_taken_twice => "Looks like the extra {extra} came off twice. {take_it_off}"
    :missed_dollar => "The silver didn’t land on a dollar. {way_to_dollar(sale)}"
    :stepped_over_dollar =>
      "That works, but it’s easier to stop on the dollar. {way_to_dollar(sale)}"
    :dollar_out => "The count slipped by a whole dollar. {way_from_dollar(sale)}"
    :lost_count => "Keep counting until you reach {spoken(sale.count_to())}, and go no further."
  }
}

fn how_to_round(sale: Sale) -> Text {
  rule = if sale.due < sale.total() { "1, 2, 6 or 7 goes down" } else { "3, 4, 8 or 9 goes up" }
  "An ending of {rule}, so {dollars(sale.total())} is {dollars(sale.due)}."
}

fn next_dollar(sale: Sale) -> Int { sale.count_from().ceil_div(dollar) * dollar }

fn way_to_dollar(sale: Sale) -> Text {
  (start, stop) = (sale.count_from(), next_dollar(sale))
  "From {dollars(start)}, it’s {spoken(stop - start)} to {spoken(stop)}."
}

fn way_from_dollar(sale: Sale) -> Text {
  (stop, end) = (next_dollar(sale), sale.count_to())
  if stop == end { return "The silver alone reaches {spoken(end)}." }
  "The silver reaches {spoken(stop)}, and {spoken(end - stop)} more makes {spoken(end)}."
}
