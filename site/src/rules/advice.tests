import ./samples { sale_of }

test "advice on rounding gives the rule that applied" {
  expect advice(:misrounded(1790), sale_of([1787], [2000]))
    .ends_with("6 or 7 goes down, so $17.87 is $17.85.")
  expect advice(:rounded_each_line(1680), sale_of([452, 1232], [2000]))
    .starts_with("Rounding each line gives $16.80,")
}

test "advice on crossing a dollar gives each leg of the count" {
  sale = sale_of([1783], [2000])
  expect advice(:missed_dollar, sale).ends_with("From $17.85, it’s 15c to $18.")
  expect advice(:dollar_out, sale).ends_with("The silver reaches $18, and $2 more makes $20.")
  expect advice(:dollar_out, sale_of([1965], [2000])).ends_with("The silver alone reaches $20.")
  with_extra = sale_of([1770], [2000], extra: [20])
  expect advice(:missed_dollar, with_extra).ends_with("From $17.50, it’s 50c to $18.")
}

test "advice on extra coins gives the right start" {
  slip = each(Slip.extra_ignored, Slip.extra_added, Slip.extra_taken_twice)
  words = advice(slip, sale_of([1721], [2000], extra: [20]))
  expect words.starts_with("Looks like the extra 20c") and words.ends_with("count from $17.00.")
}

test "advice on several extra coins allows that she took some of them off" {
  words = advice(:extra_ignored, sale_of([1720], [2000], extra: [200, 20]))
  expect words.starts_with("Looks like some or all of the extra $2.20 was left out.")
  expect words.ends_with("count from $15.00.")
}

test "she isn't promised another go by a sale that doesn't give her one" {
  plan = Plan { skill: :dollar, reason: :second_try }
  expect why_chosen(plan, sale_of([1785], [2000])) is not none
  expect why_chosen(plan, sale_of([1800], [2000])) is none
}

expect [-5, 0, 120].map(balance) == ["$0.05 short", "balanced", "$1.20 over"]
