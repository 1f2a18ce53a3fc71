import ./samples { pieces, sale_of }

test "the first proposal calls for the planned skill, and is gentle for a second try" {
  var rng = random.new(7)
  plan = Plan { skill: Skill.all[each(0..4)], reason: :second_try }
  for customer in Customer.all {
    sale = propose_sales(customer, plan, [], edit rng)[0]
    expect plan.skill.is_called_for_by(sale) and not is_hard(sale, plan.skill, [])
  }
}

test "a stretch is hard" {
  var rng = random.new(7)
  plan = Plan { skill: Skill.all[each(0..4)], reason: :stretch }
  sale = propose_sales(:kirra, plan, [], edit rng)[0]
  expect plan.skill.is_called_for_by(sale) and is_hard(sale, plan.skill, [])
}

test "what makes a sale hard" {
  expect is_hard(sale_of([452, 1232], [2000]), :rounding, [])
  expect is_hard(sale_of([1798], [2000]), :rounding, [])
  expect not is_hard(sale_of([1801], [2000]), :rounding, [])
  expect is_hard(sale_of([1981], [2000]), :dollar, pieces([10, 10]))
  expect not is_hard(sale_of([1981], [2000]), :dollar, pieces([20]))
  expect is_hard(sale_of([1720], [2000], extra: [200, 20]), :extra, [])
  expect not is_hard(sale_of([1720], [2000], extra: [20]), :extra, [])
  expect is_hard(sale_of([3000], [5000]), :count, [])
  expect not is_hard(sale_of([3005], [5000]), :count, [])
}

test "extra coins always even the change up, and no note is needless" {
  var rng = random.new(7)
  for customer in Customer.all {
    for sale in propose_sales(customer, Plan { skill: :extra, reason: :practice }, [], edit rng) {
      expect not sale.has_extra() or (sale.change % 50 == 0 and sale.count_from() > 0)
      expect sale.tendered.all(note => sale.paid() - note.cents < sale.due)
    }
  }
}

test "a harder count is $20 or more, even if that takes a fistful of coins" {
  var rng = random.new(7)
  drawer = List.filled(10, Piece.two_dollars)
  for customer in Customer.all {
    sales = propose_sales(customer, count_stretch, drawer, edit rng)
    expect sales.first_where(it => find_change(it.change, drawer) is not none)?.change == 2000
  }
}
