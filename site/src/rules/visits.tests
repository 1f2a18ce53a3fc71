import random
import ./money { Piece }
import ./sale { Sale }
import ./samples { amounts_of_change, could_try, waiting_sale }

// A few pieces are all that's left after she has given the drawer away.
type BareDrawer = List<Piece> where it.size <= 10

fn next_customer(drawer: [Piece], learner: Learner, seed: Int) -> (Plan, Sale) {
  var till = Till(drawer), rng = random.new(seed)
  visit = welcome(edit till, [], learner, edit rng)
  (visit.plan, waiting_sale(till))
}

test "she gets a second try whenever the drawer allows one that's due" (
  drawer: BareDrawer,
  due: List<Skill>,
  seed: u16,
) {
  var learner = Learner {}
  for skill in due { learner.record(skill, :stumble) }
  (plan, sale) = next_customer(drawer, learner, seed)
  is_second_try =
    plan.reason == :second_try and due.has(plan.skill) and plan.skill.is_called_for_by(sale)
  expect is_second_try == due.any(skill => could_try(skill, drawer))
}

test "a drawer with only a $50 note still gives a second try at keeping count" {
  var learner = Learner {}
  for skill in [Skill.dollar, :count] { learner.record(skill, :stumble) }
  (plan, sale) = next_customer([:fifty_dollars], learner, each(0..5))
  expect plan == Plan { skill: :count, reason: :second_try }
  expect sale.lines.map(it => (it.label, Int(it.price))) == [("Unleaded 21.10 L", 5000)]
  expect sale.tendered == [:hundred_dollars]
}

test "a customer for keeping count is owed $5, and a harder one $20, where the drawer allows" (
  drawer: BareDrawer,
  seed: u16,
) {
  // She's as good as can be at the other skills, so this one comes up most.
  var learner = Learner {}
  ticks = each(0, 1, 2)
  for skill in Skill.all {
    for _ in 0..if skill == :count { ticks } else { 8 } { learner.record(skill, :clean) }
  }

  (plan, sale) = next_customer(drawer, learner, seed)
  if plan.skill != :count { return }
  most = amounts_of_change(drawer).max() else panic("no change is an amount too")
  expect (plan.reason == :stretch) == (ticks == 2)
  expect (sale.change >= 500) == (most >= 500)
  if plan.reason == :stretch { expect (sale.change >= 2000) == (most >= 2000) }
}
