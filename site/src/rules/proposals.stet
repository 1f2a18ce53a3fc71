// Makes up sales that suit a plan. These are only proposals: the till decides which it can change.
import random { Rng }
import ./change { can_make, find_change, is_within }
import ./customers { Customer }
import ./learner { Plan }
import ./money { Piece, dollar, fewest_pieces, worth }
import ./sale { Sale, cash_total }
import ./skills { Skill }
import ./standby { allows, sale_owed_at_least, standby_sale }

const sales_proposed = 120
const most_extra_coins = 3
const comfortable_handful = 7
const hard_count = 20 * dollar
const count_stretch = Plan { skill: :count, reason: :stretch }

// The sale that suits the plan best comes first.
pub fn propose_sales(customer: Customer, plan: Plan, drawer: [Piece], edit rng: Rng) -> List<Sale> {
  claim result.size >= sales_proposed
  claim if allows(drawer, plan.skill) {
    any sale in result {
      plan.skill.is_needed_for(sale) and can_make(sale.change, drawer)
    }
  }

  claim every later in 0..result.size {
    every earlier in 0..later {
      if plan.skill.is_needed_for(result[later]) { plan.skill.is_needed_for(result[earlier]) }
    }
  }

  sales = List.filled_by(sales_proposed, _ => make_up_sale(customer, plan, edit rng))
  var judged = sales.map(sale => (faults(sale, plan, drawer), sale))

  // A standby is dull, so it's ranked below every other sale that's what the plan asks for.
  if standby_for(plan, drawer) is some(sale) {
    judged.push(((false, is_too_small(sale, plan), true, true), sale))
  }

  judged.sorted_by(pair => pair.0).map(pair => pair.1)
}

// The ways that a sale can fall short of the plan, with the worst first.
fn faults(sale: Sale, plan: Plan, drawer: [Piece]) -> (Bool, Bool, Bool, Bool) {
  is_off_topic = not plan.skill.is_called_for_by(sale)
  is_wrong_level = is_hard(sale, plan.skill, drawer) != (plan.reason == :stretch)
  (is_off_topic, is_too_small(sale, plan), is_tedious(sale, drawer), is_wrong_level)
}

fn is_too_small(sale: Sale, plan: Plan) -> Bool {
  plan == count_stretch and sale.change < hard_count
}

fn standby_for(plan: Plan, drawer: [Piece]) -> Sale? {
  if plan == count_stretch and sale_owed_at_least(hard_count, drawer) is some(sale) { return sale }
  standby_sale(plan.skill, drawer)
}

pub fn is_hard(sale: Sale, skill: Skill, drawer: [Piece]) -> Bool {
  match skill {
    :rounding => sale.rounded_by_line() != sale.due or sale.due / dollar > sale.total() / dollar
    :dollar => sale.needs_rounding() and not is_within(fewest_pieces(sale.change), drawer)
    :extra => sale.needs_rounding() or sale.extra.size > 1
    :count => sale.change >= hard_count
  }
}

// Change that takes a fistful of small coins teaches little, and empties the drawer early.
fn is_tedious(sale: Sale, drawer: [Piece]) -> Bool {
  find_change(sale.change, drawer) is some(pile) and pile.size > comfortable_handful
}

fn make_up_sale(customer: Customer, plan: Plan, edit rng: Rng) -> Sale {
  lines = customer.fill_basket(edit rng)
  due = cash_total(lines)
  notes = choose_notes(due, edit rng)
  extra = if plan.skill == :extra { choose_extra(due, notes, edit rng) } else { [] }
  Sale.paid_with(lines, notes, extra) else panic("the notes cover the total")
}

// People pay up to the next ten, twenty or fifty dollars.
fn choose_notes(due: Int, edit rng: Rng) -> List<Piece> {
  step = [10, 20, 50][rng.below(3)] * dollar
  var notes = fewest_pieces(due.ceil_div(step) * step)

  // Nobody adds a note when the others are enough.
  while worth(notes[..notes.size - 1]) >= due { _ = notes.pop() }
  notes
}

// A customer offers the part of the total that spoils a round 50c, dollar or five dollars.
// It has to be less than what their last note was for, or they would have kept that note.
fn choose_extra(due: Int, notes: [Piece], edit rng: Rng) -> List<Piece> {
  limit = due - worth(notes[..notes.size - 1])
  odd_parts = [50, dollar, 5 * dollar].map(round => due % round).filter(part => 0 < part < limit)
  offers = odd_parts.map(fewest_pieces).filter(coins => coins.size <= most_extra_coins)
  rng.choice(offers) else []
}
