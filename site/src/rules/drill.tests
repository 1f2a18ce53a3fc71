import json
import ./change { find_change }
import ./proposals { is_hard }
import ./samples { serve_customers, waiting_sale }
import ./skills { Skill }

// `choose` picks one of the figures on offer, and `count_out` lays down the change, give or take.
type Choice = Int where 0 <= it < 4

type Step =
  | make(Move)
  | choose(Choice)
  | count_out(Miscount)
  | drop_in_safe
  | hand_over
  | move_on(seed: u16)

type Steps = List<Step> where it.size <= 30

table Miscount  | cents: Int {
  right         | 0
  five_over     | 5
  five_under    | -5
  a_dollar_over | 100
  a_note_under  | -1000
}

fn act(edit drill: Drill, step: Step) {
  match step {
    :make(move) => drill.make(move)
    :choose(choice) => {
      sale = drill.shift.till.sale else return
      question = drill.shift.visit.calls.next_question(sale) else return
      cents = question.choices(sale).get(choice) else return
      drill.make(:call(cents))
    }
    :count_out(miscount) => {
      sale = drill.shift.till.sale else return
      amount = sale.change + miscount.cents - worth(drill.shift.till.mat)
      pile = find_change(amount, drill.shift.till.drawer) else return
      for piece in pile { drill.make(:pick_up(piece)) }
    }
    :drop_in_safe => drill.drop_in_safe()
    :hand_over => drill.hand_over()
    :move_on(seed) => drill.move_on(seed)
  }
}

fn survives_a_reload(drill: Drill) -> Bool { json.try_decode<Drill>(json.encode(drill)) == drill }

// The claims say nothing of a call that panics, or of what's read back from storage.
test "whatever she does, nothing panics and nothing is lost in a reload" (steps: Steps) {
  var drill = Drill()
  for step in steps {
    act(edit drill, step)
    expect survives_a_reload(drill)
  }
}

test "a careless trainee's last four shifts are kept, each with the net of its mistakes" {
  var drill = Drill(), rng = random.new(each(1..=3)), nets = List<Int>()
  for _ in 1..=6 {
    var net = 0
    for _ in 0..8 {
      sale = waiting_sale(drill.shift.till)
      total = sale.lines.sum(line => line.price)
      owed = worth(sale.tendered + sale.extra) - total - [0, -1, -2, 2, 1][total % 5]
      for _ in 0..rng.below(3) { act(edit drill, :choose(Choice(rng.below(4)))) }
      act(edit drill, :count_out(Miscount.all[rng.below(Miscount.all.size)]))
      net += owed - worth(drill.shift.till.mat)
      drill.hand_over()
      drill.move_on(rng.below(1000))
      expect survives_a_reload(drill)
    }

    nets.insert(0, net)
    drill.start_next_shift(rng.below(1000))
  }

  expect drill.results.map(it => it.number) == [6, 5, 4, 3]
  expect drill.results.map(it => it.discrepancy) == nets[..4]
}

test "with a drop for every customer, each sale can be changed and the drawer balances" {
  var drill = Drill()
  for number in 1..=10 {
    expect drill.shift.till.safe.is_empty()
    for index in 0..8 {
      drill.drop_in_safe()
      serve_customers(edit drill, [0], number * 8 + index)
      expect survives_a_reload(drill)
    }

    till = copy drill.shift.till
    expect till.sales_right() == 8 and till.discrepancy() == 0 and worth(till.safe) >= 5000
    expect worth(till.drawer) + worth(till.safe) == till.float + till.takings()
    drill.start_next_shift(number, is_test: drill.offers_test())
  }

  expect drill.is_ready
}

// She has just cashed up the shift before `number`, and was told that all four are solid.
fn solid_before(number: Int) -> Drill {
  var learner = Learner {}, rng = random.new(number)
  for skill in Skill.all {
    for _ in 0..3 { learner.record(skill, :clean) }
  }

  var drill = Drill { shift: Shift(number - 1, learner, edit rng), learner }
  serve_customers(edit drill, [0; 8], number)
  drill
}

test "only a practice shift that closes with praise leads to a test" {
  var beginner = Drill(), slipped = solid_before(3), tested = solid_before(3)
  slipped.start_next_shift(1)
  serve_customers(edit slipped, [100, 0, 0, 0, 0, 0, 0, 0], 1)
  expect tested.offers_test()
  tested.start_next_shift(1, is_test: true)
  midway = copy tested
  serve_customers(edit tested, [0; 8], 1)
  expect slipped.learner.weakest() is none and tested.learner.weakest() is none
  for before in [beginner, slipped, midway, tested] {
    var drill = copy before
    drill.start_next_shift(1, is_test: true)
    expect not before.offers_test() and drill == before
  }
}

test "with every float, a test has two harder customers for each skill, in an order that varies" {
  number = each(2..=6)
  solid = solid_before(number)
  var orders = Set<List<Skill>>()
  for seed in 0..6 {
    var drill = copy solid
    drill.start_next_shift(seed, is_test: true)
    for index in 0..8 {
      (skill, till) = (drill.shift.visit.plan.skill, copy drill.shift.till)
      sale = waiting_sale(till)
      expect skill.is_called_for_by(sale) and drill.shift.visit.plan.reason == :stretch

      // As in practice, a later drawer may have no shortage to cross a dollar with, or need a
      // fistful of coins for every awkward total.
      if index == 0 or skill is :extra | :count { expect is_hard(sale, skill, till.drawer) }
      serve_customers(edit drill, [0], seed * 8 + index)
    }

    order = drill.shift.visits().map(it => it.plan.skill)
    expect order.sorted_by(it => Int(it)) == Skill.all.flat_map(it => [it, it])
    orders.add(order)
  }

  expect orders.size > 4
}

test "her latest finished test decides whether she's ready, however long ago it was" {
  var drill = solid_before(3)
  drill.start_next_shift(1, is_test: true)
  serve_customers(edit drill, [0; 8], 1)
  for seed in 0..6 {
    expect drill.is_ready
    drill.start_next_shift(seed)
    serve_customers(edit drill, if seed < 3 { [5; 8] } else { [0; 8] }, seed)
  }

  expect not drill.results.any(it => it.is_test) and drill.offers_test()
  drill.start_next_shift(1, is_test: true)
  serve_customers(edit drill, [100, 0, 0, 0, 0, 0, 0], 1)
  act(edit drill, :count_out(:right))
  drill.hand_over()
  expect drill.is_ready and survives_a_reload(drill)
  drill.move_on(1)
  expect not drill.is_ready and survives_a_reload(drill)
}
