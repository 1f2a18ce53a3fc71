import ./change { find_change }
import ./money { Piece, fewest_pieces, worth }
import ./sale { Sale }
import ./samples { could_try, pieces, right_change, sale_of, waiting_sale }

fn give(edit shift: Shift, pile: [Piece], edit learner: Learner) {
  for piece in pile { shift.make(:pick_up(piece)) }
  shift.hand_over(edit learner)
}

// Works a shift to its cash-up, giving each customer the pile that `choose` picks.
fn finish(
  edit shift: Shift,
  edit learner: Learner,
  edit rng: Rng,
  choose: fn(Shift) -> List<Piece>,
) {
  for _ in 0..customers_a_shift {
    give(edit shift, choose(shift), edit learner)
    shift.move_on(edit learner, edit rng)
  }

  expect shift.stage() == :cashed_up
}

// A shift in which she gave the amount that `intend` picks, or the right one if that couldn't be
// made.
fn shift_giving(number: Int, edit learner: Learner, intend: fn(Sale) -> Int) -> Shift {
  var rng = random.new(number)
  var shift = Shift(number, learner, edit rng)
  finish(edit shift, edit learner, edit rng, it => {
    right = right_change(it.till)
    find_change(intend(waiting_sale(it.till)), it.till.drawer) else right
  })

  shift
}

test "a careful trainee balances, and often has to work round a shortage" {
  var learner = Learner {}, worked_round = 0, as_planned = 0
  for number in 1..=20 {
    shift = shift_giving(number, edit learner, sale => sale.change)
    expect shift.till.discrepancy() == 0
    expect Set.of(shift.visits().map(visit => visit.customer)).size == 8
    for index, served in shift.till.served {
      if served.given.reversed() != fewest_pieces(served.sale.change) { worked_round += 1 }
      if shift.visits()[index].plan.skill.is_called_for_by(served.sale) { as_planned += 1 }
    }
  }

  expect learner.weakest() is none
  expect worked_round >= 50 and as_planned == 160
}

test "someone who ignores extra coins is sent customers who offer them" {
  var learner = Learner {}
  shift = shift_giving(1, edit learner, sale => sale.change - worth(sale.extra))
  expect shift.till.served.count(it => it.sale.has_extra()) >= 5
  expect learner.recent(:extra)[..2] == [:stumble, :stumble]
}

test "someone who keeps slipping at the dollar gets dollars to cross until the silver runs out" {
  var learner = Learner {}
  learner.record(:dollar, :stumble)
  shift = shift_giving(each(1..=5), edit learner, sale => sale.change + 100)
  var silver = float_for(shift.number).pieces().count(it => it.is_silver()), skill = Skill.dollar
  for index, served in shift.till.served {
    expect shift.visits()[index].plan == Plan { skill, reason: :second_try }
    expect (served.sale.change % 100 != 0) == (silver > 0)

    // With no dollar to cross, her slip is a lost count, which is tried until she gets one right.
    if silver == 0 {
      skill = if served.is_right() { :dollar } else { :count }
    }

    silver -= served.given.count(it => it.is_silver())
  }
}

test "a shift goes on after the whole drawer has been given away" {
  var rng = random.new(3), learner = Learner {}
  var shift = Shift(1, learner, edit rng)
  finish(edit shift, edit learner, edit rng, it => {
    expect find_change(waiting_sale(it.till).change, it.till.drawer) is not none
    it.till.drawer
  })
}

test "handing over or moving on twice counts once" (moves: List<Move>) {
  var rng = random.new(3), learner = Learner {}
  var shift = Shift(1, learner, edit rng)
  for move in moves { shift.make(move) }
  for _ in 0..2 { shift.hand_over(edit learner) }
  for _ in 0..2 { shift.move_on(edit learner, edit rng) }
  expect (shift.till.served.size, shift.customer_number()) == (1, 2)
  expect learner.recent(:rounding).size <= 1
}

test "pieces that go back in a row are one second thought" {
  var rng = random.new(3)
  var shift = Shift(1, Learner {}, edit rng)
  moves: List<Move> = [
    :pick_up(:five_cents), :pick_up(:ten_cents), :put_back(1), :put_back(0), :pick_up(:one_dollar),
    :start_again,
  ]
  for move in moves { shift.make(move) }
  expect shift.abandoned.map(attempt => worth(attempt.pile)) == [15, 100]
}

test "a drop isn't a second thought, and doesn't make two of one" {
  var rng = random.new(3)
  var shift = Shift(1, Learner {}, edit rng)
  for piece in pieces([5, 10, 5000]) { shift.make(:pick_up(piece)) }
  shift.make(:put_back(2))
  shift.drop_in_safe()
  shift.make(:put_back(1))
  expect worth(shift.till.safe) == 5000
  expect shift.abandoned.map(attempt => worth(attempt.pile)) == [5015]
}

test "stepping over the dollar isn't a wobble if the drop left no way to stop on it" {
  // Of $50.10, the 10c alone reaches the dollar only if the $50 note follows it.
  stepping = pieces([50, 20, 20, 20, 200, 200, 500, 2000, 2000])
  var till = Till(stepping + pieces([10, 5000])), learner = Learner {}
  till.open_sale([sale_of([4990], [10000])], [])
  plan = Plan { skill: :dollar, reason: :first_look }
  var shift = Shift { number: 1, till, visit: Visit { customer: :dazza, plan } }
  drops = each(true, false)
  if drops { shift.drop_in_safe() }
  give(edit shift, stepping, edit learner)
  expect learner.recent(:dollar) == [if drops { :clean } else { :wobble }]
}

test "a second thought isn't held against her with the next customer" {
  var rng = random.new(3), learner = Learner {}
  var shift = Shift(1, learner, edit rng), wobbles = List<Int>()
  shift.make(:call(waiting_sale(shift.till).due + 5))
  shift.make(:start_again)
  for _ in 0..2 {
    give(edit shift, right_change(shift.till), edit learner)
    wobbles.push(shift.visit.reading.wobbles.size)

    // The old call could only be misread against another total that needs rounding.
    learner.record(:rounding, :stumble)
    shift.move_on(edit learner, edit rng)
  }

  expect wobbles == [1, 0]
}

test "a stumble that can't be tried is still due in the next shift" {
  var rng = random.new(3), learner = Learner {}
  var shift = Shift(1, learner, edit rng)
  while shift.stage() != :cashed_up {
    // She gives the first customer all the silver, in an order that never lands on a dollar from
    // $5.70, and is careful after that.
    pile = if shift.customer_number() == 1 {
      pieces([20, 5, 10]).flat_map(coin => List.filled(9, coin))
    } else {
      right_change(shift.till)
    }

    give(edit shift, pile, edit learner)
    shift.move_on(edit learner, edit rng)
    expect learner.recent(:dollar) == [:stumble] and not shift.till.drawer.any(it => it.is_silver())
  }

  next = Shift(2, learner, edit rng)
  expect next.visit.plan == Plan { skill: :dollar, reason: :second_try }
  expect waiting_sale(next.till).crosses_dollar()
}

// If the count `ends_right`, these moves mend whatever she did before them.
fn mending(till: Till, ends_right: Bool) -> List<Move> {
  right = right_change(till)
  if ends_right { [Move.start_again] + right.map(it => Move.pick_up(it)) } else { [] }
}

type FewMoves = List<Move> where it.size <= 4
type Attempts = List<(FewMoves, Bool)> where it.size <= 8

test "a test's marks are those that its sales would have earned in her head, in order" (
  attempts: Attempts,
  seed: u16,
) {
  var rng = random.new(seed), learner = Learner {}, in_practice = Learner {}
  var shift = Shift(3, learner, edit rng, is_test: true)
  for index in 0..8 {
    (moves, ends_right) = attempts.get(index) else ([], true)

    // The twin is the same sale in practice, where she calls no figures.
    var twin = Shift { ..shift, test_order: [] }
    for move in moves + mending(shift.till, ends_right) {
      shift.make(move)
      if move is not :call(_) { twin.make(move) }
    }

    twin.hand_over(edit in_practice)
    shift.hand_over(edit learner)
    expect learner == Learner {}
    shift.move_on(edit learner, edit rng)
  }

  expect learner == in_practice
  shift.move_on(edit learner, edit rng)
  expect learner == in_practice
}

test "a test goes on with ordinary customers after the whole drawer has been given away" {
  var rng = random.new(each(1..=3)), learner = Learner {}
  var shift = Shift(3, learner, edit rng, is_test: true)
  finish(edit shift, edit learner, edit rng, it => {
    (skill, sale, drawer) = (it.visit.plan.skill, waiting_sale(it.till), it.till.drawer)
    expect find_change(sale.change, drawer) is not none
    if it.customer_number() > 1 {
      expect skill.is_called_for_by(sale) == could_try(skill, drawer)
    }

    drawer
  })

  expect shift.till.discrepancy() == shift.till.net_mistakes()
}

type ManyMoves = List<Move> where it.size <= 12

test "drops at every step of a count leave her with the same marks" (
  moves: ManyMoves,
  ends_right: Bool,
  seed: u16,
) {
  var rng = random.new(seed), learner = Learner {}, without_drops = Learner {}
  var shift = Shift(1, learner, edit rng)
  var twin = copy shift

  // Only the twin would still have a $50 note to pick up.
  for move in moves.filter(it => it != :pick_up(:fifty_dollars)) + mending(shift.till, ends_right) {
    shift.drop_in_safe()
    shift.make(move)
    twin.make(move)
  }

  shift.hand_over(edit learner)
  twin.hand_over(edit without_drops)
  expect shift.visit == twin.visit and learner == without_drops
}
