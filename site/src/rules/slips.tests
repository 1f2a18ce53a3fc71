import random
import ./change { find_change }
import ./customers { Customer }
import ./learner { Plan }
import ./money { fewest_pieces }
import ./proposals { propose_sales }
import ./samples { pieces, sale_of }
import ./till { Till }

// Each of these is paid with $20. The first two are owed $2.15, and the last is owed $3.
fn plain() -> Sale { sale_of([1785], [2000]) }
fn odd_cents() -> Sale { sale_of([1783], [2000]) }
fn with_extra() -> Sale { sale_of([1720], [2000], extra: [20]) }

fn served_with(sale: Sale, given: [Int]) -> Served {
  Served { sale, given: pieces(given), example: fewest_pieces(sale.change).reversed() }
}

fn stumbles(sale: Sale, given: [Int], calls: Calls = Calls {}) -> List<Slip> {
  read_count(served_with(sale, given), calls, []).stumbles
}

// She lays down `first_try`, goes back on it, and then gives the right change.
fn wobbles(sale: Sale, first_try: [Int], calls: Calls = Calls {}) -> List<Slip> {
  served = served_with(sale, in_cents(sale.change))
  read_count(served, Calls {}, [Count { calls, pile: pieces(first_try) }]).wobbles
}

test "rounding slips are found from the coins alone" {
  expect stumbles(odd_cents(), [20, 200]) == [:misrounded(1780)]
  expect stumbles(sale_of([1997], [2000]), []) == [:misrounded(2000)]
  expect stumbles(sale_of([452, 1332], [2000]), [20, 200]) == [:rounded_each_line(1780)]
}

test "five cents out isn't blamed on rounding unless rounding could have caused it" {
  expect stumbles(odd_cents(), [10, 200]) == [:missed_dollar]
  expect stumbles(plain(), [20, 200]) == [:missed_dollar]
  expect stumbles(odd_cents(), [20, 200], calls: Calls { total: 1785 }) == [:missed_dollar]
}

test "a dollar out is a slip in crossing only if there was a dollar to cross" {
  expect stumbles(plain(), [5, 10, 100, 200]) == [:dollar_out]
  expect stumbles(plain(), [5, 10, 100]) == [:dollar_out]
  expect stumbles(plain(), [5, 10, 500]) == [:lost_count]
  expect stumbles(sale_of([1700], [2000]), [200]) == [:lost_count]
}

test "each way of mishandling an extra coin is told apart" {
  expect stumbles(with_extra(), [10, 20, 50, 200]) == [:extra_ignored]
  expect stumbles(with_extra(), [10, 50, 200]) == [:extra_added]
  expect stumbles(with_extra(), [20, 100, 200]) == [:extra_taken_twice]
}

test "one count can have two slips" {
  expect stumbles(odd_cents(), [20, 100, 200]) == [:misrounded(1780), :dollar_out]
}

test "rounding is blamed before one of several extra coins, when either gives the same change" {
  // Rounding up to $28.40 gives $1.95, and so does leaving out the 5c.
  sale = sale_of([2836], [2000, 1000], extra: [20, 10, 5])
  given = [5, 20, 20, 50, 100]
  expect stumbles(sale, given) == [:misrounded(2840)]
  expect stumbles(sale, given, calls: Calls { total: 2835 }) == [:extra_ignored]
}

test "a slip that she takes back is a wobble" {
  expect wobbles(plain(), [20]) == [:missed_dollar]
  expect wobbles(plain(), [10, 200]) == [:missed_dollar]
  expect wobbles(plain(), [5, 10, 200, 100]) == [:dollar_out]
  expect wobbles(odd_cents(), [20]) == [:misrounded(1780)]
  expect wobbles(odd_cents(), [], calls: Calls { total: 1790 }) == [:misrounded(1790)]
  expect wobbles(with_extra(), [10, 20, 50, 100]) == [:extra_ignored]
}

test "a slip that she repeats gets one remark" {
  tries = List.filled(2, Count { calls: Calls {}, pile: pieces([20]) })
  expect read_count(served_with(plain(), [5, 10, 200]), Calls {}, tries)
    == Reading { wobbles: [:missed_dollar] }
  expect read_count(served_with(plain(), [20, 200]), Calls {}, tries)
    == Reading { stumbles: [:missed_dollar] }
}

test "a change of mind isn't a wobble" {
  expect wobbles(plain(), [10]).is_empty()
  expect wobbles(plain(), [5, 10, 100]).is_empty()
  expect wobbles(plain(), [200, 10]).is_empty()
}

test "stepping over the dollar is a wobble only if the drawer let her stop on it" {
  served = served_with(plain(), [50, 20, 20, 20, 5, 100])
  expect read_count(served, Calls {}, []).wobbles == [:stepped_over_dollar]
  expect read_count(Served { ..served, example: served.given }, Calls {}, []) == Reading {}
  expect read_count(served_with(plain(), [5, 10, 50, 50, 100]), Calls {}, []) == Reading {}
}

fn served_from(drawer: [Piece], sale: Sale, given: [Piece]) -> Served {
  var till = Till(drawer)
  till.open_sale([sale], [])
  for piece in given { till.pick_up(piece) }
  till.hand_over()
}

test "stepping over the dollar is noticed when the $1 coins have run out" {
  drawer = pieces([50, 50, 20, 20, 20, 10, 5])
  served = served_from(drawer, sale_of([1885], [2000]), pieces([20, 20, 20, 50, 5]))
  expect read_count(served, Calls {}, []).wobbles == [:stepped_over_dollar]
}

test "the example stops on the dollar when the $1 coins have run out" {
  served = served_from(pieces([50, 20, 20, 20, 20, 10, 10]), sale_of([870], [1000]), [])
  expect running_count(870, served.example) == [880, 900, 910, 930, 950, 1000]
}

// Every pair of amounts that the drawer can make at once, where the first is under a dollar.
fn two_legs(drawer: [Piece]) -> Set<(Int, Int)> {
  var legs = Set.of([(0, 0)])
  for piece in drawer {
    for (first, second) in copy legs {
      if first + piece.cents < 100 { legs.add((first + piece.cents, second)) }
      legs.add((first, second + piece.cents))
    }
  }

  legs
}

type Stock = Int where 0 <= it <= 5

test "the example stops on the dollar, and she's asked to, just when the drawer allows it" (
  coins: [Stock; 5],
) {
  drawer = Piece.all[..5].flat_map(piece => List.filled(coins[Int(piece)], piece))
  legs = two_legs(drawer)
  for change in 5..400 by 5 {
    given = find_change(change, drawer) else continue
    served = served_from(drawer, sale_of([1000 - change], [1000]), given)
    gap = change % 100
    can_stop = gap > 0 and legs.has((gap, change - gap))
    expect running_count(0, served.example).has(gap) == can_stop
    expect read_count(served, Calls {}, []).wobbles.has(:stepped_over_dollar)
      == (can_stop and not running_count(0, given).has(gap))
  }
}

fn marks_earned(sale: Sale, given: [Int], calls: Calls = Calls {}) -> List<Mark?> {
  served = served_with(sale, given)
  Skill.all.map(skill => read_count(served, calls, []).mark(skill, served, calls))
}

test "a skill is marked only when the count showed something about it" {
  expect marks_earned(odd_cents(), [5, 10, 200]) == [:clean, :clean, none, none]
  expect marks_earned(odd_cents(), [20, 200]) == [:stumble, none, none, none]
  expect marks_earned(odd_cents(), [5, 10, 200], calls: Calls { total: 1780 })
    == [:wobble, :clean, none, none]
  expect marks_earned(odd_cents(), [50]) == [none, :stumble, none, none]
  expect marks_earned(odd_cents(), [50], calls: Calls { total: 1785 })
    == [:clean, :stumble, none, none]
  expect marks_earned(with_extra(), []) == [none, none, none, :stumble]
  expect marks_earned(with_extra(), [], calls: Calls { start: 1700 })
    == [none, none, :clean, :stumble]
}

test "a skill gets no tick when it's as likely as another to have been the slip" {
  // Rounding up to $17.10 gives $2.95, and so does leaving out the 5c.
  sale = sale_of([1706], [2000], extra: [5])
  given = [5, 20, 20, 50, 200]
  expect marks_earned(sale, given) == [none, none, :stumble, none]
  expect marks_earned(sale, given, calls: Calls { total: 1705 }) == [:clean, none, :stumble, none]
}

test "wrong change earns a tick only for a figure that she picked" {
  // The change is $3, and each of these counts falls 5c short.
  sale = sale_of([1721], [2000], extra: [20])
  given = [5, 20, 20, 50, 200]
  expect marks_earned(sale, given) == [:stumble, none, none, none]
  expect marks_earned(sale, given, calls: Calls { total: 1725 }) == [:stumble, none, none, none]
  expect marks_earned(sale, given, calls: Calls { total: 1725, start: 1705 })
    == [:stumble, none, :clean, none]
  expect marks_earned(sale, given, calls: Calls { total: 1720, start: 1700 })
    == [:clean, none, :clean, :stumble]

  // Her silver suggests that she rounded well, but that's a guess.
  expect marks_earned(odd_cents(), [5, 10, 100]) == [none, :stumble, none, none]
}

test "keeping count has no wobbles" {
  served = served_with(sale_of([1500], [2000]), [500])
  reading = read_count(served, Calls {}, [Count { calls: Calls {}, pile: pieces([1000]) }])
  expect reading == Reading {} and reading.mark(:count, served, Calls {}) == :clean
}

test "wrong change always gets an explanation" (given: List<Piece>) {
  served = served_with(each(plain(), odd_cents(), with_extra()), given.map(piece => piece.cents))
  expect read_count(served, Calls {}, []).stumbles.is_empty() == served.is_right()
}

// Each single slip that a trainee could make in a sale, with its skill and the change she'd give.
fn single_slips(sale: Sale) -> List<(Skill, Int)> {
  var slips = List<(Skill, Int)>()
  below = sale.total() - sale.total() % 5
  for rounded in [below, below + 5] {
    if sale.needs_rounding() and rounded != sale.due {
      slips.push((:rounding, sale.paid() - rounded))
    }
  }

  // She may overlook any of the extra coins, or all of them.
  var overlooked: List<Int> = [0]
  for coin in sale.extra { overlooked += overlooked.map(cents => cents + coin.cents) }
  for cents in overlooked[1..] { slips.push((:extra, sale.change - cents)) }
  for times_taken_off in [-1, 2] {
    given = sale.count_to() - sale.due + times_taken_off * worth(sale.extra)
    if sale.has_extra() { slips.push((:extra, given)) }
  }

  for out_by in [-dollar, dollar] {
    if sale.crosses_dollar() { slips.push((:dollar, sale.change + out_by)) }
  }

  slips.filter(((_, given)) => given >= 0)
}

fn in_cents(amount: Int) -> List<Int> { fewest_pieces(amount).map(piece => piece.cents) }

fn some_sales(customer: Customer, plan: Plan, seed: Int) -> List<Sale> {
  var rng = random.new(seed)
  propose_sales(customer, plan, [], edit rng)[..20]
}

test "a skill is ticked for right change, and never when she slipped on it" (
  customer: Customer,
  plan: Plan,
  seed: u16,
) {
  for sale in some_sales(customer, plan, seed) {
    earned: List<Mark?> = Skill.all.map(it => if it.is_called_for_by(sale) { :clean } else { none })
    expect marks_earned(sale, in_cents(sale.change)) == earned
    for (skill, given) in single_slips(sale) {
      expect marks_earned(sale, in_cents(given))[Int(skill)] != :clean
    }
  }
}

test "a slip is put down to its own skill, or to one that gives the same change" (
  customer: Customer,
  plan: Plan,
  seed: u16,
) {
  for sale in some_sales(customer, plan, seed) {
    slips = single_slips(sale)
    for (_, given) in slips {
      blamed = stumbles(sale, in_cents(given))
      expect blamed.size == 1 and slips.has((blamed[0].skill, given))
    }
  }
}

// These go up to $5, so most are silver, and a count often lands on a dollar or just misses one.
type SmallPiece = Int where 0 <= it <= 6
type SmallPile = List<SmallPiece> where 1 <= it.size <= 10

test "a count that ends between dollars lost count if it had landed on one, and else missed it" (
  kinds: SmallPile,
) {
  pile = kinds.map(kind => Piece.all[kind])
  rounded_up_by = each(0, 5)
  for ending in 5..100 by 5 {
    sale = sale_of([2000 + ending + 2], [5000])
    start = sale.due + rounded_up_by
    calls = Calls { total: start }
    var figure = start, had_landed = false
    for piece in pile {
      figure += piece.cents
      had_landed = had_landed or figure % 100 == 0
    }

    if figure % 100 == 0 or worth(pile) == sale.change { continue }
    expect stumbles(sale, pile.map(it => it.cents), calls: calls)
        .filter(it => it.skill != :rounding)
      == [if had_landed { Slip.lost_count } else { Slip.missed_dollar }]
    if had_landed or not pile.any(it => it.cents < 100) {
      expect wobbles(sale, pile.map(it => it.cents), calls: calls).all(it => it.skill == :rounding)
    }
  }
}
