// Finding change in a drawer that may have run out of some pieces.
import ./money { Piece, dollar, how_many, worth }

pub fn is_within(pile: [Piece], drawer: [Piece]) -> Bool {
  claim result == every kind: Piece { how_many(pile, kind) <= how_many(drawer, kind) }

  Piece.all.all(kind => how_many(pile, kind) <= how_many(drawer, kind))
}

// Some of the drawer's pieces add up to the amount.
pub spec fn can_make(amount: Int, drawer: [Piece]) -> Bool {
  any pile: List<Piece> { is_within(pile, drawer) and worth(pile) == amount }
}

// Returns pieces of the drawer that make the amount, smallest first, as they're counted back.
// It prefers large pieces, but backs out of a dead end, as when 60c has to be three 20c coins.
pub fn find_change(amount: Int, drawer: [Piece]) -> List<Piece>? {
  claim if result is some(pile) { worth(pile) == amount and is_within(pile, drawer) }
  claim (result is not none) == can_make(amount, drawer)

  var dead_ends = Set<(Int, Int)>()
  search(amount, drawer, Piece.all.size, edit dead_ends)
}

// The change as the lesson counts it, which is to the next dollar first if the drawer allows that.
pub fn count_back(amount: Int, drawer: [Piece]) -> List<Piece>? {
  claim if result is some(pile) { worth(pile) == amount and is_within(pile, drawer) }
  claim (result is not none) == can_make(amount, drawer)

  any_pile = try find_change(amount, drawer)
  gap = amount % dollar
  (to_dollar, from_dollar) = find_legs(gap, amount - gap, drawer, gap) else return any_pile
  to_dollar + from_dollar
}

// Makes two amounts at once, with no piece worth over `limit` in the first. It tries each way to
// make the first, since some may use up coins that the second needs.
fn find_legs(first: Int, second: Int, drawer: [Piece], limit: Int) -> (List<Piece>, List<Piece>)? {
  claim if result is some(legs) {
    worth(legs.0) == first and worth(legs.1) == second and every kind: Piece {
      how_many(legs.0, kind) + how_many(legs.1, kind) <= how_many(drawer, kind)
    }
  }

  if first == 0 { return (List<Piece>(), try find_change(second, drawer)) }
  for piece in reverse Piece.all {
    if piece.cents > min(first, limit) { continue }
    position = drawer.find(piece) else continue
    left = drawer[..position] + drawer[position + 1..]
    (smaller, second_leg) = find_legs(first - piece.cents, second, left, piece.cents) else continue
    return (smaller + [piece], second_leg)
  }

  none
}

// This uses only the smallest `kinds` kinds of piece. Without `dead_ends`, a drawer that's out of
// 5c coins would have every mix of its other pieces tried.
fn search(
  amount: Int,
  drawer: [Piece],
  kinds: Int,
  edit dead_ends: Set<(Int, Int)>,
) -> List<Piece>? {
  require 0 <= kinds <= Piece.all.size
  proved require are_dead_ends(dead_ends, drawer)
  claim are_dead_ends(dead_ends, drawer)
  claim if result is none { is_dead_end(amount, drawer, kinds) }
  claim if result is some(pile) {
    worth(pile) == amount and every kind: Piece {
      how_many(pile, kind) <= if Int(kind) < kinds { how_many(drawer, kind) } else { 0 }
    }
  }

  prove every pile: List<Piece> {
    if is_within(pile, drawer) {
      worth_of_smallest(pile, kinds) <= worth_of_smallest(drawer, kinds)
    }
  } by {
    worth_no_more(pile, drawer, kinds)
  }

  if amount == 0 { return List<Piece>() }
  if kinds == 0 or amount > worth(drawer.filter(piece => Int(piece) < kinds)) { return none }
  if dead_ends.has((amount, kinds)) { return none }
  largest = Piece.all[kinds - 1]
  most = min(how_many(drawer, largest), amount / largest.cents)
  for used in reverse 0..=most {
    invariant every tried in used + 1..=most {
      is_dead_end(amount - tried * largest.cents, drawer, kinds - 1)
    }

    rest = search(amount - used * largest.cents, drawer, kinds - 1, edit dead_ends) else continue
    return rest + List.filled(used, largest)
  }

  // However many of the largest piece a pile has, that many was tried.
  prove every pile: List<Piece> {
    if is_within(pile, drawer) { worth_of_smallest(pile, kinds) != amount }
  } by {
    split_off_largest(pile, kinds)
    prove if how_many(pile, largest) <= most {
      is_dead_end(amount - how_many(pile, largest) * largest.cents, drawer, kinds - 1)
    }
  }

  dead_ends.add((amount, kinds))
  none
}

spec fn worth_of_smallest(pile: [Piece], kinds: Int) -> Int {
  pile.sum(piece => if Int(piece) < kinds { piece.cents } else { 0 })
}

// Nothing from the smallest `kinds` kinds in the drawer adds up to the amount.
spec fn is_dead_end(amount: Int, drawer: [Piece], kinds: Int) -> Bool {
  every pile: List<Piece> {
    if is_within(pile, drawer) { worth_of_smallest(pile, kinds) != amount }
  }
}

spec fn are_dead_ends(ends: Set<(Int, Int)>, drawer: [Piece]) -> Bool {
  every end in ends { is_dead_end(end.0, drawer, end.1) }
}

proof fn split_off_largest(pile: [Piece], kinds: Int) {
  require 1 <= kinds <= Piece.all.size
  claim worth_of_smallest(pile, kinds)
    == worth_of_smallest(pile, kinds - 1)
      + how_many(pile, Piece.all[kinds - 1]) * Piece.all[kinds - 1].cents
}

proof fn worth_no_more(pile: [Piece], drawer: [Piece], kinds: Int) {
  require 0 <= kinds <= Piece.all.size and is_within(pile, drawer)
  claim 0 <= worth_of_smallest(pile, kinds) <= worth_of_smallest(drawer, kinds)

  if kinds > 0 {
    worth_no_more(pile, drawer, kinds - 1)
    split_off_largest(pile, kinds)

    // The drawer splits in the same way, and has at least as many of the largest.
    split_off_largest(drawer, kinds)
  }
}
