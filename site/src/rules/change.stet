// Finding change in a drawer that may have run out of some pieces.
import ./money { Piece, how_many, worth }

pub fn is_within(pile: [Piece], drawer: [Piece]) -> Bool {
  Piece.all.all(kind => how_many(pile, kind) <= how_many(drawer, kind))
}

// Returns pieces of the drawer that make the amount, smallest first, as they're counted back.
// It prefers large pieces, but backs out of a dead end, as when 60c has to be three 20c coins.
pub fn find_change(amount: Int, drawer: [Piece]) -> List<Piece>? {
  claim if result is some(pile) { worth(pile) == amount and is_within(pile, drawer) }

  var dead_ends = Set<(Int, Int)>()
  search(amount, drawer, Piece.all.size, edit dead_ends)
}

// This uses only the smallest `kinds` kinds of piece. Without `dead_ends`, a drawer that's out of
// 5c coins would have every mix of its other pieces tried.
fn search(
  amount: Int,
  drawer: [Piece],
  kinds: Int,
  edit dead_ends: Set<(Int, Int)>,
) -> List<Piece>? {
  require 0 <= kinds <= Piece.all.size
  claim if result is some(pile) {
    worth(pile) == amount and every kind: Piece {
      how_many(pile, kind) <= if Int(kind) < kinds { how_many(drawer, kind) } else { 0 }
    }
  }

  if amount == 0 { return List<Piece>() }
  if kinds == 0 or amount > worth(drawer.filter(piece => Int(piece) < kinds)) { return none }
  if dead_ends.has((amount, kinds)) { return none }
  largest = Piece.all[kinds - 1]
  most = min(how_many(drawer, largest), amount / largest.cents)
  for used in reverse 0..=most {
    rest = search(amount - used * largest.cents, drawer, kinds - 1, edit dead_ends) else continue
    return rest + List.filled(used, largest)
  }

  dead_ends.add((amount, kinds))
  none
}
