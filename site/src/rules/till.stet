// The till through one shift. Money moves only here, so the claims on Till hold for the whole page.
import json { Json }
import ./change { can_make, count_back, is_within }
import ./money { Piece, how_many, worth }
import ./sale { Line, Sale }

// `example` is one way that the drawer could have made the right change. It stops on the next
// dollar if any way does.
pub data Served { sale: Sale, given: List<Piece>, example: List<Piece> }
pub Served is Json

// What the sale's mistake did to the drawer, which is negative if too much was given.
pub fn Served.mistake(self) -> Int { @sale.change - worth(@given) }

pub fn Served.is_right(self) -> Bool {
  // Only the amount matters, and not which pieces made it.
  claim result == (worth(@given) == worth(@sale.tendered) + worth(@sale.extra) - @sale.due)

  @mistake() == 0
}

// Change is counted out onto the `mat`. The payment stays on the counter until it's handed over.
pub type Till {
  pub readonly float: Int,
  pub readonly drawer: List<Piece>,
  pub readonly mat: List<Piece> = [],
  pub readonly safe: List<Piece> = [],
  pub readonly sale: Sale? = none,
  pub readonly served: List<Served> = [],
  example: List<Piece> = [],
}
  // Every cent is the float, a sale's cash total, or change that was owed and not given.
  claim worth(@drawer) + worth(@mat) + worth(@safe)
    == @float + @served.sum(it => it.sale.due) + @served.sum(it => it.sale.change - worth(it.given))
  // The open sale can be changed, if need be by putting back what's on the mat.
  claim if @sale is some(sale) {
    worth(@example) == sale.change and every kind in Piece.all {
      how_many(@example, kind) <= how_many(@drawer, kind) + how_many(@mat, kind)
    }
  }
  claim if @sale is none { @mat.is_empty() }
  // No mistake can be hidden by changing the float, or the record of an earlier sale.
  claim every method { @float == old @float and (old @served).is_prefix_of(@served) }
  // Only big notes go in the safe, only a drop puts them there, and they never come back.
  claim every piece in @safe { piece.is_big_note() }
  claim every method except [drop_in_safe] { @safe == old @safe }
  claim every method { (old @safe).is_prefix_of(@safe) }

pub Till is Json

pub fn Till.new(float: [Piece]) -> Till {
  claim result.drawer == float and result.float == worth(float)
  claim result.sale is none and result.served.is_empty() and result.safe.is_empty()

  Till { float: worth(float), drawer: float }
}

// Opens the first of the wanted sales that the drawer can change. If there's none, the customer
// buys `last_resort` with the exact money.
pub fn Till.open_sale(edit self, wanted: [Sale], last_resort: [Line]) {
  require @sale is none
  claim @sale is some(opened) and match wanted.first_where(it => can_make(it.change, @drawer)) {
    some(first) => opened == first
    none => opened.lines == last_resort and opened.change == 0
  }

  claim @drawer == old @drawer and @served == old @served and @mat.is_empty()

  for sale in wanted {
    example = count_back(sale.change, @drawer) else continue
    (@sale, @example) = (sale, example)
    return
  }

  @sale = Sale.paid_exactly(last_resort)
  @example = []
}

pub fn Till.pick_up(edit self, piece: Piece) {
  // During a sale, any piece that's in the drawer can be used, and no other can.
  claim if old @sale is not none and old @drawer.has(piece) {
    @mat == old @mat + [piece]
  } else {
    identical(self, old self)
  }

  claim only_moved_pieces(old self, self)

  if @sale is none { return }
  position = @drawer.find(piece) else return
  @mat.push(@drawer.remove(position))
}

pub fn Till.put_back(edit self, position: Int) {
  require 0 <= position < @mat.size
  claim @mat == old @mat[..position] + old @mat[position + 1..]
  claim only_moved_pieces(old self, self)

  @drawer.push(@mat.remove(position))
}

pub fn Till.put_all_back(edit self) {
  claim @mat.is_empty() and only_moved_pieces(old self, self)

  @drawer.extend(@mat)
  @mat = []
}

pub spec fn only_moved_pieces(before: Till, after: Till) -> Bool {
  after.sale == before.sale
    and after.served == before.served
    and after.safe == before.safe
    and every kind: Piece {
      how_many(after.drawer, kind) + how_many(after.mat, kind)
        == how_many(before.drawer, kind) + how_many(before.mat, kind)
    }
}

// The drawer's big notes go, apart from any that the open sale's change can't be made without.
pub fn Till.drop_in_safe(edit self) {
  claim dropped(old self, self)

  // No note is held back from change that it's too big for.
  claim if @sale is some(sale) {
    every note in @drawer { note.cents < 5000 or note.cents <= sale.change }
  }

  while @spare_note() is some((position, example)) {
    invariant identical(self, old self) or has_spare_note(old self)
    invariant only_dropped_notes(old self, self)

    @safe.push(@drawer.remove(position))
    @example = example
  }

  // The example can't have a note that's worth more than the change.
  prove every note in @drawer {
    if @sale is some(sale) and note.cents > sale.change { is_change_without(note, @example, self) }
  } by {
    prove how_many(@example, note) * note.cents <= worth(@example)
  }
}

pub fn Till.can_drop(self) -> Bool {
  claim result == has_spare_note(self)

  @spare_note() is not none
}

// Where a big note lies in the drawer, and a way to make the change without it.
fn Till.spare_note(self) -> (Int, List<Piece>)? {
  claim (result is not none) == has_spare_note(self)
  claim if result is some((position, pile)) {
    @drawer.get(position) is some(note)
      and note.is_big_note()
      and is_change_without(note, pile, self)
  }

  sale = try @sale
  at_hand = @drawer + @mat
  for position, piece in @drawer {
    if not piece.is_big_note() { continue }
    left = at_hand[..position] + at_hand[position + 1..]
    prove every kind: Piece {
      how_many(left, kind) + (if kind == piece { 1 } else { 0 })
        == how_many(@drawer, kind) + how_many(@mat, kind)
    }

    prove every pile: List<Piece> {
      is_change_without(piece, pile, self) == (worth(pile) == sale.change and is_within(pile, left))
    }

    example = count_back(sale.change, left) else continue
    return (position, example)
  }

  none
}

spec fn has_spare_note(till: Till) -> Bool {
  any note in till.drawer { note.is_big_note() and can_do_without(note, till) }
}

spec fn can_do_without(spare: Piece, till: Till) -> Bool {
  any pile: List<Piece> { is_change_without(spare, pile, till) }
}

// The pile makes the open sale's change from the drawer and the mat, with this piece to spare.
spec fn is_change_without(spare: Piece, pile: [Piece], till: Till) -> Bool {
  sale = till.sale else return false
  worth(pile) == sale.change and every kind: Piece {
    how_many(pile, kind) + (if kind == spare { 1 } else { 0 })
      <= how_many(till.drawer, kind) + how_many(till.mat, kind)
  }
}

// Every big note that could be spared has gone to the safe.
pub spec fn dropped(before: Till, after: Till) -> Bool {
  if not has_spare_note(before) { return identical(after, before) }
  only_dropped_notes(before, after) and not has_spare_note(after)
}

// The safe gained just what the drawer lost.
spec fn only_dropped_notes(before: Till, after: Till) -> Bool {
  after.sale == before.sale
    and after.served == before.served
    and after.mat == before.mat
    and before.safe.is_prefix_of(after.safe)
    and every kind: Piece {
      how_many(after.drawer, kind) + how_many(after.safe, kind)
        == how_many(before.drawer, kind) + how_many(before.safe, kind)
    }
}

// The customer leaves with what's on the mat, right or wrong.
pub fn Till.hand_over(edit self) -> Served {
  require @sale is not none
  claim result.sale == old @sale and result.given == old @mat
  claim @served == old @served + [result] and @sale is none
  claim @drawer == old @drawer + result.sale.tendered + result.sale.extra

  // The example makes the change from the pieces that she had, without using the payment.
  claim worth(result.example) == result.sale.change and every kind: Piece {
    how_many(result.example, kind) <= how_many(old @drawer, kind) + how_many(old @mat, kind)
  }

  sale = @sale.take() else panic("a sale is open")
  served = Served { sale, given: replace(edit @mat, []), example: replace(edit @example, []) }
  @drawer.extend(sale.tendered)
  @drawer.extend(sale.extra)
  @served.push(served)
  served
}

// What `hand_over` claims, said of the sale that the page then shows.
pub spec fn handed_over(before: Till, after: Till) -> Bool {
  served = after.just_served() else return false
  served.sale == before.sale
    and served.given == before.mat
    and after.served == before.served + [served]
    and after.drawer == before.drawer + served.sale.tendered + served.sale.extra
    and after.safe == before.safe
    and worth(served.example) == served.sale.change
    and every kind: Piece {
      how_many(served.example, kind) <= how_many(before.drawer, kind) + how_many(before.mat, kind)
    }
}

pub fn Till.sales_right(self) -> Int {
  claim result == @served.count(it => worth(it.given) == it.sale.change)

  @served.count(it => it.is_right())
}

pub fn Till.docket_totals(self) -> Int { @served.sum(it => it.sale.total()) }

pub fn Till.takings(self) -> Int { @served.sum(it => it.sale.due) }

pub fn Till.expected(self) -> Int { @float + @takings() - worth(@safe) }

pub fn Till.net_mistakes(self) -> Int {
  claim result == @served.sum(it => it.sale.change - worth(it.given))

  @served.sum(it => it.mistake())
}

// This comes from counting the drawer, with no look at the change that was given.
pub fn Till.discrepancy(self) -> Int {
  claim if @sale is none {
    result == @served.sum(it => it.sale.change - worth(it.given))
  }

  // Nobody who got every sale right is told that her drawer is out.
  claim if @sale is none and @served.all(it => it.is_right()) { result == 0 }

  worth(@drawer) - @expected()
}

// The open sale, or else the one that has just finished.
pub fn Till.latest_sale(self) -> Sale? {
  claim if @sale is not none { result == @sale }
  claim if @just_served() is some(served) { result == served.sale }

  if @sale is none { @served.last()?.sale } else { @sale }
}

// This is none once another sale has opened.
pub fn Till.just_served(self) -> Served? {
  claim (result is none) == (@sale is not none or @served.is_empty())

  if @sale is none { @served.last() } else { none }
}
