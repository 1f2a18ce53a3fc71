// The moves that make up a count, and the second thoughts that they show.
import ./count { Calls, Count }
import ./money { Piece }
import ./till { Till }

// What she can do while a customer waits for change.
pub type Move = call(cents: Int) | pick_up(Piece) | put_back(position: Int) | start_again

pub fn Move.play(self, edit till: Till, edit calls: Calls) {
  sale = till.sale else return
  match self {
    :call(cents) => calls.answer(sale, cents)
    :pick_up(piece) => till.pick_up(piece)
    :put_back(position) => if 0 <= position < till.mat.size { till.put_back(position) }
    :start_again => {
      till.put_all_back()
      calls = Calls {}
    }
  }
}

// If the move went back on her count, the count as it stood `before` is added to those `abandoned`.
// Several pieces put back in a row are one second thought, so only the first is kept.
pub fn Move.note_second_thought(
  self,
  before: Count,
  edit abandoned: List<Count>,
  edit is_backing_up: Bool,
) {
  goes_back = self is :put_back(_) | :start_again
  if goes_back and not is_backing_up { abandoned.push(before) }
  is_backing_up = goes_back
}

pub spec fn mat_after(move: Move, till: Till) -> [Piece] {
  match move {
    :pick_up(piece) if till.drawer.has(piece) => till.mat + [piece]
    :put_back(position) if 0 <= position < till.mat.size => till.mat.without(position)
    :start_again => []
    else => till.mat
  }
}
