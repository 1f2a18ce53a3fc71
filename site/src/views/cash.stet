// A note or a coin. Its size follows the font size of whatever holds it.
import ../rules/money { Piece }

pub view Cash(piece: Piece, ...span) {
  kind: Literal = if piece.is_note() { "note" } else { "coin" }
  <span class="cash cash-{kind} cash-{piece.name}" ...>
    <span class="face">{piece.label}</span>
  </span>
}
