// The open drawer, with a slot for each note and a cup for each coin.
import ../rules/money { Piece, how_many }
import ../session
import ./cash { Cash }

const running_low = 2

// Where each piece lies in its slot, in ems from the middle. Any more than these aren't drawn.
const coin_places = [
  (0.0, 0.0), (-1.3, 0.5), (1.3, -0.4), (-1.0, -0.7), (1.1, 0.7),
  (0.2, -0.9), (-0.2, 0.9), (-1.8, -0.1), (1.8, 0.2),
]

const note_places = [(0.0, 0.0), (0.2, -0.1), (-0.2, 0.1), (0.4, -0.2), (-0.4, 0.2), (0.6, -0.3)]

pub view Drawer(pieces: [Piece]) {
  <section class="drawer" aria-label="Cash drawer">
    <div class="notes">
      for piece in Piece.all.filter(it => it.is_note()) {
        <Slot piece={piece} left={how_many(pieces, piece)}/>
      }
    </div>
    <div class="coins">
      for piece in Piece.all.filter(it => not it.is_note()) {
        <Slot piece={piece} left={how_many(pieces, piece)}/>
      }
    </div>
  </section>
}

view Slot(piece: Piece, left: Int) {
  places = if piece.is_note() { note_places[..] } else { coin_places[..] }
  stock = if left == 0 { "none left" } else { "{left} left" }

  // An empty slot isn't `disabled`, so that it keeps the focus when its last piece is taken.
  <button
    class="plain slot"
    aria-label="Take {piece.label}"
    aria-describedby="stock-{piece.name}"
    aria-disabled={left == 0}
    on.click={session.make(:pick_up(piece))}
  >
    <span class="heap" aria-hidden="true">
      if left == 0 { <span class="bare">{piece.label}</span> }
      for index in reverse 0..min(left, places.size) {
        (x, y) = places[index]
        <Cash piece={piece} class="lying" style.translate="{x}em {y}em"/>
      }
    </span>
    <span id="stock-{piece.name}" class="stock" class.low={left <= running_low}>{stock}</span>
  </button>
}
