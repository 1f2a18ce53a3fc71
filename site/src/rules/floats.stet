// What's in the drawer when a shift starts. Something is always short.
import ./money { Piece }

pub data Float { out_of: Piece, low_on: Piece, excuse: Text }

const floats: List<Float> = [
  Float { out_of: :fifty_cents, low_on: :two_dollars, excuse: "The bank run’s not till Thursday." },
  Float { out_of: :ten_cents, low_on: :five_dollars, excuse: "A school bus cleaned us out." },
  Float { out_of: :one_dollar, low_on: :twenty_cents, excuse: "The showers have eaten the coins." },
  Float { out_of: :twenty_cents, low_on: :ten_dollars, excuse: "The road to town’s under water." },
  Float { out_of: :five_dollars, low_on: :five_cents, excuse: "The rodeo crowd’s been through." },
]

table usual_stock(piece: Piece) -> Int {
  :five_cents or :ten_cents or :twenty_cents    => 9
  :fifty_cents or :five_dollars or :ten_dollars => 5
  :one_dollar or :two_dollars                   => 8
  :twenty_dollars                               => 3
  :fifty_dollars                                => 1
  :hundred_dollars                              => 0
}

// Shifts are numbered from 1, and take the floats in turn.
pub fn float_for(shift_number: Int) -> Float { floats[(shift_number - 1).floor_mod(floats.size)] }

pub fn Float.pieces(self) -> List<Piece> {
  Piece.all.flat_map(piece => List.filled(@stock(piece), piece))
}

fn Float.stock(self, piece: Piece) -> Int {
  if piece == @out_of { 0 } else if piece == @low_on { 2 } else { usual_stock(piece) }
}
