// Australian notes and coins, and the rounding of cash totals. Every amount is in cents.
import json { Json }

pub const dollar = 100

// The rows go from the smallest to the largest.
pub table Piece   | cents: Int | label: Str {
  five_cents      | 5          | "5c"
  ten_cents       | 10         | "10c"
  twenty_cents    | 20         | "20c"
  fifty_cents     | 50         | "50c"
  one_dollar      | 100        | "$1"
  two_dollars     | 200        | "$2"
  five_dollars    | 500        | "$5"
  ten_dollars     | 1000       | "$10"
  twenty_dollars  | 2000       | "$20"
  fifty_dollars   | 5000       | "$50"
  hundred_dollars | 10000      | "$100"
}

pub Piece is Json

pub fn Piece.is_silver(self) -> Bool { @cents < dollar }

pub fn Piece.is_note(self) -> Bool { @cents >= 5 * dollar }

pub fn Piece.is_big_note(self) -> Bool {
  claim result == (self is :fifty_dollars | :hundred_dollars)

  @cents >= 50 * dollar
}

pub fn worth(pieces: [Piece]) -> Int { pieces.sum(piece => piece.cents) }

pub fn how_many(pieces: [Piece], kind: Piece) -> Int { pieces.count(piece => piece == kind) }

pub fn round_to_five(cents: Int) -> Int {
  // Only the nearest multiple of five is within two cents.
  claim result % 5 == 0 and -2 <= result - cents <= 2

  (cents + 2).floor_div(5) * 5
}

// The way to make an amount when nothing has run out, with the largest piece first.
pub fn fewest_pieces(amount: Int) -> List<Piece> {
  require amount >= 0 and amount % 5 == 0
  claim worth(result) == amount

  var pieces = List<Piece>(), left = amount
  while left > 0 {
    invariant left >= 0 and left % 5 == 0 and worth(pieces) + left == amount

    piece = Piece.all.last_where(kind => kind.cents <= left) else panic("5c always fits")
    pieces.push(piece)
    left -= piece.cents
  }

  pieces
}

// An amount as it's written on a docket, such as $0.35.
pub fn dollars(cents: Int) -> Text {
  sign = if cents < 0 { "−" } else { "" }
  "{sign}${(cents.abs() / dollar).with_commas()}.{(cents.abs() % dollar).zero_pad(2)}"
}

// A gain or a loss, such as +$0.35.
pub fn signed_dollars(cents: Int) -> Text {
  if cents > 0 { "+{dollars(cents)}" } else { dollars(cents) }
}

// An amount as it's said, such as 35c, $2 or $2.35.
pub fn spoken(cents: Int) -> Text {
  if 0 < cents < dollar { return "{cents}c" }
  if cents >= 0 and cents % dollar == 0 { "${cents / dollar}" } else { dollars(cents) }
}
