test "totals that end in 1, 2, 6 or 7 go down, and those in 3, 4, 8 or 9 go up" {
  rounded = List.filled_by(11, cents => round_to_five(1990 + cents))
  expect rounded == [1990, 1990, 1990, 1995, 1995, 1995, 1995, 1995, 2000, 2000, 2000]
}

test "each piece is worth what its label says" {
  for piece in Piece.all { expect spoken(piece.cents) == piece.label }
}

expect fewest_pieces(0).is_empty()
expect fewest_pieces(945).map(piece => piece.cents) == [500, 200, 200, 20, 20, 5]

expect [0, 5, 1705, -35, 123456].map(dollars) == ["$0.00", "$0.05", "$17.05", "−$0.35", "$1,234.56"]
expect [5, 0, -100].map(signed_dollars) == ["+$0.05", "$0.00", "−$1.00"]
expect [0, 35, 200, 235].map(spoken) == ["$0", "35c", "$2", "$2.35"]
