import ./samples { pieces }

expect find_change(0, []) == pieces([])
expect find_change(215, pieces([200, 100, 100, 10, 5, 5, 5])) == pieces([5, 10, 200])
expect find_change(60, pieces([50, 20, 20, 20])) == pieces([20, 20, 20])
expect find_change(30, pieces([50, 20, 20, 5])) is none

test "change is found whenever some of the drawer makes it" (choices: List<(Piece, Bool)>) {
  drawer = choices.map(choice => choice.0)
  amount = choices.sum(((piece, is_used)) => if is_used { piece.cents } else { 0 })
  expect find_change(amount, drawer) is not none
}

test "a hopeless search of a full drawer ends quickly" {
  without_five_cents = Piece.all[1..].flat_map(piece => List.filled(100, piece))
  expect find_change(9995, without_five_cents) is none
}
