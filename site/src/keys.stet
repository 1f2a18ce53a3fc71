// Working the till from the keyboard.
import widgets/shortcuts { Command, Keys, Listener }
import ./rules/money { Piece }
import ./session

pub type Shortcut = pick_up(Piece) | put_back_last | hand_over

table key_for(piece: Piece) -> Keys {
  :five_cents      => "1"
  :ten_cents       => "2"
  :twenty_cents    => "3"
  :fifty_cents     => "4"
  :one_dollar      => "5"
  :two_dollars     => "6"
  :five_dollars    => "q"
  :ten_dollars     => "w"
  :twenty_dollars  => "e"
  :fifty_dollars   => "r"
  :hundred_dollars => "t"
}

pub const commands: List<Command<Shortcut>> = Piece.all.map(pick_up_command) + [
  Command { id: :put_back_last, label: "Put one back", keys: "backspace" },
  Command { id: :hand_over, label: "Hand it over", keys: "h" },
]

fn pick_up_command(piece: Piece) -> Command<Shortcut> {
  Command { id: :pick_up(piece), label: "Take {piece.label}", keys: key_for(piece) }
}

var listener = Listener()

pub fn press(event: KeyEvent) {
  // A key that's held down mustn't empty its slot.
  if event.repeat { return }
  shortcut = @listener.press(event, commands) else return
  match shortcut {
    :pick_up(piece) => session.make(:pick_up(piece))
    :put_back_last => session.make(:put_back(session.shift.till.mat.size - 1))
    :hand_over => session.hand_over()
  }
}
