// The page's state. It's saved in the browser at every move, and shared by all its tabs.
import storage
import ./rules/drill { Drill }
import ./rules/shift { Move }
import ./sounds

live saved = storage.slot("counting-back.drill", Drill())

pub live shift = @saved.value.shift
pub live learner = @saved.value.learner
pub live results = @saved.value.results

pub fn make(move: Move) {
  pieces_before = @shift.till.mat.size
  @saved.change(it => it.shift.make(move))
  if move is :pick_up(piece) and @shift.till.mat.size > pieces_before { sounds.lay_down(piece) }
}

pub fn hand_over() {
  if @shift.stage() != :counting { return }
  @saved.change(it => it.hand_over())
  if @shift.till.just_served() is some(served) { sounds.verdict(served.is_right()) }
}

pub fn move_on() {
  seed = fresh_seed()
  @saved.change(it => it.move_on(seed))
}

pub fn start_next_shift() {
  seed = fresh_seed()
  @saved.change(it => it.start_next_shift(seed))
}

pub fn start_over() { @saved.set(Drill()) }

fn fresh_seed() -> Int { Random.below(1_000_000_000) }
