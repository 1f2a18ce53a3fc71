// The page's state. It's saved in the browser at every move, and shared by all its tabs.
import storage
import ./rules/drill { Drill }
import ./rules/shift { Move }
import ./settings
import ./sounds

const drill_key = "counting-back.drill"

live saved = storage.slot(drill_key, Drill())

pub live shift = @saved.value.shift
pub live learner = @saved.value.learner
pub live results = @saved.value.results

// Her first move gives the slot a value, which ends this even if the browser can't save it.
pub live has_lost_progress = @saved.is_unreadable and @saved.found is none

// Another tab may have moved on before this one has heard. A press then only brings this one up to
// date, since it was meant for the sale on the screen.
fn change_if_shown(make_change: pure fn(edit Drill)) {
  shown = copy @shift
  @saved.change(it => if it.shift.is_on_same_sale_as(shown) { make_change(edit it) })
}

pub fn make(move: Move) {
  pieces_before = @shift.till.mat.size
  change_if_shown(it => it.shift.make(move))
  if move is :pick_up(piece) and @shift.till.mat.size > pieces_before { sounds.lay_down(piece) }
}

pub fn hand_over() {
  if @shift.stage() != :counting { return }
  pile = copy @shift.till.mat
  change_if_shown(it => if it.shift.till.mat == pile { it.hand_over() })
  if @shift.till.just_served() is some(served) { sounds.verdict(served.is_right()) }
}

pub fn move_on() {
  seed = fresh_seed()
  change_if_shown(it => it.move_on(seed))
}

pub fn start_next_shift() {
  seed = fresh_seed()
  change_if_shown(it => it.start_next_shift(seed))
}

pub fn start_over() {
  @saved.set(Drill())

  // A slot doesn't save its default over text that it can't read.
  if @saved.is_unreadable { _ = Storage.set(:local, drill_key, none) }

  // A beginner needs the questions and the figures, whatever the last trainee chose.
  settings.set_counts_aloud(true)
}

fn fresh_seed() -> Int { Random.below(1_000_000_000) }
