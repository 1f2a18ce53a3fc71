// The page's state. It's saved in the browser at every move, and shared by all its tabs.
import storage
import ./old_saves { crew_of_one, read_crew }
import ./rules/drill { Drill }
import ./rules/moves { Move }
import ./sounds

// Saves are found under this name, which is from when it held one trainee's drill.
const crew_key = "counting-back.drill"

live saved = storage.slot(
  crew_key,
  crew_of_one(Drill(), old_saves.was_aloud),
  from_text: read_crew(_, old_saves.was_aloud),
)

pub live trainees = @saved.value.trainees
pub live trainee = @saved.value.at_the_till()
pub live drill = @trainee.drill
pub live shift = @drill.shift

// Her first move gives the slot a value, which ends this even if the browser can't save it.
pub live has_lost_progress = @saved.is_unreadable and @saved.found is none

// Another tab may have moved on before this one has heard. A press then only brings this one up to
// date, since it was meant for the trainee and the sale on the screen.
fn change_if_shown(make_change: pure fn(edit Drill)) {
  shown = copy @shift
  change_if_at_the_till(it => if it.shift.is_on_same_sale_as(shown) { make_change(edit it) })
}

fn change_if_at_the_till(make_change: pure fn(edit Drill)) {
  id = @trainee.id
  @saved.change(crew => crew.work_as(id, make_change))
}

// Catching up can bring another trainee to the screen, and her mat or verdict mustn't be sounded.
fn change_and_sound(make_change: pure fn(edit Drill), sound_outcome: fn()) {
  id = @trainee.id
  change_if_shown(make_change)
  if @trainee.id == id { sound_outcome() }
}

pub fn set_counts_aloud(is_on: Bool) { change_if_at_the_till(it => it.set_counts_aloud(is_on)) }

pub fn make(move: Move) {
  pieces_before = @shift.till.mat.size
  change_and_sound(
    it => it.make(move),
    () => {
      // An empty slot is silent.
      if move is :pick_up(piece) and @shift.till.mat.size > pieces_before { sounds.lay_down(piece) }
    },
  )
}

pub fn drop_in_safe() { change_if_shown(it => it.drop_in_safe()) }

pub fn hand_over() {
  if @shift.stage() != :counting { return }
  pile_shown = copy @shift.till.mat
  change_and_sound(
    it => if it.shift.till.mat == pile_shown { it.hand_over() },
    () => {
      if @shift.till.just_served() is some(served) { sounds.verdict(@shift.seems_right(served)) }
    },
  )
}

pub fn move_on() {
  seed = fresh_seed()
  change_if_shown(it => it.move_on(seed))
}

pub fn start_next_shift(is_test: Bool = false) {
  seed = fresh_seed()
  change_if_shown(it => it.start_next_shift(seed, is_test: is_test))
}

pub fn choose(id: Int) { @saved.change(crew => crew.choose(id)) }

pub fn add_trainee(typed: Str) { @saved.change(crew => crew.add(typed)) }

pub fn rename(id: Int, typed: Str) { @saved.change(crew => crew.rename(id, typed)) }

pub fn remove(id: Int) { @saved.change(crew => crew.remove(id)) }

fn fresh_seed() -> Int { Random.below(1_000_000_000) }
