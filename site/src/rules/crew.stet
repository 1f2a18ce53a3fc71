// The trainees who share the till. This is everything that's kept from one visit to the next.
import json { Json }
import unicode
import ./drill { Drill }
import ./names { as_read, tidied }

pub const largest_crew = 12
pub const longest_name = 20

// No `id` is used twice, so a tab that has fallen behind can't take a newcomer for someone who's
// gone.
pub data Trainee { key id: Int, name: Text, drill: Drill }
pub Trainee is Json

pub table Refusal | reason: Str {
  no_name         | "A name needs at least one character, apart from spaces."
  long_name       | "A name can’t have more than 20 characters."
  name_taken      | "Someone else in the crew already has that name."
  crew_full       | "There’s only room for twelve. Remove someone first."
}

type Trainees = List<Trainee> where it.size <= largest_crew

// `trainees` are in the order added, and `on_duty` is the position of the one at the till.
pub type Crew { pub readonly trainees: Trainees, on_duty: Int, next_id: Int }
  claim 0 <= @on_duty < @trainees.size
  claim every trainee in @trainees { trainee.id < @next_id }
  claim every later in 0..@trainees.size {
    every earlier in 0..later { @trainees[earlier].id < @trainees[later].id }
  }
  // Only the trainee at the till can have her progress changed.
  claim every method except [remove] {
    every position, trainee in old @trainees {
      @trainees.get(position) is some(now)
        and now.id == trainee.id
        and (position == old @on_duty or identical(now.drill, trainee.drill))
    }
  }
  // No new name is blank or matches another. One that an older page saved may be either.
  claim every method {
    every trainee in @trainees {
      stands_out(trainee.name, trainee.id, @trainees)
        or any was in old @trainees { was.id == trainee.id and was.name == trainee.name }
    }
  }

pub Crew is Json

pub fn Crew.new(take drill: Drill) -> Crew {
  claim result.trainees.size == 1 and result.at_the_till().name == "Trainee"
  claim identical(result.at_the_till().drill, drill)

  Crew { trainees: [Trainee { id: 1, name: "Trainee", drill }], on_duty: 0, next_id: 2 }
}

pub fn Crew.at_the_till(self) -> read Trainee { @trainees[@on_duty] }

fn Crew.position_of(self, id: Int) -> Int? { @trainees.find_where(it => it.id == id) }

// Every move at the till comes through here. It does nothing if someone else is there by now.
pub fn Crew.work_as(edit self, id: Int, make_change: pure fn(edit Drill)) {
  claim every position, trainee in old @trainees {
    trainee.id == id or identical(@trainees[position], trainee)
  }

  claim @trainees.size == old @trainees.size and @at_the_till().id == old @at_the_till().id
  claim if old @at_the_till().id != id { identical(self, old self) }

  if @at_the_till().id == id { make_change(edit @trainees[@on_duty].drill) }
}

// This, `rename` and `remove` do nothing for someone who has already been removed.
pub fn Crew.choose(edit self, id: Int) {
  claim identical(@trainees, old @trainees)
  claim if @trainees.any(it => it.id == id) {
    @at_the_till().id == id
  } else {
    identical(self, old self)
  }

  @on_duty = @position_of(id) else return
}

pub fn Crew.add(edit self, typed: Str) {
  claim succeeds == (old @trainees.size < 12 and (old self).accepts_name(typed, none))
  claim if fails {
    identical(self, old self)
  } else {
    identical(@trainees, old @trainees + [@at_the_till()]) and @at_the_till().name == tidied(typed)
  }

  if @trainees.size == largest_crew { fail Refusal.crew_full }
  name = @checked_name(typed, none)
  @trainees.push(Trainee { id: @next_id, name, drill: Drill() })
  @on_duty = @trainees.size - 1
  @next_id += 1
}

pub fn Crew.rename(edit self, id: Int, typed: Str) {
  claim if old @trainees.any(it => it.id == id) { succeeds == (old self).accepts_name(typed, id) }

  claim @trainees.size == old @trainees.size and @at_the_till().id == old @at_the_till().id
  claim every position, trainee in old @trainees {
    identical(@trainees[position].drill, trainee.drill)
      and @trainees[position].name
        == if succeeds and trainee.id == id { tidied(typed) } else { trainee.name }
  }

  position = @position_of(id) else return
  @trainees[position].name = @checked_name(typed, id)
}

spec fn Crew.accepts_name(self, typed: Str, own_id: Int?) -> Bool {
  name = tidied(typed)
  unicode.grapheme_count(name) <= 20 and stands_out(name, own_id, @trainees)
}

// The name doesn't read as blank, or as anyone else's.
spec fn stands_out(name: Str, own_id: Int?, trainees: [Trainee]) -> Bool {
  not as_read(name).is_empty()
    and every other in trainees { other.id == own_id or as_read(other.name) != as_read(name) }
}

fn Crew.checked_name(self, typed: Str, own_id: Int?) -> Text {
  name = tidied(typed)
  reading = as_read(name)
  if reading.is_empty() { fail Refusal.no_name }
  if unicode.grapheme_count(name) > longest_name { fail Refusal.long_name }
  if @trainees.any(it => it.id != own_id and as_read(it.name) == reading) {
    fail Refusal.name_taken
  }

  name
}

// The trainee at the till can't be removed.
pub fn Crew.remove(edit self, id: Int) {
  claim identical(@at_the_till(), old @at_the_till())
  claim match old @trainees.find_where(it => it.id == id) {
    some(position) if id != old @at_the_till().id =>
      identical(@trainees, old @trainees.without(position))
    else => identical(self, old self)
  }

  position = @position_of(id) else return
  if position == @on_duty { return }
  _ = @trainees.remove(position)
  if position < @on_duty { @on_duty -= 1 }
}
