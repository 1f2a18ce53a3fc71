fn crew_of(first: Str, others: [Text]) -> Crew {
  var crew = Crew(Drill())
  crew.rename(1, first)
  for name in others { crew.add(name) }
  crew
}

fn names(crew: Crew) -> List<Text> { crew.trainees.map(it => it.name) }

test "a name is refused for a new trainee and for an old one alike" {
  var crew = crew_of("Zoë", ["Bo"])
  (typed, refusal) = each(
    ("", Refusal.no_name),
    (" \u{a0}\t", Refusal.no_name),
    ("abcdefghijklmnopqrstu", Refusal.long_name),
    (" ZOË ", Refusal.name_taken),
    ("zoe\u{308}", Refusal.name_taken),
    ("zoe\u{200b}\u{308}", Refusal.name_taken),
    ("\u{200b}".repeat(21), Refusal.no_name),
  )
  before = copy crew
  expect crew.add(typed) fails refused and refused == refusal
  expect crew.rename(2, typed) fails refused and refused == refusal
  expect crew == before
}

test "a name's length is in characters, without the spaces at its ends" {
  name = each("a", "abcdefghijklmnopqrst", "é".repeat(20), "e\u{301}".repeat(20))
  expect names(crew_of("Tess", ["  {name}  "])) == ["Tess", name]
}

test "a run of spaces counts as one character, and a joined emoji is kept whole" {
  (typed, kept) = each(
    ("abcdefghij \u{a0} klmnopqrs", "abcdefghij klmnopqrs"),
    ("Jo \u{1f469}\u{200d}\u{1f33e}", "Jo \u{1f469}\u{200d}\u{1f33e}"),
  )
  expect names(crew_of("Tess", [typed])) == ["Tess", kept]
}

test "there's room for twelve, and for another once someone has gone" {
  var crew = crew_of("Tess", List.filled_by(11, index => "Hand {index}"))
  expect crew.add("Bo") fails Refusal.crew_full
  crew.remove(1)
  crew.add("Bo")
  expect crew.trainees.size == 12 and crew.at_the_till().name == "Bo"
}

test "a newcomer isn't taken for someone who has gone" {
  var crew = crew_of("Ana", ["Bo"])
  crew.choose(1)
  crew.remove(2)
  crew.add("Bo")
  before = copy crew
  crew.work_as(2, it => it.make(:pick_up(:five_cents)))
  crew.rename(2, "Cy")
  crew.choose(2)
  crew.remove(2)
  expect crew == before
}

type Id = Int where 1 <= it <= 4
type Name = ana | bo | cy
type Step = add(Name) | rename(Id, Name) | choose(Id) | remove(Id) | pick_up(Id)
type Steps = List<Step> where it.size <= 20

test "whatever is done, each trainee has just her own moves, and the crew reads back" (
  steps: Steps,
) {
  var crew = Crew(Drill()), coins = Map<Int, Int>()
  for step in steps {
    match step {
      :add(name) => crew.add(name.name) catch _ {}
      :rename(id, name) => crew.rename(id, name.name.upper_ascii()) catch _ {}
      :choose(id) => crew.choose(id)
      :remove(id) => crew.remove(id)
      :pick_up(id) => {
        if crew.at_the_till().id == id { coins.get_or_insert(id, 0) += 1 }
        crew.work_as(id, it => it.make(:pick_up(:five_cents)))
      }
    }

    // The first float has nine 5c coins.
    expect crew.trainees.all(it => it.drill.shift.till.mat.size == min(coins.get(it.id) else 0, 9))
    expect Set.of(names(crew).map(it => it.lower_ascii())).size == crew.trainees.size
  }

  expect json.try_decode<Crew>(json.encode(crew)) == crew
}

// What a name can be typed with, and what a reader makes of each, ignoring capitals.
table Key           | typed: Str | seen: Str {
  small_a           | "a"        | "a"
  capital_a         | "A"        | "a"
  small_b           | "b"        | "b"
  space             | " "        | " "
  tab               | "\t"       | " "
  no_break_space    | "\u{a0}"   | " "
  wide_space        | "\u{3000}" | " "
  blank_braille     | "\u{2800}" | " "
  zero_width_space  | "\u{200b}" | ""
  soft_hyphen       | "\u{ad}"   | ""
  byte_order_mark   | "\u{feff}" | ""
  direction_mark    | "\u{200e}" | ""
  variation         | "\u{fe0f}" | ""
  hangul_filler     | "\u{3164}" | ""
  control           | "\u{1}"    | ""
  annotation_anchor | "\u{fff9}" | ""
  missing_object    | "\u{fffc}" | ""
}

const pair = crew_of("Tess", ["Zed"]) catch _ { panic("both names are good") }

type Typing = List<Key> where it.size <= 8

fn as_typed(keys: [Key]) -> Text { keys.map(it => it.typed).join("") }

fn as_seen(keys: [Key]) -> Text { keys.map(it => it.seen).join("").words().list().join(" ") }

test "a name is refused just if it looks blank or like another, however either is typed" (
  first: Typing,
  second: Typing,
  is_renaming: Bool,
) {
  // The other name was saved as it was typed, as an older page would have.
  var crew = copy pair
  crew.trainees[0].name = as_typed(first)
  var refusal: Refusal? = none
  {
    if is_renaming { crew.rename(2, as_typed(second)) } else { crew.add(as_typed(second)) }
  } catch refused {
    refusal = refused
  }

  if as_seen(second) == "" {
    expect refusal == :no_name
  } else if as_seen(second) == as_seen(first) {
    expect refusal == :name_taken
  } else {
    // With its invisible characters taken out, what's kept is just what a reader sees.
    var kept = crew.at_the_till().name.lower_ascii()
    for key in Key.all.filter(it => it.seen == "") { kept = kept.replace(key.typed, "") }
    expect refusal is none and kept == as_seen(second)
  }
}
