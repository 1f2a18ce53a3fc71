import ./floats { float_for }

fn learner_with(rounding: [Mark], dollar: [Mark], extra: [Mark], count: [Mark]) -> Learner {
  var learner = Learner {}
  for mark in rounding { learner.record(:rounding, mark) }
  for mark in dollar { learner.record(:dollar, mark) }
  for mark in extra { learner.record(:extra, mark) }
  for mark in count { learner.record(:count, mark) }
  learner
}

fn plans(learner: Learner) -> List<Plan> {
  var rng = random.new(1)
  List.filled_by(300, _ => learner.plan(float_for(1).pieces(), edit rng))
}

const three_clean: List<Mark> = [:clean, :clean, :clean]

test "standing follows her latest marks" {
  learner = learner_with(three_clean, three_clean + [:stumble], [:clean], three_clean)
  expect Skill.all.map(skill => learner.standing(skill)) == [:solid, :shaky, :improving, :solid]
  expect learner.weakest() == :dollar
  expect Learner {}.standing(:extra) == :unseen
  expect learner_with(three_clean, three_clean, three_clean, three_clean).weakest() is none
  expect learner_with(three_clean, three_clean, three_clean, []).weakest() == :count
}

test "old marks are forgotten" {
  learner = learner_with([Mark.stumble] + List.filled(8, Mark.clean), [], [], [])
  expect learner.recent(:rounding) == List.filled(8, Mark.clean)
}

test "a stumble is tried again before anything new" {
  expect plans(learner_with([:clean], [], [], []))
    .all(it => it == Plan { skill: :dollar, reason: :first_look })
  expect plans(learner_with([:clean], [], [:stumble], []))
    .all(it => it == Plan { skill: :extra, reason: :second_try })
}

test "a shaky skill comes up most, and solid ones come up harder" {
  chosen = plans(learner_with(three_clean, [:wobble, :wobble], three_clean, three_clean))
  expect chosen.count(it => it.skill == :dollar) > 180
  expect Skill.all.all(skill => chosen.any(it => it.skill == skill))
  expect chosen.all(it => it.reason == if it.skill == :dollar { :practice } else { :stretch })
}
