// What the page knows about the trainee, and what it has her practise next.
import json { Json }
import random { Rng }
import ./money { Piece }
import ./skills { Mark, Skill }
import ./standby { allows, standby_sale }

pub const marks_kept = 8

// Confidence runs from 0 to 100. From the start, two clean sales bring harder customers, and
// three make a skill solid.
const first_confidence = 40
const improving_confidence = 55
const harder_confidence = 70
const solid_confidence = 80

pub table Standing | label: Str {
  unseen           | "Not seen yet"
  shaky            | "Shaky"
  improving        | "Getting there"
  solid            | "Solid"
}

// Each skill's latest marks, oldest first.
pub data Learner { marks: Map<Skill, List<Mark>> = Map() }
pub Learner is Json

pub fn Learner.recent(self, skill: Skill) -> List<Mark> { @marks.get(skill) else [] }

pub spec fn Learner.last_stumbled_on(self, skill: Skill) -> Bool {
  @recent(skill).last() == :stumble
}

// A stumble that she hasn't made up for decides the plan, and nothing else is called a second try.
pub spec fn Learner.is_followed_by(self, plan: Plan) -> Bool {
  if any skill in Skill.all { @last_stumbled_on(skill) } {
    plan.reason == :second_try and @last_stumbled_on(plan.skill)
  } else {
    plan.reason != :second_try
  }
}

pub spec fn Learner.can_try_again_from(self, drawer: [Piece]) -> Bool {
  any skill in Skill.all { @last_stumbled_on(skill) and allows(drawer, skill) }
}

pub fn Learner.record(edit self, skill: Skill, mark: Mark) {
  claim @recent(skill).last() == mark
  claim every other: Skill { other == skill or @recent(other) == (old self).recent(other) }

  edit recent = @marks.get_or_insert(skill, [])
  recent.push(mark)
  if recent.size > marks_kept { _ = recent.remove(0) }
}

table score(mark: Mark) -> Int {
  :clean   => 100
  :wobble  => 30
  :stumble => 0
}

// Each mark pulls confidence a third of the way to its score, so the latest count for most.
fn Learner.confidence(self, skill: Skill) -> Int {
  var level = first_confidence
  for mark in @recent(skill) { level = (2 * level + score(mark)) / 3 }
  level
}

pub fn Learner.standing(self, skill: Skill) -> Standing {
  if @recent(skill).is_empty() { return :unseen }
  level = @confidence(skill)
  if level >= solid_confidence { return :solid }
  if level >= improving_confidence { :improving } else { :shaky }
}

// This is none once every skill is solid.
pub fn Learner.weakest(self) -> Skill? {
  Skill.all.filter(skill => @standing(skill) != :solid).min_by(skill => @confidence(skill))
}

pub type Reason = first_look | second_try | practice | stretch
pub Reason is Json

// The skill that a customer's sale is meant to call for, and why. Only a `stretch` should be hard.
pub data Plan { skill: Skill, reason: Reason }
pub Plan is Json

// A skill that she last stumbled on comes first, and then one that she hasn't met. Otherwise any
// can come up, and the shakier it is the likelier.
pub fn Learner.plan(self, drawer: [Piece], edit rng: Rng) -> Plan {
  claim @is_followed_by(result)
  claim if @can_try_again_from(drawer) { allows(drawer, result.skill) }

  stumbled = Skill.all.filter(skill => @recent(skill).last() == :stumble)
  allowed = stumbled.filter(skill => standby_sale(skill, drawer) is not none)
  if rng.choice(allowed) is some(skill) { return Plan { skill, reason: :second_try } }

  // No sale can suit this plan, so she'll get an ordinary customer.
  if stumbled.first() is some(skill) { return Plan { skill, reason: :second_try } }
  if Skill.all.first_where(skill => @recent(skill).is_empty()) is some(skill) {
    return Plan { skill, reason: :first_look }
  }

  weights = Skill.all.map(skill => F64((120 - @confidence(skill)).pow(2)))
  skill = Skill.all[rng.weighted(weights) else panic("every weight is positive")]
  Plan { skill, reason: if @confidence(skill) >= harder_confidence { :stretch } else { :practice } }
}
