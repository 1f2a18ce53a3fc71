// What's pinned up beside the till: the boss's note, and how the trainee is going.
import icons { Icon }
import ../rules/advice { balance, next_step, test_result, why_chosen }
import ../rules/drill { Drill, ShiftResult }
import ../rules/floats { float_for }
import ../rules/learner { Learner, Standing, marks_kept }
import ../rules/money { Piece }
import ../rules/shift { customers_a_shift }
import ../rules/skills { Mark, Skill }

pub view Noticeboard(drill: Drill) {
  <aside>
    <BossNote shift_number={drill.shift.number}/>
    <section class="paper">
      <h2 class="caption">"How you’re going"</h2>
      for skill in Skill.all { <SkillCard skill={skill} learner={drill.learner}/> }
      if outlook(drill) is some(sentence) { <p class="outlook">{sentence}</p> }
    </section>
    if not drill.results.is_empty() { <EarlierShifts results={drill.results}/> }
  </aside>
}

fn outlook(drill: Drill) -> Text? {
  shift = drill.shift
  if shift.is_unfinished_test() { return none }
  if shift.is_test() { return test_result(shift.till) }
  if shift.stage() != :cashed_up { return why_chosen(shift.visit.plan, try shift.till.sale) }
  next_step(shift.till, drill.learner, drill.counts_aloud())
}

fn plural(piece: Piece) -> Text {
  if piece.is_note() { "{piece.label} notes" } else { "{piece.label} coins" }
}

view BossNote(shift_number: Int) {
  float = float_for(shift_number)

  <section class="paper boss" aria-label="A note from Bev">
    <p>"Register’s down, so count the change back by hand."</p>
    <p>
      "{float.excuse} The float has "
      <b>"no {plural(float.out_of)}"</b>
      " and "
      <b>"hardly any {plural(float.low_on)}"</b> "."
    </p>
    <p class="signature">"Bev"</p>
  </section>
}

view SkillCard(skill: Skill, learner: Learner) {
  marks = learner.recent(skill)

  <div class="skill" id="skill-{skill.name}">
    <h3>{skill.title}</h3>
    <StandingLabel standing={learner.standing(skill)}/>
    <div class="marks">
      for index, mark in marks key index { <MarkDot mark={mark}/> }
      for index in marks.size..marks_kept key index { <span class="dot"></span> }
    </div>
  </div>
}

pub view StandingLabel(standing: Standing) {
  <span class="standing standing-{standing.name}">{standing.label}</span>
}

view MarkDot(mark: Mark) {
  <span class="dot mark-{mark.name}" role="img" aria-label={mark.name}>
    match mark {
      :clean => <Icon name={icons.check}/>
      :wobble => <Icon name={icons.undo_2}/>
      :stumble => <Icon name={icons.x}/>
    }
  </span>
}

view EarlierShifts(results: [ShiftResult]) {
  <section class="paper earlier">
    <h2 class="caption">"Earlier shifts"</h2>
    <ol>
      for earlier in results {
        <li value={earlier.number}>
          if earlier.is_test { "Till test: " }
          "{earlier.sales_right} of {customers_a_shift} right, {balance(earlier.discrepancy)}"
        </li>
      }
    </ol>
  </section>
}
