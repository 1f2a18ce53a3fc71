// Adds what a sale showed to the trainee's marks.
import ./count { Calls }
import ./learner { Learner }
import ./money { worth }
import ./sale { Sale }
import ./skills { Skill }
import ./slips { Reading }
import ./till { Served }
import ./visits { Visit }

pub fn record_marks(edit learner: Learner, visit: Visit, served: Served) {
  claim every skill: Skill {
    match visit.reading.mark(skill, served, visit.calls) {
      some(mark) => learner.recent(skill).last() == mark
      none => learner.recent(skill) == (old learner).recent(skill)
    }
  }

  for skill in Skill.all {
    if visit.reading.mark(skill, served, visit.calls) is some(mark) { learner.record(skill, mark) }
  }
}

// The sale has a stumble exactly if its change was wrong. Only keeping count can be blamed in a
// sale that didn't call for it.
pub spec fn blamed_fairly(served: Served, reading: Reading) -> Bool {
  reading.stumbles.is_empty() == (worth(served.given) == served.sale.change)
    and every skill: Skill {
      if reading.stumbled_on(skill) { skill == :count or skill.is_needed_for(served.sale) }
    }
}

// Each skill that she stumbled on has that as its latest mark, and no other skill has gained one.
pub spec fn recorded_stumbles(reading: Reading, before: Learner, after: Learner) -> Bool {
  every skill: Skill {
    if reading.stumbled_on(skill) {
      after.last_stumbled_on(skill)
    } else {
      after.recent(skill) == before.recent(skill) or not after.last_stumbled_on(skill)
    }
  }
}

// Extra coins come off her own cash total, so a slip in rounding isn't held against them too.
pub spec fn picked_rightly(skill: Skill, sale: Sale, calls: Calls) -> Bool {
  if skill == :rounding { return calls.total == sale.due }
  total = calls.cash_total(sale) else return false
  skill == :extra and calls.start is some(start) and total - start == worth(sale.extra)
}
