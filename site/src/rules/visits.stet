// A customer's visit: who comes in next, and the sale that they bring.
import json { Json }
import random { Rng }
import ./change { can_make }
import ./count { Calls }
import ./customers { Customer }
import ./learner { Learner, Plan }
import ./proposals { propose_sales }
import ./skills { Skill }
import ./slips { Reading }
import ./standby { allows }
import ./till { Till }

// `reading` is empty until the change has been handed over.
pub data Visit {
  customer: Customer,
  plan: Plan,
  calls: Calls = Calls {},
  reading: Reading = Reading {},
}

pub Visit is Json

// Brings in someone who hasn't been in yet, with a sale that's chosen for the learner, or in a till
// test for `test_skill`.
pub fn welcome(
  edit till: Till,
  earlier: [Visit],
  learner: Learner,
  edit rng: Rng,
  test_skill: Skill? = none,
) -> Visit {
  claim match test_skill {
    some(skill) => result.plan == Plan { skill, reason: :stretch } and calls_for(skill, till)
    none => chosen_for(learner, result.plan, till)
  }

  // The sale calls for the planned skill, if the drawer can change any proposal that does.
  claim any propose_sales(_, planned, _, _) returned wanted {
    planned == result.plan
      and if any it in wanted {
        planned.skill.is_needed_for(it) and can_make(it.change, till.drawer)
      } {
        till.sale is some(sale) and planned.skill.is_needed_for(sale)
      }
  }

  strangers = Customer.all.filter(it => earlier.all(visit => visit.customer != it))
  customer = rng.choice(strangers) else panic("there are more customers than a shift has")
  plan = match test_skill {
    some(skill) => Plan { skill, reason: :stretch }
    none => learner.plan(till.drawer, edit rng)
  }

  wanted = propose_sales(customer, plan, till.drawer, edit rng)
  till.open_sale(wanted, customer.fill_basket(edit rng))
  Visit { customer, plan }
}

// She never gets an ordinary customer while the drawer allows a second try that's due.
pub spec fn chosen_for(learner: Learner, plan: Plan, till: Till) -> Bool {
  sale = till.sale else return false
  learner.is_followed_by(plan)
    and if learner.can_try_again_from(till.drawer) { plan.skill.is_needed_for(sale) }
}

// The open sale calls for the skill, if the drawer allows it.
pub spec fn calls_for(skill: Skill, till: Till) -> Bool {
  sale = till.sale else return false
  if allows(till.drawer, skill) { skill.is_needed_for(sale) }
}
