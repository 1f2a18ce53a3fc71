// The shop counter, and whatever is under it.
import ../rules/shift { Shift }
import ./debrief { Debrief, NoDebrief }
import ./docket { Docket, Payment }
import ./drawer { Drawer }
import ./mat { CheckedMat, Mat, UncheckedMat }
import ./safe { Safe }

pub view Counter(shift: Shift, counts_aloud: Bool) {
  sale = shift.till.latest_sale() else return
  finished = shift.till.just_served()
  is_unfinished_test = shift.is_unfinished_test()

  <div class="counter" key={shift.customer_number()}>
    <Docket sale={sale} is_over={finished is not none and not is_unfinished_test}/>
    <Payment sale={sale}/>
    if finished is some(served) {
      if is_unfinished_test {
        <UncheckedMat pile={served.given}/>
      } else {
        <CheckedMat served={served}/>
      }
    } else {
      <Mat sale={sale} calls={shift.visit.calls} pile={shift.till.mat} counts_aloud={counts_aloud}/>
    }
  </div>
  if finished is some(served) {
    is_last = shift.is_on_last_customer()
    if is_unfinished_test {
      <NoDebrief is_last={is_last}/>
    } else {
      <Debrief served={served} reading={shift.visit.reading} is_last={is_last}/>
    }
  } else {
    <Drawer pieces={shift.till.drawer}/>
    <Safe till={shift.till} is_unfinished_test={is_unfinished_test}/>
  }
}
