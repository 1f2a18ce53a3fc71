// The shop counter, and whatever is under it.
import ../rules/shift { Shift }
import ./debrief { Debrief }
import ./docket { Docket, Payment }
import ./drawer { Drawer }
import ./mat { CheckedMat, Mat }

pub view Counter(shift: Shift) {
  sale = shift.till.latest_sale() else return
  finished = shift.till.just_served()

  <div class="counter" key={shift.customer_number()}>
    <Docket sale={sale} is_over={finished is not none}/>
    <Payment sale={sale}/>
    if finished is some(served) {
      <CheckedMat served={served}/>
    } else {
      <Mat sale={sale} calls={shift.visit.calls} pile={shift.till.mat}/>
    }
  </div>
  if finished is some(served) {
    <Debrief served={served} reading={shift.visit.reading} is_last={shift.is_on_last_customer()}/>
  } else {
    <Drawer pieces={shift.till.drawer}/>
  }
}
