// The shop counter, and whatever is under it.
import ../rules/shift { Shift }
import ../session
import ./docket { Docket, Payment }
import ./drawer { Drawer }
import ./mat { Mat }

pub view Counter(shift: Shift) {
  sale = shift.till.latest_sale() else return

  <div class="counter" key={shift.customer_number()}>
    <Docket sale={sale} is_over={shift.stage() != :counting}/>
    <Payment sale={sale}/>
    if shift.stage() == :counting {
      <Mat sale={sale} calls={shift.visit.calls} pile={shift.till.mat}/>
    }
  </div>
  if shift.stage() == :counting {
    <Drawer pieces={shift.till.drawer}/>
  } else {
    <button class="go" on.click={session.move_on()}>"Next customer"</button>
  }
}
