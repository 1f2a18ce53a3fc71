// What takes the drawer's place after a sale: any slips, and a way to count it.
import ../rules/advice { advice, topic, working }
import ../rules/slips { Reading, Slip }
import ../rules/till { Served }
import ../session
import ./track { Track }

pub view Debrief(served: Served, reading: Reading, is_last: Bool) {
  <section class="debrief paper" aria-label="How it went">
    <ul id="remarks">
      for index, slip in reading.stumbles key index {
        <li class="stumble"><b>{topic(slip)}</b><p>{advice(slip, served.sale)}</p></li>
      }
      for index, slip in reading.wobbles key index {
        <li class="wobble">
          <b>"{topic(slip)}: no harm done"</b><p>{advice(slip, served.sale)}</p>
        </li>
      }
      if reading == Reading {} {
        <li class="clean"><b>"A clean count"</b><p>"Nothing to fix there."</p></li>
      }
    </ul>
    if reading != Reading {} and not served.example.is_empty() {
      <div class="example">
        <h3 class="caption">"One way to count it, from that drawer"</h3>
        <Track start={served.sale.count_from()} pile={served.example} label="One way to count it"/>
      </div>
    }
    <footer>
      <p class="working">{working(served.sale)}</p>
      <MoveOn is_last={is_last}/>
    </footer>
  </section>
}

pub view NoDebrief(is_last: Bool) {
  <section class="debrief paper" aria-label="Moving on">
    <footer>
      <p id="remarks" class="working">"You’ll hear how it went at the cash-up."</p>
      <MoveOn is_last={is_last}/>
    </footer>
  </section>
}

view MoveOn(is_last: Bool) {
  <button class="go" autofocus aria-describedby="verdict remarks" on.click={session.move_on()}>
    if is_last { "Cash up" } else { "Next customer" }
  </button>
}
