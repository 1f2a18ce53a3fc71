// The end of a shift, when the drawer is counted and compared with the dockets.
import ../rules/advice { balance, closing_remark, test_result }
import ../rules/drill { Drill }
import ../rules/money { Piece, dollars, how_many, signed_dollars, worth }
import ../rules/till { Till }
import ../session
import ./cash { Cash }
import ./ledger { Ledger }

pub view CashUp(drill: Drill) {
  shift = drill.shift
  till = shift.till

  <article class="cash-up paper" class.out={till.discrepancy() != 0}>
    <header tabindex="-1" autofocus>
      <div>
        <p class="caption">"Cashing up shift {shift.number}"</p>
        <h2>"The drawer is {balance(till.discrepancy())}"</h2>
        <p class="remark">{closing_remark(till)}</p>
        if shift.is_test() {
          <p class="result" class.passed={drill.is_ready}>{test_result(till)}</p>
        }
      </div>
      <div class="next">
        <button class="go" on.click={session.start_next_shift()}>
          "Start shift {shift.number + 1}"
        </button>
        if drill.offers_test() {
          <button on.click={session.start_next_shift(is_test: true)}>"Take the till test"</button>
        }
      </div>
    </header>
    <Tally drawer={till.drawer}/>
    <Reckoning till={till}/>
    <Ledger shift={shift}/>
  </article>
}

view Tally(drawer: [Piece]) {
  <section class="tally">
    <h3 class="caption">"In the drawer"</h3>
    <ul>
      for piece in Piece.all {
        count = how_many(drawer, piece)
        <li class.gone={count == 0}>
          <Cash piece={piece}/>
          <span class="times">"× {count}"</span>
          <b>{dollars(count * piece.cents)}</b>
        </li>
      }
    </ul>
  </section>
}

view Reckoning(till: Till) {
  <section class="reckoning">
    <h3 class="caption">"The balance"</h3>
    <dl>
      <div><dt>"Opening float"</dt><dd>{dollars(till.float)}</dd></div>
      <div><dt>"Dockets"</dt><dd>{signed_dollars(till.docket_totals())}</dd></div>
      <div><dt>"Rounding"</dt><dd>{signed_dollars(till.takings() - till.docket_totals())}</dd></div>
      if not till.safe.is_empty() {
        <div><dt>"To the safe"</dt><dd>{signed_dollars(-worth(till.safe))}</dd></div>
      }
      <div class="sum"><dt>"Should be there"</dt><dd>{dollars(till.expected())}</dd></div>
      <div><dt>"Counted"</dt><dd>{dollars(worth(till.drawer))}</dd></div>
      <div class="sum discrepancy">
        <dt>"Discrepancy"</dt><dd>{signed_dollars(till.discrepancy())}</dd>
      </div>
    </dl>
  </section>
}
