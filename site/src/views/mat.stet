// The mat between the docket and the payment, where change is counted out.
import ../rules/advice { verdict }
import ../rules/count { Calls, Question }
import ../rules/money { Piece, dollars, spoken, worth }
import ../rules/sale { Sale }
import ../rules/till { Served }
import ../session
import ./track { Track }

pub view Mat(sale: Sale, calls: Calls, pile: [Piece], counts_aloud: Bool) {
  question = if counts_aloud { calls.next_question(sale) } else { none }
  start = if counts_aloud { calls.count_from(sale) } else { none }

  // She may have scrolled back to an earlier piece. Scrolling the latest one into view could move
  // the whole page, so only the strip is scrolled.
  task show_latest_piece {
    restart on pile.size

    Window.scroll("strip", 0, 0)
  }

  <section class="mat" aria-label="Counting mat">
    <div class="prompt" tabindex="-1" autofocus>
      if question is some(asked) {
        <Ask question={asked} sale={sale}/>
      } else if start is some(cents) {
        <p>"Count up from " <b>{dollars(cents)}</b> " to " <b>{spoken(sale.count_to())}</b> "."</p>
      } else {
        <p>"Count up to the payment, and keep the figures in your head."</p>
      }
    </div>
    <div class="pile" aria-live="polite">
      <div class="strip" id="strip">
        <Track
          start={start}
          pile={pile}
          label="Your count"
          can_put_back
          on.put_back={session.make(:put_back(value))}
        />
      </div>
      if pile.is_empty() {
        <p class="hint">
          if question is none { "Take" } else { "Pick a figure, then take" }
          " the change from the drawer, small coins first."
        </p>
      }
    </div>
    <footer>
      <button
        disabled={pile.is_empty() and calls == Calls {}}
        on.click={session.make(:start_again)}
      >
        "Start again"
      </button>
      <button class.go={not pile.is_empty()} on.click={session.hand_over()}>
        if pile.is_empty() { "No change to give" } else { "Hand it over" }
      </button>
    </footer>
  </section>
}

view Ask(question: Question, sale: Sale) {
  <p id="question">
    match question {
      :cash_total => { "What’s " <b>{dollars(sale.total())}</b> " in cash?" }
      :start_after_extra(total) => {
        <b>{dollars(total)}</b> ", and an extra " <b>{spoken(worth(sale.extra))}</b>
        ". Count up to {spoken(sale.count_to())} from…"
      }
    }
  </p>

  // Each question gets new buttons, so that a double click can't answer two.
  <div key={question == :cash_total} class="choices" role="group" aria-labelledby="question">
    for cents in question.choices(sale) {
      <button on.click={session.make(:call(cents))}>{dollars(cents)}</button>
    }
  </div>
}

// Her pieces are counted again from the right start, which shows where they really ended up.
pub view CheckedMat(served: Served) {
  <section class="mat" class.wrong={not served.is_right()} aria-label="Counting mat">
    <div class="prompt" id="verdict">
      <h2>{verdict(served)}</h2>
      <p>"You gave " <b>{dollars(worth(served.given))}</b></p>
    </div>
    <Track start={served.sale.count_from()} pile={served.given} label="Your count, checked"/>
    <p class="ending">
      if served.is_right() {
        "…and that makes {spoken(served.sale.count_to())}."
      } else {
        "It should have ended on {spoken(served.sale.count_to())}."
      }
    </p>
  </section>
}

// In a test, her pieces are left as they lay, with no figures and no verdict.
pub view UncheckedMat(pile: [Piece]) {
  <section class="mat" aria-label="Counting mat">
    <div class="prompt" id="verdict"><h2>"Handed over"</h2></div>
    <Track start={none} pile={pile} label="Your count"/>
  </section>
}
