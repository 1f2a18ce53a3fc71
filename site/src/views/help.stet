// The lesson behind the drill, how the safe, the crew and the till test work, and the keys.
import widgets/dialog
import widgets/shortcuts
import ../keys
import ./track { Track }

pub view Help(is_unfinished_test: Bool, on.close) {
  <dialog.Dialog class="help" aria-labelledby="help-title" on.close={on.close()}>
    <h2 id="help-title" tabindex="-1" autofocus>"How to count back change"</h2>
    // The lesson would tell her how the total rounds.
    if is_unfinished_test {
      <p>"The lesson is put away until your test is cashed up."</p>
    } else {
      <Lesson/>
    }
    <p>
      "Any combination that makes the right change is accepted. Click a piece on the mat to put it back. "
      "A cross beside a skill is a slip that cost money, and an arrow is one that didn’t."
    </p>
    <SafeDrop/>
    <CrewAndTest/>
    <details>
      <summary>"Keys"</summary>
      <shortcuts.Sheet commands={keys.commands}/>
    </details>
    <footer>
      <button class="go" on.click={on.close()}>"Back to the till"</button>
    </footer>
  </dialog.Dialog>
}

view Lesson() {
  <ol>
    <li>
      <b>"Round the total, once. "</b>
      "Endings of 1, 2, 6 and 7 go down, and 3, 4, 8 and 9 go up. Never round the lines. So $12.83 is $12.85."
    </li>
    <li>
      <b>"Count up to what they paid. "</b>
      "Use silver to reach the next dollar, then gold, then notes. There’s no subtracting."
      <Track
        start={1285}
        pile={[:five_cents, :ten_cents, :two_dollars, :five_dollars]}
        label="Counting up to $20"
      />
    </li>
    <li>
      <b>"Take any extra coins off the total first. "</b>
      "If it’s $14.20 and they give you $20 and 20c, the 20c is settled."
      <Track start={1400} pile={[:one_dollar, :five_dollars]} label="Counting after an extra coin"/>
    </li>
  </ol>
}

view SafeDrop() {
  <h3>"The safe"</h3>
  <p>
    "Don’t leave big notes in the drawer. “Safe drop” sends its $50 and $100 notes to the safe, as often as you like, and is never a slip. "
    "It leaves the mat and the customer’s payment alone, and a note stays if this customer’s change can’t be made without it. "
    "Nothing comes back during the shift. At the cash-up, the safe’s total is taken off what should be there."
  </p>
}

view CrewAndTest() {
  <h3>"The crew"</h3>
  <p>
    "“Crew” lists up to twelve trainees, and shows who’s ready for the till. "
    "Choose your name to carry on where you left off. "
    "Your shift, drawer, marks and way of counting are your own, and only the sound is shared. "
    "You can also add a trainee there, rename anyone, or remove someone who isn’t at the till."
  </p>
  <h3>"The till test"</h3>
  <p>
    "When a practice shift closes with all four skills solid and no wrong change, you can take the test as your next shift. "
    "Two harder customers come for each skill, if the drawer allows. "
    "You count in your head, and can put pieces back, but you can’t restart the test or leave it. "
    "It waits for you through a reload, or someone else’s turn."
  </p>
  <p>
    "Right or wrong, every customer thanks you and every dot goes green. "
    "Your marks and your result come at the cash-up, and only eight out of eight passes. "
    "Your latest finished test decides whether you’re ready for the till, and practice never changes that."
  </p>
}
