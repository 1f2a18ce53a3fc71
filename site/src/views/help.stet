// The lesson behind the drill, and its keys.
import widgets/dialog
import widgets/shortcuts
import ../keys
import ./track { Track }

pub view Help(on.close) {
  <dialog.Dialog class="help" aria-labelledby="help-title" on.close={on.close()}>
    <h2 id="help-title" tabindex="-1" autofocus>"How to count back change"</h2>
    <Lesson/>
    <p>
      "Any combination that makes the right change is accepted. Click a piece on the mat to put it back. "
      "A cross beside a skill is a slip that cost money, and an arrow is one that didn’t."
    </p>
    <details>
      <summary>"Keys"</summary>
      <shortcuts.Sheet commands={keys.commands}/>
    </details>
    <footer>
      <button class="go" on.click={on.close()}>"Back to the till"</button>
    </footer>
  </dialog.Dialog>
}

view Lesson() {
  <ol>
    <li>
      <b>"Round the total, once. "</b>
      "Endings of 1, 2, 6 and 7 go down, and 3, 4, 8 and 9 go up. Never round the lines. So $12.83 is $12.85."
    </li>
    <li>
      <b>"Count up to what they paid. "</b>
      "Use silver to reach the next dollar, then gold, then notes. There’s no subtracting."
      <Track
        start={1285}
        pile={[:five_cents, :ten_cents, :two_dollars, :five_dollars]}
        label="Counting up to $20"
      />
    </li>
    <li>
      <b>"Take any extra coins off the total first. "</b>
      "If it’s $14.20 and they give you $20 and 20c, the 20c is settled."
      <Track start={1400} pile={[:one_dollar, :five_dollars]} label="Counting after an extra coin"/>
    </li>
  </ol>
}
