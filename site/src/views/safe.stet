// The safe under the drawer, where the big notes are put away.
import ../rules/money { dollars, worth }
import ../rules/till { Till }
import ../session

pub view Safe(till: Till, is_unfinished_test: Bool) {
  can_drop = till.can_drop()

  <div class="safe">
    <button disabled={not can_drop} on.click={session.drop_in_safe()}>"Safe drop"</button>
    <div role="status">
      if not till.safe.is_empty() { <p>"In the safe: " <b>{dollars(worth(till.safe))}</b></p> }

      // In a test, this would tell her something of what's owed.
      if not is_unfinished_test and not can_drop and till.drawer.any(it => it.is_big_note()) {
        <p class="kept">"The $50 note stays, since this change needs it."</p>
      }
    </div>
  </div>
}
