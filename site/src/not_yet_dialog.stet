// Records that a child was heard, but doesn't have the verse yet.
import calls { Seen }
import widgets/dialog
import ../../src/hearing
import ../../src/records { Record }
import ../../src/verses { Verse }

pub view NotYetDialog(record: Record, verse: Seen<Verse>, on.close) {
  <dialog.AlertDialog aria-label="Keep practicing" on.close={on.close()}>
    <h2>"Keep practicing {verse.value.details.reference}"</h2>
    <form
      on.submit={
        await Server.hearing.not_yet(record.child_id, verse, form)
        on.close()
      }
    >
      <p class="muted">"This counts as hearing {record.name}, so the next child gets a turn."</p>
      <div>
        <label>
          "A word for the family (optional)"
          <textarea
            name="tip"
            rows="2"
            placeholder="So close! Just the last line to go."
          ></textarea>
        </label>
      </div>
      <footer>
        <button type="button" on.click={on.close()}>"Cancel"</button>
        <button class="primary">"Save"</button>
      </footer>
    </form>
  </dialog.AlertDialog>
}
