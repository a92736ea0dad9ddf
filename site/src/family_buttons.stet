// What a parent can do about a verse that hasn't been confirmed yet.
import calls
import icons { Icon }
import ../../src/practice
import ../../src/records { Entry, Record }
import ./rehearsal { Rehearsal }

pub view FamilyButtons(record: Record, entry: Entry) {
  live reference = entry.verse.details.reference
  live decision = calls.deciding_on(entry.verse)
  live is_reported = entry.status is :practiced(_)
  var is_rehearsing = false

  fn report() {
    await Server.practice.report(record.child_id, @decision.seen)
    @is_rehearsing = false
  }

  <footer>
    <button aria-label="Practice {@reference}" on.click={@is_rehearsing = true}>
      <Icon name={icons.puzzle}/>
      "Practice"
    </button>
    if @is_reported {
      <small class="muted">"The teacher will hear {record.name} say it."</small>
      <button
        class="link small"
        aria-label="Undo the report of {@reference}"
        on.click={await Server.practice.withdraw(record.child_id, @decision.seen)}
      >
        "Undo"
      </button>
    } else {
      <button aria-label="We practiced this: {@reference}" on.click={await report()}>
        <Icon name={icons.house}/>
        "We practiced this"
      </button>
    }
  </footer>
  if @is_rehearsing {
    <Rehearsal
      verse={entry.verse.details}
      is_reported={@is_reported}
      on.report={await report()}
      on.close={@is_rehearsing = false}
    />
  }
}
