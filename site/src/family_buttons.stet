// What a parent can do about a verse that hasn't been confirmed yet.
import calls
import icons { Icon }
import ../../src/practice
import ../../src/records { Entry, Record }

pub view FamilyButtons(record: Record, entry: Entry) {
  live reference = entry.verse.details.reference
  live decision = calls.deciding_on(entry.verse)

  <footer>
    if entry.status is :practiced(_) {
      <small class="muted">"The teacher will hear {record.name} say it."</small>
      <button
        class="link small"
        aria-label="Undo the report of {@reference}"
        on.click={await Server.practice.withdraw(record.child_id, @decision.seen)}
      >
        "Undo"
      </button>
    } else {
      <button
        aria-label="We practiced this: {@reference}"
        on.click={await Server.practice.report(record.child_id, @decision.seen)}
      >
        <Icon name={icons.house}/>
        "We practiced this"
      </button>
    }
  </footer>
}
