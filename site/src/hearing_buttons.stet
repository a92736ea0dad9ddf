// What a teacher presses after hearing a child say a verse.
import calls
import icons { Icon }
import widgets/dialog
import widgets/toasts
import ../../src/hearing
import ../../src/records { Entry, Record }
import ./not_yet_dialog { NotYetDialog }

pub view HearingButtons(record: Record, entry: Entry) {
  live reference = entry.verse.details.reference
  live decision = calls.deciding_on(entry.verse)
  var is_explaining = false

  fn confirm() {
    reward = await Server.hearing.confirm(record.child_id, @decision.seen)
    news = if reward is :pane { "filled a pane" } else { "earned a star" }
    toasts.show("{record.name} {news}!", kind: :success)
  }

  fn take_back() {
    detail = "It won't count for {record.name} until it's confirmed again."
    if await dialog.confirm("Take back {@reference}?", detail: detail, accept: "Take it back") {
      await Server.hearing.take_back(record.child_id, @decision.seen)
    }
  }

  <footer>
    if entry.status is :confirmed(_, _) {
      <button class="link small" aria-label="Take back {@reference}" on.click={await take_back()}>
        "Take back"
      </button>
    } else {
      <button
        class.primary={entry.status is :practiced(_)}
        aria-label="Confirm {@reference}"
        on.click={await confirm()}
      >
        <Icon name={icons.check}/>
        "Confirm"
      </button>
      <button class="ghost" aria-label="Not yet: {@reference}" on.click={@is_explaining = true}>
        "Not yet"
      </button>
    }
  </footer>
  if @is_explaining {
    <NotYetDialog record={record} verse={@decision.seen} on.close={@is_explaining = false}/>
  }
}
