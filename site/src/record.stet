// A child's panes, stars and verses for one term.
import icons { Icon }
import ../../src/records { Entry, Record, Status }
import ./calendar { Day }
import ./hearing_buttons { HearingButtons }
import ./tally { TallyMarks }

pub view RecordView(record: Record) {
  <div class="standing">
    <TallyMarks tally={record.tally}/>
    <p><strong>{tally.in_words(record.tally)}</strong> <small>{encouragement(record)}</small></p>
  </div>
  if record.entries.is_empty() {
    <p class="empty">"No verses are listed for this term yet."</p>
  }
  <ul class="verses">
    for entry in record.entries key entry.verse.id { <VerseCard record={record} entry={entry}/> }
  </ul>
}

fn encouragement(record: Record) -> Text {
  if record.term.is_finished { return "{record.term.plan.name} has finished." }
  if record.has_left { return "{record.name} has left the class." }
  if record.tally.to_fill == 0 {
    return "Each extra verse earns a star, which other families don't see."
  }

  "{record.tally.to_fill.with_noun("pane is", "panes are")} being kept for {record.name}."
}

view VerseCard(record: Record, entry: Entry) {
  live details = entry.verse.details

  <li class="verse" class.said={entry.status is :confirmed(_, _)} tabindex="-1">
    <header>
      <h3>{@details.reference}</h3>
      <Day day={@details.sunday}/>
      <StatusBadge status={entry.status}/>
    </header>
    <blockquote>{@details.words}</blockquote>
    if record.may_hear { <HearingButtons record={record} entry={entry}/> }
  </li>
}

view StatusBadge(status: Status) {
  match status {
    :not_started => {}
    :confirmed(at, :pane) => <span class="badge end success">
      <Icon name={icons.check}/>"Filled a pane {calendar.on_day(at)}"
    </span>
    :confirmed(at, :star) => <span class="badge end warning">
      <Icon name={icons.star}/>"Earned a star {calendar.on_day(at)}"
    </span>
  }
}
