// A child's panes, stars and verses for one term.
import icons { Icon }
import ../../src/records { Entry, Record, Status }
import ./calendar { Day }
import ./family_buttons { FamilyButtons }
import ./hearing_buttons { HearingButtons }
import ./tally { TallyMarks }

// At home a child practices, and at school they're heard. A teacher's own child has both.
pub type Setting = home | school

pub view RecordView(record: Record, setting: Setting) {
  // The order is settled when the record opens, so that a verse doesn't move as it's pressed.
  var ranks = Map.of(record.entries, entry => (entry.verse.id, urgency(entry.status, setting)))
  live in_order = record.entries.sorted_by(
    entry => @ranks.get(entry.verse.id) else urgency(:not_started, setting)
  )

  <div class="standing">
    <TallyMarks tally={record.tally} has_left={record.has_left}/>
    <p>
      <strong>{tally.in_words(record.tally, record.has_left)}</strong> <small>
        {encouragement(record)}
      </small>
    </p>
  </div>
  if record.entries.is_empty() {
    <p class="empty">"No verses are listed for this term yet."</p>
  }
  <ul class="verses">
    for entry in @in_order key entry.verse.id {
      <VerseCard record={record} entry={entry} setting={setting}/>
    }
  </ul>
}

// A teacher has a few minutes with each child, so what's ready to be heard comes first.
table urgency(status: Status, setting: Setting) -> Int {
  :practiced(_)    | :school => 0
  :confirmed(_, _) | _       => 2
  _                | _       => 1
}

fn encouragement(record: Record) -> Text {
  if record.term.is_finished { return "{record.term.plan.name} has finished." }
  if record.has_left { return "{record.name} has left the class." }
  if record.tally.to_fill == 0 {
    return "Each extra verse earns a star, which other families don't see."
  }

  "{record.tally.to_fill.with_noun("pane is", "panes are")} being kept for {record.name}."
}

view VerseCard(record: Record, entry: Entry, setting: Setting) {
  live details = entry.verse.details
  live is_said = entry.status is :confirmed(_, _)
  live is_this_week = not record.term.is_finished and calendar.is_this_week(@details.sunday)

  <li class="verse" class.said={@is_said} class.this-week={@is_this_week} tabindex="-1">
    <header>
      <h3>{@details.reference}</h3>
      <Day day={@details.sunday}/>
      if @is_this_week { <small class="due">"This week"</small> }
      <StatusBadge status={entry.status}/>
    </header>
    <blockquote>{@details.words}</blockquote>
    if entry.status is :keep_practicing(at, tip) {
      <p class="tip">
        <small>"Heard by the teacher {calendar.on_day(at)}"</small>
        if not tip.is_blank() { <q>{tip}</q> }
      </p>
    }
    match setting {
      :home if record.may_report and not @is_said => <FamilyButtons record={record} entry={entry}/>
      :school if record.may_hear => <HearingButtons record={record} entry={entry}/>
      else => {}
    }
  </li>
}

view StatusBadge(status: Status) {
  match status {
    :not_started => {}
    :practiced(at) => <span class="badge end primary">
      <Icon name={icons.house}/>"Practiced {calendar.on_day(at)}"
    </span>
    :keep_practicing(_, _) => <span class="badge end">"Keep practicing"</span>
    :confirmed(at, :pane) => <span class="badge end success">
      <Icon name={icons.check}/>"Filled a pane {calendar.on_day(at)}"
    </span>
    :confirmed(at, :star) => <span class="badge end warning">
      <Icon name={icons.star}/>"Earned a star {calendar.on_day(at)}"
    </span>
  }
}
