// Whom the teacher should hear next.
import icons { Icon }
import locale
import ../../share/finishing
import ../../src/roll { Pupil }
import ../../src/windows
import ./calendar
import ./outlook { MayNotFinish }
import ./tally { TallyMarks }

pub view Turns(window: windows.Window) {
  live turns = Server.roll.turns()

  <hgroup>
    <h1>"Who to hear next"</h1>
    <p>"Children with panes to fill, from whoever has gone longest without being heard."</p>
  </hgroup>
  if window.term.is_finished {
    <NextStep to="/term" action="Start the next term">
      "{window.term.plan.name} has finished."
    </NextStep>
  } else if @turns is some(turns) {
    <Lines turns={turns} window={window}/>
  }
}

view Lines(turns: roll.Turns, window: windows.Window) {
  live last_day = window.term.plan.last_day
  live sundays = @last_day.map(day => finishing.sundays_left(calendar.today, day))

  if @last_day is some(last_day) and @sundays is some(sundays) {
    <p class="sundays">
      <Icon name={icons.calendar}/>
      <strong>{sundays_in_words(sundays)}</strong>
      <span class="muted">"Last day: {locale.date(last_day)}"</span>
    </p>
  }
  if turns.verse_count == 0 {
    <NextStep to="/term" action="List the verses">"There are no verses to learn yet."</NextStep>
  }
  if not turns.for_panes.is_empty() {
    <ol class="turns for-panes">
      for pupil in turns.for_panes { <Turn pupil={pupil}/> }
    </ol>
  } else if window.glass.lit == 0 {
    <NextStep to="/class" action="Add the children">"There's nobody in the class yet."</NextStep>
  } else {
    <p class="empty">"Every child has filled their panes."</p>
  }
  if not turns.for_stars.is_empty() {
    <h2>"Ready for a star"</h2>
    <ol class="turns for-stars">
      for pupil in turns.for_stars { <Turn pupil={pupil}/> }
    </ol>
  }
  if @sundays is some(sundays) {
    <MayNotFinish line={turns.for_panes} term={window.term.number} sundays={sundays}/>
  }
}

fn sundays_in_words(count: Size) -> Text {
  if count == 0 { "No Sundays left" } else { "{count.with_noun("Sunday", "Sundays")} left" }
}

view NextStep(to: Href, action: Str, children: view()) {
  <div class="empty">
    <p>children()</p>
    <a class="button primary" href={to}>{action}</a>
  </div>
}

view Turn(pupil: Pupil) {
  <li>
    <a class="turn" href="/children/{pupil.id}">
      <div>
        <h3>{pupil.name}</h3>
        <small>
          if pupil.last_heard is some(at) {
            "Last heard {calendar.days_ago(at)}"
          } else {
            "Not heard yet this term"
          }
        </small>
        if not pupil.practiced.is_empty() {
          <p><Icon name={icons.house}/>"Practiced {locale.list(pupil.practiced)}"</p>
        }
      </div>
      <TallyMarks tally={pupil.tally} has_left={not pupil.is_in_class}/>
      <Icon name={icons.chevron_right}/>
    </a>
  </li>
}
