// The reader's own date, by which the page tells what's due and how long ago something was.
import locale
import time

pub var today = date_of(Clock.now())

// A tab may be left open from one Sunday to the next.
task follow_the_date {
  loop {
    await sleep(10m)
    @today = date_of(Clock.now())
  }
}

pub fn date_of(moment: Moment) -> time.Date { locale.local_date(moment) else time.date(moment) }

// When the day begins, and when the next does. They aren't 24 hours apart if the clocks change.
pub fn span_of(day: time.Date) -> (Moment, Moment) {
  (start_of(day), start_of(day.plus_days(1) else panic("the calendar has ended")))
}

fn start_of(day: time.Date) -> Moment {
  locale.moment_at(day, time.TimeOfDay.from_ms_since_midnight(0)) else day.start_of_day()
}

pub fn sunday_on_or_after(day: time.Date) -> time.Date { day.plus_days(7 - day.weekday()) else day }

// A week runs from Monday to the Sunday on which its verses are heard.
pub fn is_this_week(day: time.Date) -> Bool { day.monday() == @today.monday() }

// Says when something happened, as in "today" or "on Mar 7".
pub fn on_day(moment: Moment) -> Text {
  day = date_of(moment)
  if day == @today { "today" } else { "on {locale.date(day, :month_and_day)}" }
}

pub fn days_ago(moment: Moment) -> Text {
  days = @today.day_number() - date_of(moment).day_number()
  if days <= 0 { "today" } else if days == 1 { "yesterday" } else { "{days} days ago" }
}

pub view Day(day: time.Date) {
  <time datetime="{day}">{locale.date(day, :month_and_day)}</time>
}
