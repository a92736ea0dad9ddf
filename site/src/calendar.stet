// The reader's own date, by which the page tells what's due and how long ago something was.
import locale
import time

pub var today = date_of(Clock.now())

// A tab may be left open from one Sunday to the next.
task follow_the_date {
  loop {
    await sleep(10m)
    @today = date_of(Clock.now())
  }
}

pub fn date_of(moment: Moment) -> time.Date { locale.local_date(moment) else time.date(moment) }

pub fn sunday_on_or_after(day: time.Date) -> time.Date { day.plus_days(7 - day.weekday()) else day }

// A week runs from Monday to the Sunday on which its verses are heard.
pub fn is_this_week(day: time.Date) -> Bool { day.monday() == @today.monday() }

// Says when something happened, as in "today" or "on Mar 7".
pub fn on_day(moment: Moment) -> Text {
  day = date_of(moment)
  if day == @today { "today" } else { "on {locale.date(day, :month_and_day)}" }
}

pub fn days_ago(moment: Moment) -> Text {
  days = @today.day_number() - date_of(moment).day_number()
  if days <= 0 { "today" } else if days == 1 { "yesterday" } else { "{days} days ago" }
}

pub view Day(day: time.Date) {
  <time datetime="{day}">{locale.date(day, :month_and_day)}</time>
}
