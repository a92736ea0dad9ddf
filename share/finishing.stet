// Whether a child can finish by the term's last day, if they say one verse each Sunday.
import time

// Counts both `today` and `last_day`, if they're Sundays.
pub fn sundays_left(today: time.Date, last_day: time.Date) -> Size {
  claim result == sundays_between(today.day_number(), last_day.day_number())

  first_sunday = today.day_number() + 7 - today.weekday()
  days_after = last_day.day_number() - first_sunday
  if days_after < 0 { 0 } else { days_after / 7 + 1 }
}

// Day 0 is January 1, 1970, so day 3 was a Sunday.
spec fn sundays_between(first: Int, last: Int) -> Int {
  if last < first { 0 } else { (last - 3).floor_div(7) - (first - 4).floor_div(7) }
}

pub fn may_not_finish(to_fill: Size, sundays: Size) -> Bool { to_fill > sundays }

// A share that the child could finish, or none if theirs can't be lowered to one.
pub fn suggested_share(filled: Size, to_fill: Size, sundays: Size) -> Int? {
  spec reachable = max(filled + sundays, 1)
  claim if reachable < filled + to_fill { result == reachable } else { result is none }

  // Taking it puts out no pane, and leaves no more to fill than there are Sundays, or else just
  // one.
  claim if result is some(share) {
    share >= 1 and filled <= share < filled + to_fill and (share - filled <= sundays or share == 1)
  }

  share = max(filled + sundays, 1)
  if share < filled + to_fill { share } else { none }
}
