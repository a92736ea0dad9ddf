fn day(text: Str) -> time.Date { time.Date.parse(text) else panic("not a date") }

test "the Sundays left are those that a calendar shows from today through the last day" {
  // These pass a leap day, a new year, and the day that dates are counted from.
  first = day(each("2028-02-10", "2027-12-10", "1969-12-10"))
  days = first.through(first.plus_days(40) else panic("not a date"))
  for today in days {
    for last_day in days {
      expect sundays_left(today, last_day)
        == days.count(it => today <= it and it <= last_day and it.weekday() == 7)
    }
  }
}

expect sundays_left(day("2027-03-28"), day("2027-03-28")) == 1
expect sundays_left(day("2027-03-15"), day("0000-01-01")) == 0
expect sundays_left(day("2027-03-15"), day("9999-12-31")) == 416_000
