// How the emails write dates.
import time { Date }
import zone

pub fn spoken(day: Date) -> Text { zone.format("%B %-d", day.start_of_day()) }

// A pause can be a year away, so a day alone could be taken for the wrong one.
pub fn in_full(first: Date, last: Date, today: Date) -> Text {
  ends: List<Date> = if first == last { [first] } else { [first, last] }
  is_this_year = ends.all(day => day.year == today.year)
  ends.map(day => if is_this_year { spoken(day) } else { "{spoken(day)}, {day.year}" }).join(" to ")
}

// Names the month only once, where that's clear.
pub fn in_short(first: Date, last: Date, today: Date) -> Text {
  if first < last and first.year_month() == last.year_month() and last.year == today.year {
    return "{spoken(first)} to {last.day}"
  }

  in_full(first, last, today)
}
