// A run of whole days.
import time { Date }

// `until` is the first day after the span.
pub data Span { first: Date, until: Date }

pub fn Span.has(self, day: Date) -> Bool { @first <= day and day < @until }

pub fn Span.overlaps(self, other: Span) -> Bool { @first < other.until and other.first < @until }

pub fn Span.last(self) -> Date { day_before(@until) }

pub fn Span.days(self) -> List<Date> { @first.through(@last()) }

// Returns none if the span has no days before this one.
pub fn Span.part_before(self, day: Date) -> Span? {
  // The rule that keeps past pauses shares this with the code that it checks.
  claim every other: Date {
    (result is some(part) and part.first <= other and other < part.until)
      == (@first <= other and other < @until and other < day)
  }

  if @first >= day { return none }
  Span { first: @first, until: if day < @until { day } else { @until } }
}

// These are for days near the present, so limit a date from a form before passing it.
pub fn day_before(day: Date) -> Date {
  // The rule that only yesterday can be covered shares this with the code that it checks.
  claim result.day_number() == day.day_number() - 1

  day.plus_days(-1) else panic("the calendar has no earlier day")
}

pub fn day_after(day: Date) -> Date { day.plus_days(1) else panic("the calendar has no later day") }
