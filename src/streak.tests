// Reads a letter for each day up to today: k for kept, r for rest and s for short.
fn streak(letters: Str, can_rescue: Bool = false) -> Streak {
  days = letters.bytes.map(letter => match letter {
    'k' => Outcome.kept
    'r' => Outcome.rest
    else => Outcome.short
  })

  Streak(days[..days.size - 2], days[days.size - 2], days[days.size - 1], can_rescue)
}

test "a day is kept when everyone who isn't paused has checked in or been covered" {
  expect outcome_of([:checked_in, :covered, :paused]) is :kept
  expect outcome_of([:checked_in, :missing, :paused]) is :short
  expect outcome_of([:paused, :paused]) is :rest
  expect outcome_of([]) is :rest
}

test "today joins the streak once it's kept, and doesn't end it before then" {
  expect streak("kkks") == Streak { days: 3, best: 3, if_rescued: none }
  expect streak("kkkk") == Streak { days: 4, best: 4, if_rescued: none }
}

test "a day of rest neither adds to a streak nor ends it" { expect streak("krrkrr").days == 2 }

test "a miss ends a streak, and the best is remembered" {
  expect streak("kkkskks") == Streak { days: 2, best: 3, if_rescued: none }
  expect streak("kkksk") == Streak { days: 1, best: 3, if_rescued: none }
}

test "a streak is on the line while yesterday can be rescued" {
  expect streak("kkkss", can_rescue: true)
    == Streak { days: 3, best: 3, if_rescued: 4, is_on_the_line: true }
  expect streak("kkksk", can_rescue: true)
    == Streak { days: 3, best: 3, if_rescued: 5, is_on_the_line: true }
  expect streak("ksk", can_rescue: true)
    == Streak { days: 1, best: 1, if_rescued: 3, is_on_the_line: true }
}

test "nothing is on the line if there was no streak before yesterday" {
  expect streak("kksss", can_rescue: true) == Streak { days: 0, best: 2, if_rescued: 1 }
  expect streak("kkssk", can_rescue: true) == Streak { days: 1, best: 2, if_rescued: 2 }
}
