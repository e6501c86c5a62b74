// The lemma that takes a streak from a list of days to the saved rows.
part of journal

proof fn days_add_up(db: State, circle_id: Str, first: Int, days: [Outcome]) {
  require every i, day in days {
    day == meaning.outcome(db, circle_id, date_of_epoch_day(first + i))
  }

  claim kept_in_a_row(days) == meaning.streak_through(db, circle_id, first, first + days.size - 1)
  claim most_in_a_row(days) == meaning.best_through(db, circle_id, first, first + days.size - 1)

  if days.size > 0 { days_add_up(db, circle_id, first, days[..days.size - 1]) }
}
