// What the claims about a look tell the proofs of `State.rules`.
part of evenings

// Whether this miss has just been covered by an offer, as part of a whole rescue.
spec fn was_rescued(miss: PersonDay, before: State, after: State, accounts: Members) -> Bool {
  (circle_id, friend_id, day) = miss
  after.covers.row(miss) is some(cover)
    and cover.is_from_offer
    and meaning.is_offered(before, accounts, circle_id, cover.giver_id, friend_id, day)
    and has_kept_back(after, circle_id, cover.giver_id)
    and meaning.has_no_miss(after, circle_id, day)
}

// Whether it's the evening after this miss, and a streak is on the line.
spec fn is_tonights(miss: PersonDay, db: State, accounts: Members, now: Moment) -> Bool {
  db.circles.row(miss.0) is some(circle)
    and circle.is_evening(now)
    and miss.2 == meaning.yesterday(circle.today(now))
    and meaning.follows_a_streak(db, miss.0, circle.started_on, miss.2)
    and Journal(db, miss.0, circle.started_on, circle.today(now))
      .streak(db, accounts).is_on_the_line
}

spec fn only_adds_looks(before: State, after: State) -> Bool {
  identical(after, State { ..before, evenings: after.evenings }) and every id: Text {
    if before.evenings.row(id) is not none { after.evenings.row(id) is not none }
  }
}
