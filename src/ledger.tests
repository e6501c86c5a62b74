import ./state { check_in, cover_by, march, member_since, pause, sample_state }

test "someone's standing follows their check-ins, covers, pauses and stays" {
  var db = sample_state()
  db.past_stays.insert(("larks", "di", march(2)), march(7))
  db.members.insert(("larks", "di"), member_since(8))
  db.check_ins.insert(("larks", "di", march(2)), check_in())
  db.covers.insert(("larks", "di", march(3)), cover_by("ann"))
  db.pauses.insert(("larks", "di", "1"), pause(4, 6, :granted))
  db.check_ins.insert(("larks", "di", march(4)), check_in())
  db.pauses.insert(("larks", "di", "2"), pause(8, 9, each(:asked, :declined)))
  db.pauses.insert(("larks", "bo", "3"), pause(1, 9, :granted))

  standings =
    march(1).through(march(8)).map(day => Text(standing(db, "larks", "di", day)?.name else "-"))
  expect standings.join(" ") == "- checked_in covered checked_in paused missing - missing"
}

test "spare days stay in the circle where they were earned" {
  var db = sample_state()
  for day in 1..=8 {
    db.check_ins.insert(("larks", "ann", march(day)), check_in())
  }

  db.covers.insert(("larks", "bo", march(8)), cover_by("ann"))
  expect savings(db, "larks", "ann") == Savings { check_ins: 8, given: 1 }
  expect savings(db, "larks", "bo") == Savings { check_ins: 0, given: 0 }
  expect savings(db, "owls", "ann") == Savings { check_ins: 0, given: 0 }
}
