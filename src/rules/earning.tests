import ../state { allows, check_in, cover_by, is_allowed, march, pause, sample_state }

// It's March 10. Ann and Bo have each checked in this many times, counting today, but not
// yesterday.
fn after_check_ins(count: Int) -> State {
  var db = sample_state()
  for id in ["ann", "bo"] {
    for day in 1..count { db.check_ins.insert(("larks", id, march(day)), check_in()) }
    db.check_ins.insert(("larks", id, march(10)), check_in())
  }

  db
}

fn cover(edit db: State, giver_id: Str, friend_id: Str, day: Int = 9) {
  db.covers.put(("larks", friend_id, march(day)), cover_by(giver_id))
}

test "a member checks in only for themselves, and only for today" {
  (user, person, day) = (each("ann", "bo", "di"), each("bo", "di"), each(9, 10, 11))
  expect is_allowed(user, db => db.check_ins.put(("larks", person, march(day)), check_in()))
    == (user == "bo" and person == "bo" and day == 10)
}

test "nobody covers their own miss, or spends someone else's spare day" {
  expect allows(after_check_ins(7), "ann", db => cover(edit db, "ann", "cy"))
  expect not allows(after_check_ins(7), "ann", db => cover(edit db, "ann", "ann"))
  expect not allows(after_check_ins(7), "ann", db => cover(edit db, "bo", each("ann", "cy")))
}

test "nobody spends a day that they haven't earned" {
  expect not allows(after_check_ins(6), "ann", db => cover(edit db, "ann", "cy"))

  var spent = after_check_ins(7)
  cover(edit spent, "ann", "cy")
  expect not allows(spent, "ann", db => cover(edit db, "ann", "bo"))
  expect not allows(spent, "ann", db => db.check_ins.remove(("larks", "ann", march(10))))
  expect allows(spent, "bo", db => db.check_ins.remove(("larks", "bo", march(10))))
}

test "only a real miss from yesterday can be covered" {
  var start = after_check_ins(7)
  expect not allows(start, "ann", db => cover(edit db, "ann", "cy", day: each(8, 10)))

  start.check_ins.insert(("larks", "bo", march(9)), check_in())
  start.pauses.insert(("larks", "cy", "1"), pause(9, 10, :granted))
  expect not allows(start, "ann", db => cover(edit db, "ann", each("bo", "cy", "di")))
}

test "a cover is never replaced or taken back" {
  var covered = after_check_ins(7)
  cover(edit covered, "ann", "cy")
  expect not allows(covered, "bo", db => cover(edit db, "bo", "cy"))
  expect not allows(covered, "ann", db => db.covers.remove(("larks", "cy", march(9))))
}
