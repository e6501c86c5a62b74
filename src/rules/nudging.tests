import ../rows { Nudge }
import ../state { allows, march, sample_state }

test "a friend is nudged at most once a day, and only by a member in their own name" {
  (user, sender_id, last_nudged) = (each("ann", "di"), each("ann", "di"), each(9, 10))
  var start = sample_state()
  start.nudges.put(("larks", "bo"), Nudge { sender_id: "cy", day: march(last_nudged) })
  expect allows(start, user, db => db.nudges.put(("larks", "bo"), Nudge {
    sender_id,
    day: march(10),
  })) == (user == "ann" and sender_id == "ann" and last_nudged == 9)
}
