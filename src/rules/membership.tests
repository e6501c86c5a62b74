import ../roles { Role }
import ../rows { Circle, Member }
import ../state {
  allows, check_in, is_allowed, join_request, larks, march, member_since, pause, sample_state,
  words,
}

fn admit(edit db: State, id: Str, since: Int = 10) {
  db.members.put(("larks", id), member_since(since))
  db.pauses.put(("larks", id, "1"), pause(10, 11, :granted))
}

fn remove(edit db: State, id: Str, left_on: Int) {
  db.members.remove(("larks", id))
  db.past_stays.put(("larks", id, march(1)), march(left_on))
}

test "only its organizer changes a circle, and hands it only to a member" {
  expect is_allowed("ann", db => db.circles.put("larks", larks("bo")))
  expect not is_allowed("bo", db => db.circles.put("larks", larks("bo")))
  expect not is_allowed("ann", db => db.circles.put("larks", larks("di")))
}

test "a member who has checked in can take the job of an organizer who is away, and no more" {
  (user, last_seen) = (each("bo", "cy", "di"), each(6, 7, 10))
  var before = sample_state()
  before.check_ins.insert(("larks", "ann", march(last_seen)), check_in())
  for id in ["bo", "di"] {
    before.check_ins.insert(("larks", id, march(10)), check_in())
  }

  expect allows(before, user, db => db.circles.put("larks", larks(user)))
    == (user == "bo" and last_seen == 6)
  expect not allows(before, "bo", db => db.circles.put("larks", larks("cy")))
  expect not allows(before, "bo", db => db.circles.put("larks", Circle {
    ..larks("bo"),
    name: "Owls",
  }))
}

test "a circle's days can't be moved" {
  moved = each(
    Circle { ..larks("ann"), zone_name: "Asia/Tokyo" },
    Circle { ..larks("ann"), started_on: march(2) },
  )
  expect not is_allowed("ann", db => db.circles.put("larks", moved))
}

fn start(edit db: State, founder_id: Str, id: Str) {
  db.circles.put(id, Circle { ..larks("bo"), started_on: march(10), invite_code: id, founder_id })
  db.members.put((id, "bo"), member_since(10))
}

test "nobody starts more than forty circles a day, or counts one as someone else's" {
  (earlier, founder_id) = (each(39, 40), each("ann", "bo"))
  var before = sample_state()
  for number in 0..earlier { start(edit before, "bo", "owls {number}") }
  expect allows(before, "bo", db => start(edit db, founder_id, "wrens"))
    == (earlier == 39 and founder_id == "bo")
  expect allows(before, "bo", db => start(edit db, founder_id, "owls 0")) == (founder_id == "bo")
}

test "people ask to join for themselves, and only the organizer turns them away" {
  user = each("ann", "bo", "di", "ed")
  expect is_allowed(user, db => db.join_requests.put(("larks", "ed"), join_request()))
    == (user == "ed")
  expect is_allowed(user, db => db.join_requests.remove(("larks", "di"))) == (user is "ann" | "di")
}

test "only the organizer admits someone, and only if they've asked" {
  expect is_allowed("ann", db => admit(edit db, "di"))
  expect not is_allowed("ann", db => admit(edit db, "ed"))

  // The pause is there already, or else the rule about granting one would refuse this too.
  var before = sample_state()
  before.pauses.put(("larks", "di", "1"), pause(10, 11, :granted))
  expect not allows(before, each("bo", "di"), Role.admin.rank(), db => admit(edit db, "di"))
}

test "nobody is admitted without a pause for today" {
  added = each(none, some(pause(10, 11, :asked)), some(pause(11, 12, :granted)))
  expect not is_allowed("ann", db => {
    db.members.put(("larks", "di"), member_since(10))
    if added is some(other) { db.pauses.put(("larks", "di", "1"), other) }
  })
}

test "a member changes their own habit, and goes by their own choice or the organizer's" {
  user = each("ann", "bo", "cy")
  swimmer = Member { ..member_since(1), habit: words("Swim") }
  expect is_allowed(user, db => db.members.put(("larks", "bo"), swimmer)) == (user == "bo")
  expect is_allowed(user, db => remove(edit db, "bo", 10)) == (user != "cy")
}

test "joining or leaving doesn't change a day that's over" {
  expect not is_allowed("ann", db => admit(edit db, "di", since: 9))
  expect not is_allowed("bo", db => db.members.put(("larks", "bo"), member_since(10)))
  expect not is_allowed("bo", db => db.members.remove(("larks", "bo")))
  expect not is_allowed("bo", db => remove(edit db, "bo", 9))
  expect not is_allowed("ann", db => remove(edit db, "di", 10))
}
