import ../rows { Cover, Evening, Offer }
import ../state { allows, check_in, cover_by, is_allowed, march, sample_state }

const open_offer = Offer { keep_back: 0, left_out: [] }

fn with_bos_offer() -> State {
  var db = sample_state()
  db.offers.insert(("larks", "bo"), open_offer)
  db
}

test "only a member makes an offer, and only for themselves" {
  (user, owner) = (each("ann", "bo", "di", ""), each("bo", "di"))
  expect is_allowed(user, db => db.offers.put(("larks", owner), open_offer))
    == (user == "bo" and owner == "bo")
}

test "not even the organizer changes or withdraws someone else's offer" {
  (user, careful) = (each("ann", "bo"), Offer { ..open_offer, keep_back: 1 })
  expect allows(with_bos_offer(), user, db => db.offers.put(("larks", "bo"), careful))
    == (user == "bo")
  expect allows(with_bos_offer(), user, db => db.offers.remove(("larks", "bo"))) == (user == "bo")
}

test "an offer goes when its owner does" {
  is_removed = each(true, false)
  expect is_removed == allows(with_bos_offer(), each("ann", "bo"), db => {
    db.members.remove(("larks", "bo"))
    db.past_stays.insert(("larks", "bo", march(1)), march(10))
    if is_removed { db.offers.remove(("larks", "bo")) }
  })
}

// It's March 10, and only Cy missed yesterday. Each of the three has a spare day.
fn with_a_streak_on_the_line() -> State {
  var db = with_bos_offer()
  for id in ["ann", "bo", "cy"] {
    for day in 1..=9 { db.check_ins.insert(("larks", id, march(day)), check_in()) }
  }

  db.check_ins.remove(("larks", "cy", march(9)))
  db
}

// Whether the server may have Bo's offer cover this friend.
fn may_use(before: State, friend_id: Str = "cy", at: Duration = 18h) -> Bool {
  cover = Cover { ..cover_by("bo"), is_from_offer: true }
  allows(before, "", at: at, db => db.covers.put(("larks", friend_id, march(9)), cover))
}

test "an offer pays only as it stands" {
  var db = with_a_streak_on_the_line()
  expect may_use(db)
  expect not allows(db, "", at: 18h, it => it.covers.put(("larks", "cy", march(9)), cover_by("bo")))

  db.offers.put(("larks", "bo"), Offer { keep_back: 1, left_out: [] })
  expect not may_use(db)
  db.offers.put(("larks", "bo"), Offer { keep_back: 0, left_out: ["cy"] })
  expect not may_use(db)
  db.offers.remove(("larks", "bo"))
  expect not may_use(db)
}

test "an offer doesn't cover its owner" {
  var db = with_a_streak_on_the_line()
  db.check_ins.insert(("larks", "cy", march(9)), check_in())
  db.check_ins.remove(("larks", "bo", march(9)))
  expect not may_use(db, "bo")
}

test "offers are used only from 18:00 until midnight" {
  db = with_a_streak_on_the_line()
  expect may_use(db, at: 24h - 1ms)
  expect not may_use(db, at: each(0h, 18h - 1ms, 24h))
}

test "offers aren't used if they leave a miss, or if there's no streak to save" {
  var db = with_a_streak_on_the_line()
  db.check_ins.remove(("larks", "ann", march(each(8, 9))))
  expect not may_use(db)
}

test "offers don't cover anyone for a third day running" {
  var db = with_a_streak_on_the_line()
  first = each(7, 8)
  for day in first..=8 {
    db.check_ins.remove(("larks", "cy", march(day)))
    db.covers.insert(("larks", "cy", march(day)), cover_by("ann"))
  }

  // These are only here so that Ann has earned both of the days that she gave.
  for day in 11..=15 {
    db.check_ins.insert(("larks", "ann", march(day)), check_in())
  }

  expect may_use(db) == (first == 8)
}

test "only a closed circle's evenings stop" {
  var db = sample_state()
  for id in ["larks", "closed"] {
    db.evenings.insert(id, Evening { next_look: Moment.epoch() })
  }

  expect allows(db, "", it => it.evenings.remove("closed"))
  expect not allows(db, "", it => it.evenings.remove("larks"))
}
