import ../rows { Offer }
import ../state { allows, is_allowed, march, sample_state }

const open_offer = Offer { keep_back: 0, left_out: [] }

fn with_bos_offer() -> State {
  var db = sample_state()
  db.offers.insert(("larks", "bo"), open_offer)
  db
}

test "only a member makes an offer, and only for themselves" {
  (user, owner) = (each("ann", "bo", "di", ""), each("bo", "di"))
  expect is_allowed(user, db => db.offers.put(("larks", owner), open_offer))
    == (user == "bo" and owner == "bo")
}

test "not even the organizer changes or withdraws someone else's offer" {
  (user, careful) = (each("ann", "bo"), Offer { ..open_offer, keep_back: 1 })
  expect allows(with_bos_offer(), user, db => db.offers.put(("larks", "bo"), careful))
    == (user == "bo")
  expect allows(with_bos_offer(), user, db => db.offers.remove(("larks", "bo"))) == (user == "bo")
}

test "an offer goes when its owner does" {
  is_removed = each(true, false)
  expect is_removed == allows(with_bos_offer(), each("ann", "bo"), db => {
    db.members.remove(("larks", "bo"))
    db.past_stays.insert(("larks", "bo", march(1)), march(10))
    if is_removed { db.offers.remove(("larks", "bo")) }
  })
}
