import ../state { allows, is_allowed, pause, sample_state }

const bos_pause: (Text, Text, Text) = ("larks", "bo", "1")

// Bo has been paused since March 8, and is due back on the 15th.
fn during_pause() -> State {
  var db = sample_state()
  db.pauses.insert(bos_pause, pause(8, 15, :granted))
  db
}

test "a member asks for their own pause, and only the organizer grants it" {
  user = each("ann", "bo", "cy")
  expect is_allowed(user, db => db.pauses.put(bos_pause, pause(10, 12, :asked))) == (user != "cy")
  expect is_allowed(user, db => db.pauses.put(bos_pause, pause(10, 12, :granted)))
    == (user == "ann")
}

test "a member can cut their pause short, but not lengthen it" {
  expect allows(during_pause(), "bo", db => db.pauses.put(bos_pause, pause(8, 10, :granted)))
  expect not allows(during_pause(), "bo", db => db.pauses.put(bos_pause, pause(8, 16, :granted)))
}

test "nobody makes today a paused day for themselves" {
  key: PauseKey = ("larks", "ann", "1")
  first = each(10, 11)
  was = each(none, some(pause(10, 13, :asked)), some(pause(12, 13, :granted)))
  var before = sample_state()
  if was is some(saved) { before.pauses.insert(key, saved) }
  expect allows(before, "ann", db => db.pauses.put(key, pause(first, 13, :granted)))
    == (first == 11)
}

test "only its member can take today out of a pause" {
  (user, until) = (each("ann", "bo"), each(10, 11))
  expect allows(during_pause(), user, db => db.pauses.put(bos_pause, pause(8, until, :granted)))
    == (user == "bo" or until == 11)
}

test "not even the organizer can pause or unpause a day that's over" {
  var over = sample_state()
  over.pauses.insert(bos_pause, pause(8, 10, :granted))
  before = each(over, during_pause())
  expect not is_allowed("ann", db => db.pauses.put(bos_pause, pause(9, 12, :granted)))
  expect not allows(before, "ann", db => db.pauses.put(bos_pause, pause(8, 9, :granted)))
  expect not allows(before, "ann", db => db.pauses.put(bos_pause, pause(8, 15, :declined)))
  expect not allows(before, "ann", db => db.pauses.remove(bos_pause))
}

test "a member has one pause or request for a day" {
  (person, first) = (each("bo", "cy"), each(14, 15))
  added = pause(first, 20, each(:asked, :granted, :declined))
  expect allows(during_pause(), "ann", db => db.pauses.put(("larks", person, "2"), added))
    == (person == "cy" or first == 15)
}
