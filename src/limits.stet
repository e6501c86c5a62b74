// Limits that keep a circle to a few friends, and one person from crowding the server.
import calls
import time { Date }
import ./state { State }

const max_members = 12
const max_circles_each = 20
const max_daily_starts = 40

pub fn check_circle_has_room(db: State, circle_id: Str) {
  if db.members.count_under(circle_id) >= max_members {
    fail calls.invalid("This circle is full. It has room for {max_members} friends.")
  }
}

pub fn check_person_has_room(db: State, person_id: Str) {
  joined = db.members.count_by(it => it.person, person_id)
  asked = db.join_requests.count_by(it => it.person, person_id)
  if joined + asked >= max_circles_each {
    fail calls.invalid("You can be in up to {max_circles_each} circles. Leave one first.")
  }
}

// This counts closed circles too, since their rows are kept.
pub fn check_person_may_start(db: State, person_id: Str, day: Date) {
  if db.circles.count_by(it => it.founding, (person_id, day)) >= max_daily_starts {
    fail calls.invalid("You can start up to {max_daily_starts} circles a day. Try again tomorrow.")
  }
}
