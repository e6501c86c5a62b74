// Limits that keep a circle to a few friends, and one person from crowding the server.
import calls
import ./state { State }

const max_members = 12
const max_circles_each = 20

pub fn check_circle_has_room(db: State, circle_id: Str) {
  if db.members.count_under(circle_id) >= max_members {
    fail calls.invalid("This circle is full. It has room for {max_members} friends.")
  }
}

pub fn check_person_has_room(db: State, person_id: Str) {
  joined = db.members.count_by(it => it.person, person_id)
  asked = db.join_requests.count_by(it => it.person, person_id)
  if joined + asked >= max_circles_each {
    fail calls.invalid("You can be in up to {max_circles_each} circles. Leave one first.")
  }
}
