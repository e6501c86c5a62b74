// Who may see and do what. Queries and mutations ask here for a Viewer of the circle, and don't
// test the user themselves.
import calls
import time { Date }
import server/backend { User }
import server/private_rows { Private, Reader }
import ./rows { Circle }
import ./state { State }

// A member, looking at their circle today. Only this module can make one.
pub check Viewer {
  pub readonly id: Text,
  pub readonly circle_id: Text,
  pub readonly circle: Circle,
  pub readonly today: Date,
  reader: Reader,
}

// A stranger gets the same answer whether or not the circle exists.
const not_yours = "You aren't a member of this circle."

pub fn member(db: State, user: User, circle_id: Str, now: Moment) -> Viewer {
  claim succeeds == (db.members.has((circle_id, user.id)) and db.circles.has(circle_id))
  claim if succeeds { result.id == user.id and result.reader.owner == circle_id }

  if not db.is_member(circle_id, user.id) { fail calls.not_found(not_yours) }
  circle = db.circles.get(circle_id) else fail calls.not_found(not_yours)
  today = circle.today(now)
  Viewer { id: user.id, circle_id, circle, today, reader: private_rows.read_as(circle_id) }
}

pub fn circles_of(db: State, user: User, now: Moment) -> List<Viewer> {
  keys = db.members.all_with_key(it => it.person, user.id).keys()
  keys.map(((circle_id, _)) => member(db, user, circle_id, now))
}
