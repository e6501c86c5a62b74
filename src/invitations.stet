// How someone gets into a circle: they open its link and ask, and the organizer answers.
import calls
import server/backend { Now, Tx, User }
import ./access { Preview }
import ./limits
import ./pauses
import ./rows { Circle, Habit, JoinRequest, Member }
import ./state { State }

pub type Progress = not_asked | waiting | admitted(circle_id: Text)
pub data Invitation { circle: Preview, progress: Progress }
pub data Awaited { key circle_id: Text, circle: Preview }

export query open(user: User, db: State, code: Text) -> Invitation {
  (id, circle) = access.invited_to(db, code)
  if db.is_member(id, user.id) { return Invitation { circle, progress: :admitted(id) } }
  has_asked = db.join_requests.has((id, user.id))
  Invitation { circle, progress: if has_asked { :waiting } else { :not_asked } }
}

export query awaited(user: User, db: State) -> List<Awaited> {
  access.awaited_circles(db, user).map(((circle_id, circle)) => Awaited { circle_id, circle })
}

export mutation ask(user: User, edit db: State, edit tx: Tx, code: Text, habit: Habit) {
  (id, _) = access.invited_to(db, code)
  if db.is_member(id, user.id) { fail calls.invalid("You're already in this circle.") }
  if db.join_requests.has((id, user.id)) { fail calls.invalid("You've already asked to join.") }
  limits.check_person_has_room(db, user.id)
  email = tx.members.get(user.id)?.name else panic("whoever is signed in has an account")
  request = JoinRequest { habit: access.seal(id, habit), email: access.seal(id, email) }
  db.join_requests.insert((id, user.id), request)
}

export mutation withdraw(user: User, edit db: State, circle_id: Text) {
  if not db.join_requests.has((circle_id, user.id)) {
    fail calls.not_found("Your request has already been answered or withdrawn.")
  }

  db.join_requests.remove((circle_id, user.id))
}

// A newcomer's first day is paused, since they may not hear that they're in until it's over.
export mutation admit(user: User, edit db: State, edit tx: Tx, circle_id: Text, person_id: Text) {
  viewer = access.organizer(db, user, circle_id, tx.now)
  request = take_request(edit db, circle_id, person_id)
  limits.check_circle_has_room(db, circle_id)
  db.members.insert((circle_id, person_id), Member { habit: request.habit, since: viewer.today })
  first_day = pauses.Plan { first: viewer.today, last: viewer.today, reason: "Just joined" }
  _ = pauses.add(edit db, edit tx, viewer, person_id, first_day, :granted)
}

export mutation decline(user: User, edit db: State, now: Now, circle_id: Text, person_id: Text) {
  _ = access.organizer(db, user, circle_id, now)
  _ = take_request(edit db, circle_id, person_id)
}

fn take_request(edit db: State, circle_id: Str, person_id: Str) -> JoinRequest {
  request = db.join_requests.get((circle_id, person_id))
    else fail calls.not_found("That request has already been answered or withdrawn.")
  db.join_requests.remove((circle_id, person_id))
  request
}

// The old link stops working. Those who have already asked go on waiting.
export mutation replace_link(user: User, edit db: State, edit tx: Tx, circle_id: Text) {
  viewer = access.organizer(db, user, circle_id, tx.now)
  db.circles.put(circle_id, Circle { ..viewer.circle, invite_code: tx.new_id() })
}
