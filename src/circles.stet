// Starting a circle.
import calls { Edit }
import tzdata
import server/backend { Now, Tx, User }
import ./access
import ./limits
import ./rows { Circle, CircleName, Habit, Member }
import ./state { State }

export query mine(user: User, db: State, now: Now) -> List<Text> {
  access.circles_of(db, user, now).map(viewer => viewer.circle.name)
}

// Returns the new circle's id.
export mutation start(
  edit db: State,
  edit tx: Tx,
  name: CircleName,
  habit: Habit,
  zone: Text,
) -> Text {
  clock =
    tzdata.load(zone) else fail calls.invalid("Choose a time zone from the list.", field: "zone")
  limits.check_person_has_room(db, tx.user_id)
  id = tx.new_id()
  started_on = clock.to_local(tx.now).date
  invite_code = tx.new_id()
  circle = Circle { name, zone_name: zone, started_on, organizer_id: tx.user_id, invite_code }
  db.circles.insert(id, circle)
  db.members.insert((id, tx.user_id), Member { habit: access.seal(id, habit), since: started_on })
  id
}

export mutation rename(
  user: User,
  edit db: State,
  now: Now,
  circle_id: Text,
  change: Edit<CircleName>,
) -> CircleName {
  circle = access.organizer(db, user, circle_id, now).circle
  name = change.over(circle.name)
  db.circles.put(circle_id, Circle { ..circle, name })
  name
}
