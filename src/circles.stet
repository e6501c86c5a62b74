// Starting a circle.
import calls
import tzdata
import server/backend { Tx, User }
import ./access
import ./state { Circle, CircleName, State }

export query mine(user: User, db: State) -> List<Text> {
  access.circles_of(db, user).map(circle => circle.name)
}

// Returns the new circle's id.
export mutation start(edit db: State, edit tx: Tx, name: CircleName, zone: Text) -> Text {
  clock =
    tzdata.load(zone) else fail calls.invalid("Choose a time zone from the list.", field: "zone")
  id = tx.new_id()
  started_on = clock.to_local(tx.now).date
  db.circles.insert(id, Circle { name, zone, started_on, organizer_id: tx.user_id })
  id
}
