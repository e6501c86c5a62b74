// Who may see and do what. Queries and mutations get their rows from here, and don't test the user
// themselves.
import server/backend { User }
import ./state { Circle, State }

pub fn circles_of(db: State, user: User) -> List<Circle> {
  db.circles.all().values().filter(circle => circle.organizer_id == user.id)
}
