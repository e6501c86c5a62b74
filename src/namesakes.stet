// Telling apart the people in a circle who share a name.
import ../share/names
import ./access { Viewer }
import ./account
import ./journal
import ./state { State }

// How many of a circle's people have each name. Those who have left count, since they may still
// need covering.
pub type Namesakes { counts: Map<Text, Int> }

pub fn Namesakes.new(db: State, circle_id: Str) -> Namesakes {
  var counts = Map<Text, Int>()
  for id in journal.members_past_and_present(db, circle_id) {
    counts.get_or_insert(names.as_seen(account.name_of(db, id)), 0) += 1
  }

  Namesakes { counts }
}

// Returns their name, with their habit if someone else has that name too.
pub fn Namesakes.label(self, db: State, viewer: Viewer, person_id: Str) -> Text {
  name = names.as_seen(account.name_of(db, person_id))
  is_shared = @counts.get(name) is some(count) and count > 1
  if is_shared { names.with_habit(name, viewer.habit_of(db, person_id)) } else { name }
}
