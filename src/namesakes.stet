// Telling apart the people in a circle who share a name.
import ./access { Viewer }
import ./account
import ./journal
import ./state { State }

// A name that's sent for a choice about someone. `told_apart` is like "Sam (Swim)" or
// "Sam (has left)" if it needs to be. A name that's sent as a Text is always plain.
pub data Name { plain: Text, told_apart: Text }

// How many of some people have each name.
pub type Namesakes { counts: Map<Text, Int> }

// Those who have left count, since they may still need covering.
pub fn Namesakes.in_circle(db: State, circle_id: Str) -> Namesakes {
  Namesakes.among(db, journal.members_past_and_present(db, circle_id))
}

pub fn Namesakes.among(db: State, person_ids: [Text]) -> Namesakes {
  var counts = Map<Text, Int>()
  for id in person_ids {
    counts.get_or_insert(as_seen(account.name_of(db, id)), 0) += 1
  }

  Namesakes { counts }
}

pub fn Namesakes.name_of(self, db: State, viewer: Viewer, person_id: Str) -> Name {
  plain = account.name_of(db, person_id)
  seen = as_seen(plain)
  told_apart = if @is_shared(seen) {
    with_habit(seen, viewer.habit_of(db, person_id))
  } else {
    seen
  }

  Name { plain, told_apart }
}

// An offer lists former members beside present ones, so it marks anyone who has left, namesake or
// not. It shows a name that needs nothing added just as it was typed.
pub fn Namesakes.name_in_offer(self, db: State, viewer: Viewer, person_id: Str) -> Name {
  (plain, habit) = (account.name_of(db, person_id), viewer.habit_of(db, person_id))
  seen = as_seen(plain)
  told_apart = if @is_shared(seen) or habit is none { with_habit(seen, habit) } else { plain }
  Name { plain, told_apart }
}

fn Namesakes.is_shared(self, seen: Str) -> Bool { @counts.get(seen) is some(count) and count > 1 }

// A name as a page shows it, which is without any extra spaces that were typed.
fn as_seen(name: Str) -> Text { name.words().list().join(" ") }

// Someone has no habit once they've left the circle.
fn with_habit(name: Str, habit: Text?) -> Text { "{name} ({habit else "has left"})" }

expect as_seen(" Sam  Lee ") == "Sam Lee"
