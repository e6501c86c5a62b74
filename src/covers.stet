// Rescuing yesterday, by spending spare days on the friends who missed it.
import calls
import time { Date }
import server/backend { Now, User }
import ./access { Viewer }
import ./account
import ./journal { Entry, Journal }
import ./ledger { Standing }
import ./rescue { Effect, Prospect }
import ./rows { Cover, Note }
import ./span { day_before }
import ./state { State }

// `effect` is what the user's cover would do, or none if they can't give one.
pub data Miss { key id: Text, name: Text, is_me: Bool, effect: Effect? }

pub data Yesterday { date: Date, prospect: Prospect, misses: List<Miss>, covered: List<Entry> }

export query yesterday(user: User, db: State, now: Now, circle_id: Text) -> Yesterday {
  history = Journal(db, access.member(db, user, circle_id, now))
  date = day_before(history.viewer.today)
  Yesterday {
    date,
    prospect: rescue.prospect(history.rescuers(db)),
    misses: misses(db, history),
    covered: history.entries(db, date).filter(entry => entry.standing is :covered),
  }
}

fn misses(db: State, history: Journal) -> List<Miss> {
  proved require history.agrees_with(db)

  (viewer, friends) = (history.viewer, history.rescuers(db))
  me = history.people.find_where(person => person.person_id == viewer.id)
    else panic("a viewer is a member")
  var found = List<Miss>()
  for at, person in history.people {
    if not friends[at].has_missed { continue }
    id = person.person_id
    may_cover = obstacle(db, viewer, id, day_before(viewer.today)) is none
    effect = if may_cover { some(rescue.effect_of_cover(friends, me, at)) } else { none }
    found.push(Miss { id, name: account.name_of(db, id), is_me: at == me, effect })
  }

  found
}

// `is_warned` says that the giver was told that this won't save yesterday. Another friend's cover
// can make that so while they're deciding.
export mutation give(
  user: User,
  edit db: State,
  now: Now,
  circle_id: Text,
  friend_id: Text,
  day: Date,
  is_warned: Bool,
  note: Note,
) {
  viewer = access.member(db, user, circle_id, now)
  if obstacle(db, viewer, friend_id, day) is some(reason) { fail calls.invalid(reason) }
  miss = misses(db, Journal(db, viewer)).first_where(it => it.id == friend_id)
  if not is_warned and miss?.effect is some(:strands | :in_vain) {
    fail calls.invalid("This cover would no longer save yesterday, so you've kept your spare day.")
  }

  db.covers.insert((circle_id, friend_id, day), Cover {
    giver_id: user.id,
    note: access.seal(circle_id, note),
  })
}

// Returns why the viewer can't cover this friend, or none if they can.
fn obstacle(db: State, viewer: Viewer, friend_id: Str, day: Date) -> Literal? {
  // The store's rules would all hold if every cover were refused, so this says exactly when one is
  // accepted.
  claim (result is none)
    == (friend_id != viewer.id
      and day == day_before(viewer.today)
      and ledger.standing(db, viewer.circle_id, friend_id, day) == :missing
      and ledger.savings(db, viewer.circle_id, viewer.id).spare_days() >= 1)

  refusal(
    is_own: friend_id == viewer.id,
    is_yesterday: day == day_before(viewer.today),
    standing: ledger.standing(db, viewer.circle_id, friend_id, day),
    can_pay: ledger.savings(db, viewer.circle_id, viewer.id).spare_days() > 0,
  )
}

table refusal(is_own: Bool, is_yesterday: Bool, standing: Standing?, can_pay: Bool) -> Literal? {
  true | _     | _                 | _     => "You can't cover your own miss. Ask a friend."
  _    | false | _                 | _     => "Only a miss from yesterday can be covered."
  _    | _     | none              | _     => "They weren't in this circle yesterday."
  _    | _     | some(:checked_in) | _     => "They checked in yesterday, so they need no cover."
  _    | _     | some(:paused)     | _     => "They were paused yesterday, so they need no cover."
  _    | _     | some(:covered)    | _     => "That miss is already covered, so this cost you nothing."
  _    | _     | some(:missing)    | false => "You have no spare day to give. Seven check-ins earn one."
  _    | _     | some(:missing)    | true  => none
}
