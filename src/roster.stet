// Who is in a circle, and who is waiting to be.
import calls { Edit }
import time { Date }
import server/backend { Now, Tx, User }
import ./access { Viewer }
import ./account
import ./ledger
import ./meaning
import ./namesakes { Name, Namesakes }
import ./pauses
import ./rows { Circle, Habit, Member }
import ./span { day_after }
import ./state { State }

pub data ListedMember {
  key id: Text,
  name: Name,
  habit: Habit,
  since: Date,
  is_me: Bool,
  is_organizer: Bool,
}

pub data Applicant { key id: Text, name: Text, email: Text, habit: Text }
pub data Roster { members: List<ListedMember>, applicants: List<Applicant>, invite_code: Text }

export query list(user: User, db: State, now: Now, circle_id: Text) -> Roster {
  claim succeeds == (db.is_member(circle_id, user.id) and db.circles.has(circle_id))

  // Only the organizer is sent who is waiting, and their email addresses.
  claim if succeeds and not db.is_organizer(circle_id, user.id) { result.applicants.is_empty() }

  viewer = access.member(db, user, circle_id, now)
  namesakes = Namesakes.in_circle(db, circle_id)
  members = db.members.all().under(circle_id).to_list().map((((_, id), member)) => ListedMember {
    id,
    name: namesakes.name_of(db, viewer, id),
    habit: habit_of(viewer, member),
    since: member.since,
    is_me: id == viewer.id,
    is_organizer: id == viewer.circle.organizer_id,
  })

  applicants = viewer.join_requests(db).map(((id, request)) => Applicant {
    id,
    name: account.name_of(db, id),
    email: viewer.open(request.email),
    habit: viewer.open(request.habit),
  })

  Roster {
    members: members.sorted_by(it => it.name.plain[..]),
    applicants,
    invite_code: viewer.circle.invite_code,
  }
}

export mutation set_habit(
  user: User,
  edit db: State,
  now: Now,
  circle_id: Text,
  change: Edit<Habit>,
) -> Habit {
  viewer = access.member(db, user, circle_id, now)
  member = find_member(db, circle_id, user.id)
  habit = change.over(habit_of(viewer, member))
  db.members.put((circle_id, user.id), Member { ..member, habit: access.seal(circle_id, habit) })
  habit
}

export mutation hand_over(
  user: User,
  edit db: State,
  edit tx: Tx,
  circle_id: Text,
  person_id: Text,
) {
  viewer = access.organizer(db, user, circle_id, tx.now)
  _ = find_member(db, circle_id, person_id)
  if tx.members.get(person_id)?.disabled == true {
    fail calls.invalid("Their account is disabled, so they can't be the organizer.")
  }

  db.circles.put(circle_id, Circle { ..viewer.circle, organizer_id: person_id })
}

export mutation take_over(user: User, edit db: State, now: Now, circle_id: Text) {
  claim succeeds
    == ((old db).today(circle_id, now) is some(today)
      and meaning.may_take_over(old db, circle_id, user.id, today))
  claim if fails { identical(db, old db) }

  // They become the organizer, and nothing else changes.
  claim if succeeds and (old db).circles.row(circle_id) is some(circle) {
    db.circles.row(circle_id) == Circle { ..circle, organizer_id: user.id }
  }

  claim identical(db, State { ..old db, circles: db.circles })
  claim db.circles.differs_only_at((old db).circles, circle_id)

  viewer = access.successor(db, user, circle_id, now)
  db.circles.put(circle_id, Circle { ..viewer.circle, organizer_id: viewer.id })
}

export mutation remove(user: User, edit db: State, now: Now, circle_id: Text, person_id: Text) {
  end_stay(edit db, access.organizer(db, user, circle_id, now), person_id, may_close: false)
}

// `may_close` says that they were told that they're the last member. The others can leave while
// they're deciding.
export mutation leave(
  user: User,
  edit db: State,
  now: Now,
  circle_id: Text,
  may_close: Bool = false,
) {
  end_stay(edit db, access.member(db, user, circle_id, now), user.id, may_close)
}

// Their check-ins and covers stay, so the calendar doesn't change, and their spare days are still
// there if they come back.
fn end_stay(edit db: State, viewer: Viewer, person_id: Str, may_close: Bool) {
  (circle_id, today) = (viewer.circle_id, viewer.today)
  since = find_member(db, circle_id, person_id).since
  if person_id == viewer.circle.organizer_id { close_circle(edit db, circle_id, may_close) }
  db.members.remove((circle_id, person_id))
  db.offers.remove((circle_id, person_id))
  if since < today { db.past_stays.insert((circle_id, person_id, since), today) }

  // If the clock was set back, today may be part of an earlier stay, and then it keeps its pause.
  is_still_in = ledger.standing(db, circle_id, person_id, today) is not none
  pauses.end_all(edit db, circle_id, person_id, if is_still_in { day_after(today) } else { today })
}

// The organizer is the last to go, and nobody is left waiting on them.
fn close_circle(edit db: State, circle_id: Str, may_close: Bool) {
  if db.members.count_under(circle_id) > 1 {
    fail calls.invalid("Make someone else the organizer before you leave.")
  }

  if not may_close {
    fail calls.invalid("You're now the last member, so leaving would close this circle for good.")
  }

  for key in db.join_requests.keys_in(:under(circle_id)) { db.join_requests.remove(key) }
}

fn find_member(db: State, circle_id: Str, person_id: Str) -> Member {
  db.members.get((circle_id, person_id)) else fail calls.not_found("They aren't in this circle.")
}

fn habit_of(viewer: Viewer, member: Member) -> Habit {
  Habit.of(viewer.open(member.habit)) else panic("a habit is checked before it's saved")
}
