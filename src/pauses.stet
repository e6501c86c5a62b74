// Planned time off. A member asks for it, and the organizer grants it.
import calls
import time { Date }
import server/backend { Now, Tx, User }
import ./access { Viewer }
import ./account
import ./namesakes { Name, Namesakes }
import ./pause_mail
import ./rows { Note, Pause, PauseStatus }
import ./rules/pausing { granted_before, granted_days, is_within }
import ./span { Span, day_after }
import ./state { PauseKey, State }

const max_length = 60
const max_days_ahead = 365

const own_is_too_soon =
  "Your own pause can begin tomorrow at the earliest. Only a friend can cover a miss."

pub data Plan { first: Date, last: Date, reason: Note }

// `reason` is empty unless the user may see it.
pub data Listed {
  key id: Text,
  person_id: Text,
  name: Name,
  is_mine: Bool,
  first: Date,
  last: Date,
  status: PauseStatus,
  reason: Text,
  may_answer: Bool,
  may_end: Bool,
}

// Lists the pauses that aren't over, soonest first.
export query list(user: User, db: State, now: Now, circle_id: Text) -> List<Listed> {
  claim succeeds == (db.is_member(circle_id, user.id) and db.circles.has(circle_id))

  // Of other people's pauses, a member is sent only those that were granted, and no reasons.
  claim if succeeds and not db.is_organizer(circle_id, user.id) {
    every pause in result {
      pause.person_id == user.id or (pause.status is :granted and pause.reason == "")
    }
  }

  viewer = access.member(db, user, circle_id, now)
  namesakes = Namesakes.in_circle(db, circle_id)
  listed = viewer.pauses(db).map((((_, person_id, id), pause)) => Listed {
    id,
    person_id,
    name: namesakes.name_of(db, viewer, person_id),
    is_mine: person_id == viewer.id,
    first: pause.days.first,
    last: pause.days.last(),
    status: pause.status,
    reason: viewer.pause_reason(person_id, pause),
    may_answer: viewer.may_answer(pause),
    may_end: viewer.may_end(person_id, pause),
  })

  listed.sorted_by(pause => pause.first)
}

export mutation ask(user: User, edit db: State, edit tx: Tx, circle_id: Text, plan: Plan) {
  viewer = access.member(db, user, circle_id, tx.now)
  id = add(edit db, edit tx, viewer, user.id, plan, :asked)
  pause_mail.queue_request(db, edit tx, viewer, id)
}

// The organizer needn't wait to be asked.
export mutation grant(
  user: User,
  edit db: State,
  edit tx: Tx,
  circle_id: Text,
  person_id: Text,
  plan: Plan,
) {
  viewer = access.organizer(db, user, circle_id, tx.now)
  if not db.is_member(circle_id, person_id) { fail calls.not_found("They aren't in this circle.") }
  _ = add(edit db, edit tx, viewer, person_id, plan, :granted)
}

// Returns the pause's id.
pub fn add(
  edit db: State,
  edit tx: Tx,
  viewer: Viewer,
  person_id: Str,
  plan: Plan,
  status: PauseStatus,
) -> Text {
  days = planned_days(plan, viewer.today)
  if status is :granted and days.first < viewer.first_day_to_grant(person_id) {
    fail calls.invalid(own_is_too_soon, field: "first")
  }

  make_room(edit db, viewer.circle_id, person_id, days)
  pause = Pause { days, status, reason: access.seal(viewer.circle_id, plan.reason) }
  id = tx.new_id()
  db.pauses.insert((viewer.circle_id, person_id, id), pause)
  id
}

// Removes the member's declined requests for any of these days.
fn make_room(edit db: State, circle_id: Str, person_id: Str, days: Span) {
  claim every key: PauseKey {
    if succeeds and (key.0, key.1) == (circle_id, person_id) and db.pauses.row(key) is some(left) {
      not left.days.overlaps(days)
    }
  }

  claim identical(db, State { ..old db, pauses: db.pauses })
  claim every key: PauseKey {
    identical(db.pauses.row(key), (old db).pauses.row(key))
      or ((key.0, key.1) == (circle_id, person_id)
        and (old db).pauses.row(key)?.status == :declined
        and db.pauses.row(key) is none)
  }

  spec original = db.pauses
  keys = db.pauses.keys_in(:under((circle_id, person_id)))
  for done, key in keys {
    invariant every it: PauseKey {
      identical(db.pauses.row(it), original.row(it))
        or ((it.0, it.1) == (circle_id, person_id)
          and original.row(it)?.status == :declined
          and db.pauses.row(it) is none)
    }

    invariant every i in 0..done {
      if db.pauses.row(keys[i]) is some(left) { not left.days.overlaps(days) }
    }

    other = db.pauses.get(key) else continue
    if not other.days.overlaps(days) { continue }
    if other.status is not :declined {
      fail calls.invalid("Some of those days are already paused, or have been asked for.")
    }

    db.pauses.remove(key)
  }
}

fn planned_days(plan: Plan, today: Date) -> Span {
  spec wait = plan.first.day_number() - today.day_number()
  spec length = plan.last.day_number() - plan.first.day_number() + 1
  claim succeeds == (0 <= wait <= 365 and 1 <= length <= 60)
  claim if succeeds {
    every day: Date { result.has(day) == (plan.first <= day and day <= plan.last) }
  }

  if plan.first < today {
    fail calls.invalid(
      "A pause can't begin in the past. Only a friend can cover a miss.",
      field: "first",
    )
  }

  if time.days_between(today, plan.first) > max_days_ahead {
    fail calls.invalid("A pause has to begin within a year.", field: "first")
  }

  if plan.last < plan.first {
    fail calls.invalid("The last day can't be before the first.", field: "last")
  }

  if time.days_between(plan.first, plan.last) >= max_length {
    fail calls.invalid("A pause can last up to {max_length} days.", field: "last")
  }

  Span { first: plan.first, until: day_after(plan.last) }
}

// If the answer comes late, only the days that are left are granted.
export mutation approve(
  user: User,
  edit db: State,
  edit tx: Tx,
  circle_id: Text,
  person_id: Text,
  id: Text,
) {
  viewer = access.organizer(db, user, circle_id, tx.now)
  var pause = unanswered(db, (circle_id, person_id, id))
  if pause.days.until <= viewer.today { fail calls.invalid("Those days have already passed.") }
  earliest = viewer.first_day_to_grant(person_id)
  if pause.days.until <= earliest { fail calls.invalid(own_is_too_soon) }
  if pause.days.first < earliest { pause.days.first = earliest }
  pause.status = :granted
  db.pauses.put((circle_id, person_id, id), pause)
  pause_mail.queue_answer(edit tx, viewer, person_id, pause)
}

export mutation decline(
  user: User,
  edit db: State,
  edit tx: Tx,
  circle_id: Text,
  person_id: Text,
  id: Text,
) {
  viewer = access.organizer(db, user, circle_id, tx.now)
  key: PauseKey = (circle_id, person_id, id)
  pause = Pause { ..unanswered(db, key), status: :declined }
  db.pauses.put(key, pause)
  pause_mail.queue_answer(edit tx, viewer, person_id, pause)
}

fn unanswered(db: State, key: PauseKey) -> Pause {
  if db.pauses.get(key) is some(pause) and pause.status is :asked { return pause }
  fail calls.not_found("That request has already been answered or withdrawn.")
}

export mutation end(
  user: User,
  edit db: State,
  now: Now,
  circle_id: Text,
  person_id: Text,
  id: Text,
) {
  viewer = access.speaker_for(db, user, circle_id, person_id, now)
  key: PauseKey = (circle_id, person_id, id)
  pause = db.pauses.get(key) else fail calls.not_found("That pause has already been removed.")
  if not viewer.may_end(person_id, pause) {
    fail calls.invalid("That pause has no later days to end. Only its member can give up today.")
  }

  cut_short(edit db, key, viewer.first_day_to_end(person_id))
}

pub fn end_all(edit db: State, circle_id: Str, person_id: Str, until: Date) {
  spec original = db.pauses
  for key in db.pauses.keys_in(:under((circle_id, person_id))) {
    invariant every other: PauseKey {
      if (other.0, other.1) == (circle_id, person_id) {
        granted_before(until, db.pauses.row(other)) == granted_before(until, original.row(other))
          and is_within(granted_days(db.pauses.row(other)), granted_days(original.row(other)))
      } else {
        identical(db.pauses.row(other), original.row(other))
      }
    }

    invariant every other: PauseKey {
      if db.pauses.row(other) is some(left) { is_within(left.days, original.row(other)?.days) }
    }

    cut_short(edit db, key, until)
  }
}

// Keeps only the granted days before `until`.
fn cut_short(edit db: State, key: PauseKey, until: Date) {
  pause = db.pauses.get(key) else return
  if pause.status is :granted and pause.days.part_before(until) is some(days) {
    db.pauses.put(key, Pause { ..pause, days })
  } else {
    db.pauses.remove(key)
  }
}
