// Checking in. Each call says which day the person was looking at, so that a page left open past
// midnight can't count for the wrong one.
import calls
import time { Date }
import server/backend { Now, User }
import ./access { Viewer }
import ./ledger
import ./meaning
import ./rows { CheckIn, Note }
import ./state { PersonDay, State }

// Returns whether this one has earned a spare day.
export mutation add(
  user: User,
  edit db: State,
  now: Now,
  circle_id: Text,
  day: Date,
  note: Note,
) -> Bool {
  spec own = (circle_id, user.id, day)
  spec is_valid = (old db).is_member(circle_id, user.id) and (old db).today(circle_id, now) == day
  claim succeeds == (is_valid and (old db).check_ins.row(own) is none)
  claim if fails { identical(db, old db) }
  claim if succeeds {
    db.check_ins.row(own) is some(saved)
      and saved.at == now
      and identical(saved.note, access.seal(circle_id, note))
  }

  claim identical(db, State { ..old db, check_ins: db.check_ins })
  claim db.check_ins.differs_only_at((old db).check_ins, own)
  claim if succeeds {
    count = meaning.check_ins(db, circle_id, user.id)
    count == meaning.check_ins(old db, circle_id, user.id) + 1 and result == (count % 7 == 0)
  }

  key = todays_key(access.member(db, user, circle_id, now), day)
  if db.check_ins.has(key) { fail calls.invalid("You've already checked in today.") }
  db.check_ins.insert(key, CheckIn { at: now, note: access.seal(circle_id, note) })
  ledger.savings(db, circle_id, user.id).progress() == 0
}

export mutation undo(user: User, edit db: State, now: Now, circle_id: Text, day: Date) {
  spec own = (circle_id, user.id, day)
  spec is_valid = (old db).is_member(circle_id, user.id) and (old db).today(circle_id, now) == day

  // This is the balance without the check-in. If that's a debt, the refusal puts the row back.
  claim succeeds == (is_valid and meaning.spare_days(db, circle_id, user.id) >= 0)
  claim if is_valid { db.check_ins.row(own) is none }
  claim identical(db, State { ..old db, check_ins: db.check_ins })
  claim db.check_ins.differs_only_at((old db).check_ins, own)

  viewer = access.member(db, user, circle_id, now)
  if day != viewer.today { fail calls.invalid("Only today's check-in can be undone.") }
  db.check_ins.remove((circle_id, user.id, day))
  if ledger.savings(db, circle_id, user.id).spare_days() < 0 {
    fail calls.invalid(
      "This check-in has to stay, since you've given away the spare day it earned."
    )
  }
}

fn todays_key(viewer: Viewer, day: Date) -> PersonDay {
  if day < viewer.today {
    fail calls.invalid("That day is over. Only a friend can cover it now.")
  }

  if day != viewer.today { fail calls.invalid("That day hasn't begun yet.") }
  (viewer.circle_id, viewer.id, day)
}
