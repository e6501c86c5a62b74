// What the brief's words mean, in terms of the saved rows alone. Claims are stated with these, and
// they never run. They call none of the code that they judge, so that one slip can't change both.
import time { Date }
import ./ledger { Standing }
import ./state { PauseKey, PersonDay, State }
import ./streak { Outcome }

// A stay includes the day of admission, but not the day of leaving.
pub spec fn was_member(db: State, circle_id: Str, person_id: Str, day: Date) -> Bool {
  (db.members.row((circle_id, person_id)) is some(member) and member.since <= day)
    or any stay: PersonDay {
      (stay.0, stay.1) == (circle_id, person_id)
        and db.past_stays.row(stay) is some(left_on)
        and stay.2 <= day
        and day < left_on
    }
}

pub spec fn was_paused(db: State, circle_id: Str, person_id: Str, day: Date) -> Bool {
  any key: PauseKey {
    (key.0, key.1) == (circle_id, person_id)
      and db.pauses.row(key) is some(pause)
      and pause.status is :granted
      and pause.days.first <= day
      and day < pause.days.until
  }
}

pub spec fn standing(db: State, circle_id: Str, person_id: Str, day: Date) -> Standing? {
  if not was_member(db, circle_id, person_id, day) { return none }
  if db.check_ins.row((circle_id, person_id, day)) is not none { return :checked_in }
  if db.covers.row((circle_id, person_id, day)) is not none { return :covered }
  if was_paused(db, circle_id, person_id, day) { :paused } else { :missing }
}

pub spec fn outcome(db: State, circle_id: Str, day: Date) -> Outcome {
  opaque

  if any id: Text { standing(db, circle_id, id, day) == :missing } { return :short }
  is_anyone_in = any id: Text {
    standing(db, circle_id, id, day) is some(:checked_in | :covered)
  }

  if is_anyone_in { :kept } else { :rest }
}
