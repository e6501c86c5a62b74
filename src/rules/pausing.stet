// The rules about pauses. `State.rules` names each one.
import time { Date }
import server/saved_state { Tx }
import ../ledger
import ../rows { Pause }
import ../span { Span }
import ../state { PauseKey, State }

// A member can ask for a pause, or give up days of their own, but can't gain any.
pub fn organizer_grants_pauses(before: State, after: State, tx: Tx) -> Bool {
  after.pauses.all_changes(before.pauses, ((circle_id, person_id, _), was, becomes) => {
    before.is_organizer(circle_id, tx.user_id)
      or (person_id == tx.user_id and is_within(granted_days(becomes), granted_days(was)))
  })
}

pub fn nobody_pauses_their_own_today(before: State, after: State, tx: Tx) -> Bool {
  after.pauses.all_changes(before.pauses, ((circle_id, person_id, _), was, becomes) => {
    today = before.today(circle_id, tx.now) else return false
    person_id != tx.user_id or excuses(was, today) or not excuses(becomes, today)
  })
}

// There are two ways to become due: by losing today's pause, and by joining without one.
pub fn nobody_is_made_due_today(before: State, after: State, tx: Tx) -> Bool {
  pauses_keep_today = after.pauses.all_changes(
    before.pauses,
    ((circle_id, person_id, _), was, becomes) => {
      if person_id == tx.user_id or not after.is_member(circle_id, person_id) { return true }
      today = before.today(circle_id, tx.now) else return false
      excuses(becomes, today) or not excuses(was, today)
    },
  )

  newcomers_are_paused = after.members.all_changes(
    before.members,
    ((circle_id, person_id), was, _) => {
      if person_id == tx.user_id or was is not none { return true }
      today = before.today(circle_id, tx.now) else return false
      not ledger.was_due(after, circle_id, person_id, today)
    },
  )

  pauses_keep_today and newcomers_are_paused
}

pub fn past_pauses_are_fixed(before: State, after: State, tx: Tx) -> Bool {
  after.pauses.all_changes(before.pauses, ((circle_id, _, _), was, becomes) => {
    today = before.today(circle_id, tx.now) else return false
    granted_before(today, was) == granted_before(today, becomes)
  })
}

// This counts requests too, even declined ones, so a member has at most one row for each day.
pub fn pauses_never_overlap(before: State, after: State) -> Bool {
  after.pauses.all_changes(before.pauses, (key, was, becomes) => {
    pause = becomes else return true
    is_within(pause.days, was?.days) or overlaps_no_other(after, key, pause.days)
  })
}

fn overlaps_no_other(db: State, own: PauseKey, days: Span) -> Bool {
  claim result == every key: PauseKey {
    if (key.0, key.1) == (own.0, own.1) and key != own and db.pauses.row(key) is some(other) {
      other.days.until <= days.first or days.until <= other.days.first
    }
  }

  db.pauses.keys_in(:under((own.0, own.1)))
    .all(key => key == own or db.pauses.get(key)?.days.overlaps(days) != true)
}

fn excuses(pause: Pause?, day: Date) -> Bool { pause is some(saved) and saved.excuses(day) }

pub fn granted_days(pause: Pause?) -> Span? {
  if pause is some(saved) and saved.status is :granted { saved.days } else { none }
}

pub fn granted_before(day: Date, pause: Pause?) -> Span? {
  (try granted_days(pause)).part_before(day)
}

pub fn is_within(inner: Span?, outer: Span?) -> Bool {
  part = inner else return true
  outer is some(whole) and whole.first <= part.first and part.until <= whole.until
}
