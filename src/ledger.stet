// What the saved rows say of one person in one circle: where they stood on a day, and what they've
// earned.
import time { Date }
import ../share/spare_days { Savings }
import ./rows { Pause }
import ./state { PersonDay, State }

pub type Standing = checked_in | covered | paused | missing

// The days on which someone was due. It's read once, and can then be asked about any number of
// days.
pub type Attendance {
  circle_id: Text,
  pub readonly person_id: Text,
  member_since: Date?,
  past_stays: List<(PersonDay, Date)>,
  pauses: List<Pause>,
}

pub fn Attendance.new(db: State, circle_id: Str, person_id: Str) -> Attendance {
  Attendance {
    circle_id,
    person_id,
    member_since: db.members.get((circle_id, person_id))?.since,
    past_stays: db.past_stays.all().under((circle_id, person_id)).to_list(),
    pauses: db.pauses.all().under((circle_id, person_id)).values(),
  }
}

fn Attendance.was_member(self, day: Date) -> Bool {
  (@member_since is some(since) and since <= day)
    or @past_stays.any((((_, _, joined_on), left_on)) => joined_on <= day and day < left_on)
}

// Returns none if they weren't in the circle on that day.
pub fn Attendance.standing(self, db: State, day: Date) -> Standing? {
  if not @was_member(day) { return none }
  key: PersonDay = (@circle_id, @person_id, day)
  if db.check_ins.has(key) { return :checked_in }
  if db.covers.has(key) { return :covered }
  if @pauses.any(pause => pause.excuses(day)) { :paused } else { :missing }
}

pub fn standing(db: State, circle_id: Str, person_id: Str, day: Date) -> Standing? {
  spec has_checked_in = db.check_ins.row((circle_id, person_id, day)) is not none
  spec is_covered = db.covers.row((circle_id, person_id, day)) is not none
  spec is_paused = any key: (Text, Text, Text) {
    (key.0, key.1) == (circle_id, person_id)
      and db.pauses.row(key) is some(pause)
      and pause.status is :granted
      and pause.days.first <= day
      and day < pause.days.until
  }

  claim match result {
    some(:checked_in) => has_checked_in
    some(:covered) => is_covered
    some(:paused) => is_paused
    some(:missing) => not (has_checked_in or is_covered or is_paused)
    none => not (db.members.row((circle_id, person_id)) is some(member) and member.since <= day)
  }

  Attendance(db, circle_id, person_id).standing(db, day)
}

pub fn savings(db: State, circle_id: Str, person_id: Str) -> Savings {
  Savings {
    check_ins: db.check_ins.count_under((circle_id, person_id)),
    given: db.covers.count_by(it => it.giver, (circle_id, person_id)),
  }
}
