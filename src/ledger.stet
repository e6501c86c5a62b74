// What the saved rows say of one person in one circle: where they stood on a day, and what they've
// earned.
import time { Date }
import ../share/spare_days { Savings }
import ./meaning
import ./rows { Pause }
import ./span { Span }
import ./state { PersonDay, State }

const days_until_away = 3

pub type Standing = checked_in | covered | paused | missing

// The days on which someone was due. It's read once, and can then be asked about any number of
// days.
pub type Attendance {
  pub readonly circle_id: Text,
  pub readonly person_id: Text,
  member_since: Date?,
  past_stays: List<(PersonDay, Date)>,
  pauses: List<Pause>,
}

// Whether it has all of this person's stays and pauses, and nobody else's.
pub spec fn Attendance.agrees_with(self, db: State) -> Bool {
  opaque

  every day: Date {
    @was_member(day) == meaning.was_member(db, @circle_id, @person_id, day)
      and @was_paused(day) == meaning.was_paused(db, @circle_id, @person_id, day)
  }
}

pub fn Attendance.new(db: State, circle_id: Str, person_id: Str) -> Attendance {
  claim result.circle_id == circle_id and result.person_id == person_id and result.agrees_with(db)

  found = Attendance {
    circle_id,
    person_id,
    member_since: db.members.get((circle_id, person_id))?.since,
    past_stays: db.past_stays.all().under((circle_id, person_id)).to_list(),
    pauses: db.pauses.all().under((circle_id, person_id)).values(),
  }

  prove every (stay, left_on) in found.past_stays {
    (stay.0, stay.1) == (circle_id, person_id) and db.past_stays.row(stay) == left_on
  }

  prove every stay: PersonDay {
    if (stay.0, stay.1) == (circle_id, person_id) and db.past_stays.row(stay) is some(left_on) {
      found.past_stays.has((stay, left_on))
    }
  }

  prove every day: Date {
    if found.was_member(day) { meaning.was_member(db, circle_id, person_id, day) }
  }

  prove every day: Date {
    if meaning.was_member(db, circle_id, person_id, day) { found.was_member(day) }
  }

  prove every day: Date {
    if found.was_paused(day) { meaning.was_paused(db, circle_id, person_id, day) }
  }

  prove every day: Date {
    if meaning.was_paused(db, circle_id, person_id, day) { found.was_paused(day) }
  }

  found
}

fn Attendance.was_member(self, day: Date) -> Bool {
  (@member_since is some(since) and since <= day)
    or @past_stays.any((((_, _, joined_on), left_on)) => joined_on <= day and day < left_on)
}

fn Attendance.was_paused(self, day: Date) -> Bool { @pauses.any(pause => pause.excuses(day)) }

// Returns none if they weren't in the circle on that day.
pub fn Attendance.standing(self, db: State, day: Date) -> Standing? {
  proved require @agrees_with(db)
  claim result == meaning.standing(db, @circle_id, @person_id, day)

  if not @was_member(day) { return none }
  key: PersonDay = (@circle_id, @person_id, day)
  if db.check_ins.has(key) { return :checked_in }
  if db.covers.has(key) { return :covered }
  if @was_paused(day) { :paused } else { :missing }
}

pub fn standing(db: State, circle_id: Str, person_id: Str, day: Date) -> Standing? {
  claim result == meaning.standing(db, circle_id, person_id, day)

  Attendance(db, circle_id, person_id).standing(db, day)
}

pub fn was_due(db: State, circle_id: Str, person_id: Str, day: Date) -> Bool {
  claim result == meaning.was_due(db, circle_id, person_id, day)

  attendance = Attendance(db, circle_id, person_id)
  attendance.was_member(day) and not attendance.was_paused(day)
}

// A friend's cover doesn't show that someone is still around, so it makes no difference here.
pub fn is_away(db: State, circle_id: Str, person_id: Str, today: Date) -> Bool {
  claim result == meaning.is_away(db, circle_id, person_id, today)

  if standing(db, circle_id, person_id, today) != :missing { return false }
  first = today.plus_days(-days_until_away) else panic("the calendar has no earlier day")
  Span { first, until: today }.days().all(day => {
    not db.check_ins.has((circle_id, person_id, day)) and was_due(db, circle_id, person_id, day)
  })
}

// The board's claims judge this. With a claim of its own, `covers.save` isn't proved, since the
// prover then no longer sees that these counts were made.
pub fn savings(db: State, circle_id: Str, person_id: Str) -> Savings {
  Savings {
    check_ins: db.check_ins.count_under((circle_id, person_id)),
    given: db.covers.count_by(it => it.giver, (circle_id, person_id)),
  }
}
