// The rules about circles and who is in them. `State.rules` names each one.
import server/saved_state { Tx }
import ../ledger
import ../rows { Circle }
import ../state { State }

pub fn circles_change_by_organizer(before: State, after: State, tx: Tx) -> Bool {
  after.circles.all_changes(before.circles, (id, was, becomes) => {
    circle = becomes else return false
    previous = was else return after.is_organizer(id, tx.user_id)
    (before.is_organizer(id, tx.user_id) or is_takeover(before, tx, id, previous, circle))
      and after.is_member(id, circle.organizer_id)
      and (circle.zone_name, circle.started_on) == (previous.zone_name, previous.started_on)
  })
}

fn is_takeover(before: State, tx: Tx, id: Str, was: Circle, becomes: Circle) -> Bool {
  today = was.today(tx.now)
  becomes == Circle { ..was, organizer_id: tx.user_id }
    and before.is_member(id, tx.user_id)
    and before.check_ins.has((id, tx.user_id, today))
    and ledger.is_away(before, id, was.organizer_id, today)
}

// An organizer who is disabled later keeps the job.
pub fn new_organizers_are_enabled(before: State, after: State, tx: Tx) -> Bool {
  after.circles.all_changes(before.circles, (_, was, becomes) => {
    id = becomes?.organizer_id else return true
    id == was?.organizer_id or id == tx.user_id or tx.members.get(id)?.disabled != true
  })
}

// A closed circle's rows are kept, so without this one person could fill the server.
pub fn few_circles_are_started(before: State, after: State, tx: Tx) -> Bool {
  after.circles.all_changes(before.circles, (_, was, becomes) => {
    circle = becomes else return true
    if was is some(previous) { return circle.founder_id == previous.founder_id }
    circle.founder_id == tx.user_id
      and after.circles.count_by(it => it.founding, (circle.founder_id, circle.started_on)) <= 40
  })
}

pub fn requests_are_personal(before: State, after: State, tx: Tx) -> Bool {
  after.join_requests.all_changes(before.join_requests, ((circle_id, person_id), _, becomes) => {
    person_id == tx.user_id or (becomes is none and before.is_organizer(circle_id, tx.user_id))
  })
}

pub fn members_are_admitted(before: State, after: State, tx: Tx) -> Bool {
  after.members.all_changes(before.members, ((circle_id, person_id), was, becomes) => {
    is_own = person_id == tx.user_id
    by_organizer = before.is_organizer(circle_id, tx.user_id)
    match (was, becomes) {
      (none, _) if not before.circles.has(circle_id) => is_own
      (none, _) => by_organizer and before.join_requests.has((circle_id, person_id))
      (some(_), some(_)) => is_own
      (some(_), none) => is_own or by_organizer
    }
  })
}

// A member is due from the day that they're admitted. When they leave, the days that they've been
// through become a past stay.
pub fn past_stays_are_fixed(before: State, after: State, tx: Tx) -> Bool {
  moves_count_from_today = after.members.all_changes(
    before.members,
    ((circle_id, person_id), was, becomes) => {
      today = after.today(circle_id, tx.now) else return false
      previous = was else return becomes?.since == today
      if becomes is some(member) { return member.since == previous.since }
      previous.since >= today
        or after.past_stays.get((circle_id, person_id, previous.since)) == today
    },
  )

  stays_were_lived = after.past_stays.all_changes(
    before.past_stays,
    ((circle_id, person_id, since), was, left_on) => {
      was is none
        and left_on == after.today(circle_id, tx.now)
        and before.members.get((circle_id, person_id))?.since == since
    },
  )

  moves_count_from_today and stays_were_lived
}
