// The rules about standing offers. `State.rules` names each one.
import time { Date }
import server/saved_state { Tx }
import ../journal { Journal }
import ../meaning
import ../span { day_before }
import ../state { State }

pub fn offers_are_personal(before: State, after: State, tx: Tx) -> Bool {
  after.offers.all_changes(before.offers, ((circle_id, person_id), _, becomes) => {
    if after.is_member(circle_id, person_id) { person_id == tx.user_id } else { becomes is none }
  })
}

pub fn offers_end_with_the_stay(before: State, after: State) -> Bool {
  after.members.all_changes(before.members, (key, _, becomes) => {
    becomes is not none or not after.offers.has(key)
  })
}

pub fn covers_were_offered(before: State, after: State, tx: Tx) -> Bool {
  after.covers.all_changes(before.covers, ((circle_id, friend_id, _), _, becomes) => {
    cover = becomes else return true
    if not cover.is_from_offer { return true }
    offer = before.offers.get((circle_id, cover.giver_id)) else return false
    not offer.left_out.has(friend_id)
      and after.offers.get((circle_id, cover.giver_id)) == offer
      and has_kept_back(after, circle_id, cover.giver_id)
      and tx.members.get(cover.giver_id)?.disabled != true
  })
}

// This counts for itself, so that it doesn't share a mistake with the plan.
pub fn has_kept_back(db: State, circle_id: Str, giver_id: Str) -> Bool {
  offer = db.offers.get((circle_id, giver_id)) else return false
  given = db.covers.count_by(it => it.giver, (circle_id, giver_id))
  7 * (given + offer.keep_back) <= db.check_ins.count_under((circle_id, giver_id))
}

pub fn offers_carry_nobody_for_long(before: State, after: State) -> Bool {
  after.covers.all_changes(before.covers, ((circle_id, friend_id, day), _, becomes) => {
    becomes?.is_from_offer != true
      or not before.covers.has((circle_id, friend_id, day_before(day)))
      or not before.covers.has((circle_id, friend_id, day_before(day_before(day))))
  })
}

pub fn offers_only_save_streaks(before: State, after: State, tx: Tx) -> Bool {
  after.covers.all_changes(before.covers, ((circle_id, _, _), _, becomes) => {
    if becomes?.is_from_offer != true { return true }
    circle = before.circles.get(circle_id) else return false
    today = circle.today(tx.now)
    circle.is_evening(tx.now)
      and Journal(before, circle_id, circle.started_on, today)
        .streak(before, tx.members).is_on_the_line
      and is_yesterday_whole(after, circle_id, circle.started_on, today)
  })
}

fn is_yesterday_whole(db: State, circle_id: Str, started_on: Date, today: Date) -> Bool {
  claim result == meaning.has_no_miss(db, circle_id, meaning.yesterday(today))

  misses = Journal(db, circle_id, started_on, today).misses(db)
  prove misses.is_empty() or misses.has(misses[0])
  misses.is_empty()
}

pub fn evenings_go_on(before: State, after: State) -> Bool {
  after.evenings.all_changes(before.evenings, (circle_id, _, becomes) => {
    becomes is not none or after.members.count_under(circle_id) == 0
  })
}
