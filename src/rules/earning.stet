// The rules about check-ins, and the spare days that they earn. `State.rules` names each one.
import server/saved_state { Tx }
import ../ledger
import ../span { day_before }
import ../state { State }

pub fn check_ins_are_own_and_todays(before: State, after: State, tx: Tx) -> Bool {
  after.check_ins.all_changes(before.check_ins, ((circle_id, person_id, day), _, _) => {
    person_id == tx.user_id
      and before.is_member(circle_id, person_id)
      and before.today(circle_id, tx.now) == day
  })
}

pub fn covers_are_gifts(before: State, after: State, tx: Tx) -> Bool {
  after.covers.all_changes(before.covers, ((circle_id, friend_id, _), _, becomes) => {
    cover = becomes else return true

    // offering.stet has the rules for a cover that its giver promised ahead.
    (cover.giver_id == tx.user_id or cover.is_from_offer)
      and cover.giver_id != friend_id
      and before.is_member(circle_id, cover.giver_id)
  })
}

pub fn covers_are_for_yesterdays_misses(before: State, after: State, tx: Tx) -> Bool {
  after.covers.all_changes(before.covers, ((circle_id, friend_id, day), _, _) => {
    today = before.today(circle_id, tx.now) else return false
    day == day_before(today) and ledger.standing(before, circle_id, friend_id, day) == :missing
  })
}

// A miss is a cover's key, and the cover is the only record of the charge. So if no cover is ever
// replaced, one miss never costs two spare days.
pub fn covers_are_final(before: State, after: State) -> Bool {
  after.covers.all_old_rows(before.covers, _ => false)
}

// There are two ways to overspend: by giving a day, and by taking back the check-in that earned it.
pub fn spent_days_were_earned(before: State, after: State) -> Bool {
  givers_can_pay = after.covers.all_changes(before.covers, ((circle_id, _, _), _, becomes) => {
    cover = becomes else return true
    has_earned_gifts(after, circle_id, cover.giver_id)
  })

  earnings_stay = after.check_ins.all_changes(
    before.check_ins,
    ((circle_id, person_id, _), _, becomes) => {
      becomes is not none or has_earned_gifts(after, circle_id, person_id)
    },
  )

  givers_can_pay and earnings_stay
}

// This counts for itself, so that it doesn't share a mistake with the balance that mutations go by.
pub fn has_earned_gifts(db: State, circle_id: Str, person_id: Str) -> Bool {
  given = db.covers.count_by(it => it.giver, (circle_id, person_id))
  7 * given <= db.check_ins.count_under((circle_id, person_id))
}
