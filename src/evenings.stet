// Uses standing offers, with no page open. The server looks at each circle at 18:00, and again that
// evening after each change that could let its offers act.
part proofs/evenings

import time { Date }
import server/jobs
import server/members { Members }
import server/saved_state { Tx }
import ./access
import ./journal { Journal }
import ./meaning
import ./offer_plan
import ./payers { Gift }
import ./rescue_mail
import ./rows { Circle, Cover, Evening }
import ./rules/offering { has_kept_back }
import ./span { day_after, day_before }
import ./state { PersonDay, State, database }

// This runs until the server stops.
pub fn look_when_due() {
  jobs.when_due(database, db => db.evenings.times(it => it.next_look), look)
}

// A look can come late, so it goes by the time that it is now.
fn look(edit db: State, edit tx: Tx, circle_id: Str) {
  claim identical(db, State { ..old db, covers: db.covers, evenings: db.evenings })
  claim identical(tx.members, (old tx).members)
    and tx.now == (old tx).now
    and tx.user_id == (old tx).user_id
  claim db.evenings.differs_only_at((old db).evenings, circle_id)
  claim db.evenings.row(circle_id) is not none or db.members.count_in(:under(circle_id)) == 0
  claim every miss: PersonDay {
    identical(db.covers.row(miss), (old db).covers.row(miss))
      or (was_rescued(miss, old db, db, tx.members)
        and is_tonights(miss, old db, tx.members, tx.now))
  }

  circle = db.circles.get(circle_id) else panic("a circle is never removed")
  if db.members.count_under(circle_id) == 0 {
    db.evenings.remove(circle_id)
    return
  }

  (today, last_day) = (circle.today(tx.now), db.evenings.get(circle_id)?.last_day)
  if not circle.is_evening(tx.now) {
    db.evenings.put(circle_id, Evening { next_look: circle.evening_of(today), last_day })
    return
  }

  history = Journal(db, circle_id, circle.started_on, today)
  try_rescue(edit db, edit tx, history, is_first_look: last_day != today)
  db.evenings.put(circle_id, Evening {
    next_look: circle.evening_of(day_after(today)),
    last_day: today,
  })
}

fn try_rescue(edit db: State, edit tx: Tx, history: Journal, is_first_look: Bool) {
  proved require history.agrees_with(db)
  claim identical(db, State { ..old db, covers: db.covers })
  claim identical(tx.members, (old tx).members)
    and tx.now == (old tx).now
    and tx.user_id == (old tx).user_id
  claim every miss: PersonDay {
    identical(db.covers.row(miss), (old db).covers.row(miss))
      or (was_rescued(miss, old db, db, tx.members)
        and (miss.0, miss.2) == (history.circle_id, meaning.yesterday(history.today))
        and meaning.follows_a_streak(old db, miss.0, history.started_on, miss.2)
        and history.streak(old db, tx.members).is_on_the_line)
  }

  // Most evenings have no miss, and then the whole history needn't be read.
  misses = history.misses(db)
  if misses.is_empty() { return }
  streak = history.streak(db, tx.members)
  if not streak.is_on_the_line { return }
  (circle_id, day) = (history.circle_id, day_before(history.today))
  if offer_plan.gifts(db, tx.members, history) is some(gifts) {
    give(edit db, circle_id, day, gifts)
    saved = streak.if_rescued else panic("a streak that's on the line can be rescued")
    rescue_mail.queue_receipts(db, edit tx, circle_id, day, gifts, saved)
  } else if is_first_look {
    rescue_mail.queue_appeals(db, edit tx, circle_id, day, misses)
  }
}

fn give(edit db: State, circle_id: Str, day: Date, gifts: [Gift]) {
  claim identical(db, State { ..old db, covers: db.covers })
  claim every gift in gifts { db.covers.row((circle_id, gift.friend_id, day)) is not none }
  claim every miss: PersonDay {
    identical(db.covers.row(miss), (old db).covers.row(miss))
      or (db.covers.row(miss) is some(cover) and cover.is_from_offer and any gift in gifts {
        miss == (circle_id, gift.friend_id, day) and cover.giver_id == gift.giver_id
      })
  }

  claim every gift in gifts { has_kept_back(db, circle_id, gift.giver_id) }

  for gift in gifts {
    cover = Cover { giver_id: gift.giver_id, note: access.seal(circle_id, ""), is_from_offer: true }
    db.covers.insert((circle_id, gift.friend_id, day), cover)
  }

  // The plan is proved to fit, but a proof can't follow the store's counts through that loop.
  if not gifts.all(gift => has_kept_back(db, circle_id, gift.giver_id)) {
    panic("a plan leaves each giver what they keep back")
  }
}

// ## Asking for a look

// Has the circle looked at by 18:00 today, or at once if it's later than that.
fn ask_for_look(edit db: State, circle_id: Str, now: Moment) {
  claim only_adds_looks(old db, db)

  circle = db.circles.get(circle_id) else panic("a circle is never removed")
  next_look = circle.evening_of(circle.today(now))
  planned = db.evenings.get(circle_id)
  if planned is some(evening) and evening.next_look <= next_look { return }
  db.evenings.put(circle_id, Evening { next_look, last_day: planned?.last_day })
}

// This is added to every change. A check-in can earn a spare day, a cover leaves fewer misses, and
// an offer can give more. A circle needs no look before its first check-in, since it has no streak.
pub fn follow_change(before: State, edit after: State, tx: Tx) {
  claim only_adds_looks(old after, after)

  if tx.user_id == "" { return }  // A look's own covers call for no other.
  var changed = Set<Text>()
  _ = after.check_ins.all_changes(before.check_ins, (key, _, _) => note(edit changed, key.0))
  _ = after.covers.all_changes(before.covers, (key, _, _) => note(edit changed, key.0))
  _ = after.offers.all_changes(before.offers, (key, _, _) => note(edit changed, key.0))
  for circle_id in changed { ask_for_look(edit after, circle_id, tx.now) }
}

// Returns true, so that `all_changes` goes on.
fn note(edit changed: Set<Text>, circle_id: Str) -> Bool {
  _ = changed.add(circle_id)
  true
}

// The offers of someone whose account is enabled again may now be able to act.
pub fn follow_enabling(edit db: State, person_id: Str, now: Moment) {
  claim only_adds_looks(old db, db)

  for (circle_id, _) in db.members.all_with_key(it => it.person, person_id).keys() {
    ask_for_look(edit db, circle_id, now)
  }
}

// Circles that were saved before there were offers have no look yet.
pub fn include_older_circles(edit db: State, now: Moment) {
  claim only_adds_looks(old db, db)

  for id in db.circles.keys_in(:all) {
    if not db.evenings.has(id) and db.members.count_under(id) > 0 { ask_for_look(edit db, id, now) }
  }
}
