// What a circle's offers, as they stand, could do for yesterday. The board's forecast and the
// evening's covers both come from here.
import time { Date }
import server/members { Members }
import ./journal { Journal }
import ./ledger
import ./meaning
import ./payers { Gift, Payer }
import ./span { day_before }
import ./state { State }

// Returns none unless they can cover every miss. It doesn't ask whether a streak is on the line.
pub fn gifts(db: State, accounts: Members, history: Journal) -> List<Gift>? {
  proved require history.agrees_with(db)
  claim if result is some(planned) {
    meaning.is_an_offered_rescue(
      planned,
      db,
      accounts,
      history.circle_id,
      meaning.yesterday(history.today),
    )
  }

  (circle_id, yesterday) = (history.circle_id, day_before(history.today))
  misses = history.misses(db)
  if misses.any(id => needs_a_friend(db, circle_id, id, yesterday)) { return none }
  willing = history.people.filter_map(person => payer(db, accounts, circle_id, person.person_id))
  payers.share_out(willing, misses)
}

// To carry someone for a third day running takes a friend's own decision.
fn needs_a_friend(db: State, circle_id: Str, id: Str, missed_on: Date) -> Bool {
  previous = day_before(missed_on)
  db.covers.has((circle_id, id, previous)) and db.covers.has((circle_id, id, day_before(previous)))
}

fn payer(db: State, accounts: Members, circle_id: Str, id: Str) -> Payer? {
  offer = try db.offers.get((circle_id, id))
  if not db.is_member(circle_id, id) or accounts.get(id)?.disabled == true { return none }
  days = ledger.savings(db, circle_id, id).spare_days() - offer.keep_back
  Payer { id, days, left_out: offer.left_out }
}
