// The rules about standing offers. `State.rules` names each one.
import server/saved_state { Tx }
import ../state { State }

pub fn offers_are_personal(before: State, after: State, tx: Tx) -> Bool {
  after.offers.all_changes(before.offers, ((circle_id, person_id), _, becomes) => {
    if after.is_member(circle_id, person_id) { person_id == tx.user_id } else { becomes is none }
  })
}

pub fn offers_end_with_the_stay(before: State, after: State) -> Bool {
  after.members.all_changes(before.members, (key, _, becomes) => {
    becomes is not none or not after.offers.has(key)
  })
}
