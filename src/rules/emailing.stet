// The rule about the switch for a circle's emails. `State.rules` names it.
import server/saved_state { Tx }
import ../state { State }

pub fn email_choices_are_personal(before: State, after: State, tx: Tx) -> Bool {
  after.email_choices.all_changes(before.email_choices, ((_, id), _, _) => id == tx.user_id)
}
