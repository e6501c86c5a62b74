// The rule about nudges. `State.rules` names it.
import server/saved_state { Tx }
import ../state { State }

pub fn nudges_are_daily(before: State, after: State, tx: Tx) -> Bool {
  after.nudges.all_changes(before.nudges, ((circle_id, friend_id), was, becomes) => {
    nudge = becomes else return false
    nudge.sender_id == tx.user_id
      and before.is_member(circle_id, nudge.sender_id)
      and before.is_member(circle_id, friend_id)
      and before.today(circle_id, tx.now) == nudge.day
      and was?.day != nudge.day
  })
}
