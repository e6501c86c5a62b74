// Reminding a friend who is still missing today. They see it on the board, and get an email.
import calls
import server/backend { Tx, User }
import ./access { Viewer }
import ./account
import ./circle_mail
import ./ledger
import ./nudge_mail
import ./rows { Nudge }
import ./state { State }

export mutation send(user: User, edit db: State, edit tx: Tx, circle_id: Text, friend_id: Text) {
  viewer = access.member(db, user, circle_id, tx.now)
  if friend_id == user.id { fail calls.invalid("You can't nudge yourself.") }
  if not db.is_member(circle_id, friend_id) { fail calls.not_found("They aren't in this circle.") }
  if ledger.standing(db, circle_id, friend_id, viewer.today) != :missing {
    fail calls.invalid("They aren't missing today, so they need no nudge.")
  }

  if nudged_by(db, viewer, friend_id) is not none {
    fail calls.invalid("They've already been nudged today.")
  }

  db.nudges.put((circle_id, friend_id), Nudge { sender_id: user.id, day: viewer.today })
  circle_mail.queue(edit tx, nudge_mail.Letter { circle_id, friend_id, day: viewer.today })
}

// Returns the name of whoever has nudged this friend today.
pub fn nudged_by(db: State, viewer: Viewer, friend_id: Str) -> Text? {
  nudge = try db.nudges.get((viewer.circle_id, friend_id))
  if nudge.day == viewer.today { account.name_of(db, nudge.sender_id) } else { none }
}
