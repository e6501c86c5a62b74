// The email that follows a nudge.
import json { Json }
import time { Date }
import server/jobs
import server/saved_state { Tx }
import ./account
import ./circle_mail
import ./ledger
import ./state { database, State }

data Reminder { circle_id: Text, friend_id: Text, day: Date }
Reminder is Json { is_saved = true }

data Reminders {}

Reminders is jobs.Queue {
  name = "nudges"
  Value = Reminder
}

pub fn queue(edit tx: Tx, circle_id: Str, friend_id: Str, day: Date) {
  Reminders {}.add(edit tx, circle_id, Reminder { circle_id, friend_id, day })
}

// This runs until the server stops.
pub fn send_queued() {
  Reminders {}.run_calls(database, :one_peer, job => send(job.value))
}

// If this fails, it's called again later.
fn send(reminder: Reminder) {
  words = message(database.state(), reminder, Clock.now()) else return
  subject = "Your friends are waiting for your check-in"
  circle_mail.send(reminder.circle_id, reminder.friend_id, subject, words)
}

// Returns none if the email would come too late, because they've checked in or the day is over.
fn message(db: State, reminder: Reminder, now: Moment) -> Text? {
  Reminder { circle_id, friend_id, day } = reminder
  circle = try db.circles.get(circle_id)
  if circle.today(now) != day or ledger.standing(db, circle_id, friend_id, day) != :missing {
    return none
  }

  sender = account.name_of(db, try db.nudges.get((circle_id, friend_id))?.sender_id)
  "{sender} nudged you in {circle.name}. There's still time to check in today."
}
