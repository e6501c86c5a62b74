// The email that follows a nudge.
import json { Json }
import time { Date }
import server/members { Members }
import ./account
import ./circle_mail { Email, Mailable }
import ./ledger
import ./state { CircleId, PersonId, State }

pub data Letter { circle_id: Text, friend_id: Text, day: Date }
pub Letter is Json { is_saved = true }

pub Letter is Mailable {
  queue_name = "nudges"

  // A friend chose to send it, and the switch is for the emails that the server decides on.
  obeys_switch = false

  // It's no use after its day. This also drops it at once if the relay refuses it.
  give_up = :after(72h)

  // Nudges have never had one, so a crash just as one is sent can show its reader two.
  has_key = false

  fn reader(self) -> (CircleId, PersonId) { (@circle_id, @friend_id) }

  // It's too late once the day is over, or they're no longer missing.
  fn write(self, db: State, _accounts: Members, now: Moment) -> Email? {
    circle = try db.circles.get(@circle_id)
    if circle.today(now) != @day or ledger.standing(db, @circle_id, @friend_id, @day) != :missing {
      return none
    }

    sender = account.name_of(db, try db.nudges.get((@circle_id, @friend_id))?.sender_id)
    Email {
      subject: "Your friends are waiting for your check-in",
      words: "{sender} nudged you in {circle.name}. There's still time to check in today.",
    }
  }
}
