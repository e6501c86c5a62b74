// The emails about rescuing yesterday.
import json { Json }
import time { Date }
import zone
import server/jobs
import server/saved_state { Tx }
import ./account
import ./circle_mail
import ./rows { Circle }
import ./state { database, State }

// A receipt has the figures as the rescue left them, so it's still true if it's held up.
pub data Receipt { friend_ids: List<Text>, streak: Int, spare_days: Int }
pub Receipt is Json

pub type News = offer_used(Receipt)
pub News is Json

// `day` is the one that was missed.
pub data Letter { circle_id: Text, person_id: Text, day: Date, news: News }
pub Letter is Json { is_saved = true }

data Letters {}

Letters is jobs.Queue {
  name = "rescues"
  Value = Letter
}

pub fn queue(edit tx: Tx, letter: Letter) { Letters {}.add(edit tx, letter.circle_id, letter) }

// This runs until the server stops.
pub fn send_queued() {
  Letters {}.run_calls(database, :one_peer, job => send(job.value, job.idempotency_key))
}

// If this fails, it's called again later.
fn send(letter: Letter, key: Str) {
  (subject, words) = message(database.state(), letter) else return
  circle_mail.send(letter.circle_id, letter.person_id, subject, words, key)
}

// Returns the subject and the text, or none if the email is no longer to be sent.
fn message(db: State, letter: Letter) -> (Text, Text)? {
  Letter { circle_id, person_id, day, news } = letter
  if not db.is_member(circle_id, person_id) or not db.wants_email(circle_id, person_id) {
    return none
  }

  circle = try db.circles.get(circle_id)
  match news {
    :offer_used(receipt) =>
      ("Your standing offer saved the streak", thanks(db, circle, day, receipt))
  }
}

fn thanks(db: State, circle: Circle, day: Date, receipt: Receipt) -> Text {
  streak = receipt.streak.with_noun("day", "days")
  left = receipt.spare_days.with_noun("spare day", "spare days")
  """
    Your standing offer in {circle.name} covered {names(db, receipt.friend_ids)} for {spoken(day)}.
    That made the streak {streak}, and left you {left}.
    """
}

fn names(db: State, ids: [Text]) -> Text {
  all = ids.map(id => account.name_of(db, id))
  if all.size <= 2 { return all.join(" and ") }
  "{all[..all.size - 1].join(", ")} and {all[all.size - 1]}"
}

fn spoken(day: Date) -> Text { zone.format("%B %-d", day.start_of_day()) }
