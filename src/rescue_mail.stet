// The emails about rescuing yesterday.
import json { Json }
import time { Date }
import server/jobs
import server/members { Members }
import server/saved_state { Tx }
import ./account
import ./circle_mail
import ./date_words { spoken }
import ./journal { Journal }
import ./ledger
import ./payers { Gift }
import ./rows { Circle }
import ./span { day_after }
import ./state { database, State }

// A receipt has the figures as the rescue left them, so it's still true if it's held up.
data Receipt { friend_ids: List<Text>, streak: Int, spare_days: Int }
Receipt is Json

type News = offer_used(Receipt) | friend_needed
News is Json

// `day` is the one that was missed.
data Letter { circle_id: Text, person_id: Text, day: Date, news: News }
Letter is Json { is_saved = true }

data Letters {}

Letters is jobs.Queue {
  name = "rescues"
  Value = Letter
}

// Call this once the gifts have been saved.
pub fn queue_receipts(
  db: State,
  edit tx: Tx,
  circle_id: Str,
  day: Date,
  gifts: [Gift],
  streak: Int,
) {
  for person_id in Set.of(gifts.map(gift => gift.giver_id)) {
    friend_ids = gifts.filter(gift => gift.giver_id == person_id).map(gift => gift.friend_id)
    spare_days = ledger.savings(db, circle_id, person_id).spare_days()
    news = News.offer_used(Receipt { friend_ids, streak, spare_days })
    Letters {}.add(edit tx, circle_id, Letter { circle_id, person_id, day, news })
  }
}

pub fn queue_appeals(db: State, edit tx: Tx, circle_id: Str, day: Date, misses: [Text]) {
  for (_, person_id) in db.members.keys_in(:under(circle_id)) {
    if not can_help(db, circle_id, person_id, misses) { continue }
    Letters {}.add(edit tx, circle_id, Letter { circle_id, person_id, day, news: :friend_needed })
  }
}

fn can_help(db: State, circle_id: Str, person_id: Str, misses: [Text]) -> Bool {
  ledger.savings(db, circle_id, person_id).spare_days() > 0 and misses.any(id => id != person_id)
}

// Earlier releases gave up on a letter after three days.
pub fn retry_older_letters(edit tx: Tx) { Letters {}.retry_all_now(edit tx) }

// This runs until the server stops.
pub fn send_queued() {
  options = jobs.Options { give_up: :not_ever }
  Letters {}.run_calls(database, :one_peer, job => send(job.value, job.idempotency_key), options)
}

// If this fails, it's called again later.
fn send(letter: Letter, key: Str) {
  (subject, words) = message(database.state(), database.members(), letter, Clock.now()) else return
  circle_mail.send(letter.circle_id, letter.person_id, subject, words, key)
}

// Returns the subject and the text, or none if the email is no longer to be sent.
fn message(db: State, accounts: Members, letter: Letter, now: Moment) -> (Text, Text)? {
  Letter { circle_id, person_id, day, news } = letter
  if not db.is_member(circle_id, person_id) or not db.wants_email(circle_id, person_id) {
    return none
  }

  circle = try db.circles.get(circle_id)
  match news {
    :offer_used(receipt) =>
      ("Your standing offer saved the streak", thanks(db, circle, day, receipt))
    :friend_needed => ("Your streak is on the line", try appeal(db, accounts, circle, letter, now))
  }
}

fn thanks(db: State, circle: Circle, day: Date, receipt: Receipt) -> Text {
  streak = receipt.streak.with_noun("day", "days")
  left = receipt.spare_days.with_noun("spare day", "spare days")
  """
    Your standing offer in {circle.name} covered {names(db, receipt.friend_ids)} for {spoken(day)}.
    That made the streak {streak}, and left you {left}.
    """
}

// Returns none if it would come too late.
fn appeal(db: State, accounts: Members, circle: Circle, letter: Letter, now: Moment) -> Text? {
  today = circle.today(now)
  if today != day_after(letter.day) { return none }
  history = Journal(db, letter.circle_id, circle.started_on, today)
  (streak, misses) = (history.streak(db, accounts), history.misses(db))
  if not streak.is_on_the_line or not can_help(db, letter.circle_id, letter.person_id, misses) {
    return none
  }

  length = streak.days.with_noun("day", "days")
  place = circle.zone_name.replace("_", " ")
  """
    The streak of {length} in {circle.name} is on the line.
    {names(db, misses)} missed {spoken(letter.day)}, and standing offers can't rescue it.
    You have a spare day to give. The deadline is midnight at the end of {spoken(today)}, in {place}.
    """
}

fn names(db: State, ids: [Text]) -> Text {
  all = ids.map(id => account.name_of(db, id))
  if all.size <= 2 { return all.join(" and ") }
  "{all[..all.size - 1].join(", ")} and {all[all.size - 1]}"
}
