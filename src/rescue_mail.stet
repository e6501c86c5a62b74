// The emails about rescuing yesterday. A receipt says that the reader's offer was used, and an
// appeal asks them to step in.
import json { Json }
import time { Date }
import server/jobs { Queue }
import server/members { Members }
import server/saved_state { Tx }
import ./account
import ./circle_mail { Email, Mailable, Outbox }
import ./date_words { spoken }
import ./journal { Journal }
import ./ledger
import ./payers { Gift }
import ./rows { Circle }
import ./span { day_after }
import ./state { CircleId, PersonId, State }

// A receipt has the figures as the rescue left them, so it's still true if it's held up.
data Receipt { friend_ids: List<Text>, streak: Int, spare_days: Int }
Receipt is Json

type News = receipt(Receipt) | appeal

// Queued letters were saved with these names.
News is Json {
  receipt as "offer_used"
  appeal as "friend_needed"
}

// `day` is the one that was missed.
pub type Letter { circle_id: Text, person_id: Text, day: Date, news: News }
pub Letter is Json { is_saved = true }

pub Letter is Mailable {
  queue_name = "rescues"

  fn reader(self) -> (CircleId, PersonId) { (@circle_id, @person_id) }

  fn write(self, db: State, accounts: Members, now: Moment) -> Email? {
    circle = try db.circles.get(@circle_id)
    match @news {
      :receipt(receipt) => write_receipt(db, circle, @day, receipt)
      :appeal => write_appeal(db, accounts, circle, self, now)
    }
  }
}

// Call this once the gifts have been saved.
pub fn queue_receipts(
  db: State,
  edit tx: Tx,
  circle_id: Str,
  day: Date,
  gifts: [Gift],
  streak: Int,
) {
  for person_id in Set.of(gifts.map(gift => gift.giver_id)) {
    friend_ids = gifts.filter(gift => gift.giver_id == person_id).map(gift => gift.friend_id)
    spare_days = ledger.savings(db, circle_id, person_id).spare_days()
    news = News.receipt(Receipt { friend_ids, streak, spare_days })
    circle_mail.queue(edit tx, Letter { circle_id, person_id, day, news })
  }
}

pub fn queue_appeals(db: State, edit tx: Tx, circle_id: Str, day: Date, misses: [Text]) {
  for (_, person_id) in db.members.keys_in(:under(circle_id)) {
    if not can_help(db, circle_id, person_id, misses) { continue }
    circle_mail.queue(edit tx, Letter { circle_id, person_id, day, news: :appeal })
  }
}

fn can_help(db: State, circle_id: Str, person_id: Str, misses: [Text]) -> Bool {
  ledger.savings(db, circle_id, person_id).spare_days() > 0 and misses.any(id => id != person_id)
}

// Earlier releases gave up on a letter after three days. The store keeps such a letter for thirty.
pub fn retry_older_letters(edit tx: Tx) { Outbox<Letter> {}.retry_all_now(edit tx) }

fn write_receipt(db: State, circle: Circle, day: Date, receipt: Receipt) -> Email {
  streak = receipt.streak.with_noun("day", "days")
  left = receipt.spare_days.with_noun("spare day", "spare days")
  words = """
    Your standing offer in {circle.name} covered {names(db, receipt.friend_ids)} for {spoken(day)}.
    That made the streak {streak}, and left you {left}.
    """
  Email { subject: "Your standing offer saved the streak", words }
}

// Returns none if it would come too late.
fn write_appeal(
  db: State,
  accounts: Members,
  circle: Circle,
  letter: Letter,
  now: Moment,
) -> Email? {
  today = circle.today(now)
  if today != day_after(letter.day) { return none }
  history = Journal(db, letter.circle_id, circle.started_on, today)
  (streak, misses) = (history.streak(db, accounts), history.misses(db))
  if not streak.is_on_the_line or not can_help(db, letter.circle_id, letter.person_id, misses) {
    return none
  }

  length = streak.days.with_noun("day", "days")
  place = circle.zone_name.replace("_", " ")
  words = """
    The streak of {length} in {circle.name} is on the line.
    {names(db, misses)} missed {spoken(letter.day)}, and standing offers can't rescue it.
    You have a spare day to give. The deadline is midnight at the end of {spoken(today)}, in {place}.
    """
  Email { subject: "Your streak is on the line", words }
}

fn names(db: State, ids: [Text]) -> Text {
  all = ids.map(id => account.name_of(db, id))
  if all.size <= 2 { return all.join(" and ") }
  "{all[..all.size - 1].join(", ")} and {all[all.size - 1]}"
}
