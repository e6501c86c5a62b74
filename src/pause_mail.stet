// The emails about a request for a pause, and about its answer.
import json { Json }
import time { Date }
import server/members { Members }
import server/saved_state { Tx }
import ./access { Viewer }
import ./account
import ./circle_mail { Email, Mailable }
import ./date_words { in_full, in_short }
import ./rows { Pause }
import ./span { Span }
import ./state { CircleId, PersonId, State }

// An answer is kept as it was given, since its pause can be ended or replaced before it's sent.
data Answer { organizer_id: Text, is_granted: Bool, first: Date, last: Date }
Answer is Json

// A request is read again at each try, since it may have been answered meanwhile.
type News = asked(asker_id: Text, pause_id: Text) | answered(Answer)
News is Json

pub type Letter { circle_id: Text, person_id: Text, news: News }
pub Letter is Json { is_saved = true }

pub Letter is Mailable {
  queue_name = "pauses"
  links_to = :pauses

  fn reader(self) -> (CircleId, PersonId) { (@circle_id, @person_id) }

  fn write(self, db: State, _accounts: Members, now: Moment) -> Email? {
    message(db, self, now)?.written()
  }
}

pub fn queue_request(db: State, edit tx: Tx, asker: Viewer, pause_id: Str) {
  is_for_everyone = asker.is_organizer_away(db)
  for (_, person_id) in db.members.keys_in(:under(asker.circle_id)) {
    if is_for_everyone or person_id == asker.circle.organizer_id {
      queue(edit tx, asker, person_id, :asked(asker_id: asker.id, pause_id: pause_id))
    }
  }
}

// `pause` is the request as the answer left it.
pub fn queue_answer(edit tx: Tx, organizer: Viewer, asker_id: Str, pause: Pause) {
  answer = Answer {
    organizer_id: organizer.id,
    is_granted: pause.status is :granted,
    first: pause.days.first,
    last: pause.days.last(),
  }

  queue(edit tx, organizer, asker_id, :answered(answer))
}

// Nobody is emailed about what they did themselves.
fn queue(edit tx: Tx, actor: Viewer, person_id: Str, take news: News) {
  if person_id == actor.id { return }
  circle_mail.queue(edit tx, Letter { circle_id: actor.circle_id, person_id, news })
}

// ## When it's dropped

pub proof fn is_sent_while_wanted_and_news(
  letter: Letter,
  db: State,
  accounts: Members,
  now: Moment,
) {
  spec is_wanted = db.is_member(letter.circle_id, letter.person_id)
    and db.email_choices.row((letter.circle_id, letter.person_id)) != false
  claim if circle_mail.email_for(letter, db, accounts, now) returns email {
    (email is not none)
      == (is_wanted
        and db.today(letter.circle_id, now) is some(today)
        and is_still_news(db, letter, today))
  }
}

spec fn is_still_news(db: State, letter: Letter, today: Date) -> Bool {
  :asked(asker_id, pause_id) = letter.news else return true
  db.pauses.row((letter.circle_id, asker_id, pause_id)) is some(pause)
    and pause.status is :asked
    and today < pause.days.until
}

// ## What the reader is told

// An email is written from this alone.
data Message { circle_name: Text, today: Date, content: Content }

// `unseen_request` is for a reader who may not see who asked, for which days or why.
type Content =
  | request(asker: Text, days: Span, reason: Text)
  | unseen_request(organizer: Text, is_away: Bool)
  | answer(organizer: Text, given: Answer)

// Returns none if it's too late.
fn message(db: State, letter: Letter, now: Moment) -> Message? {
  // Whoever it was queued for, only the organizer is told of someone else's request.
  claim if letter.news is :asked(asker_id, _)
      and asker_id != letter.person_id
      and result is some(told) {
    if db.is_organizer(letter.circle_id, letter.person_id) {
      told.content is :request(_, _, _)
    } else {
      told.content is :unseen_request(_, _)
    }
  }

  reader = try access.addressee(db, letter.circle_id, letter.person_id, now)
  content = match letter.news {
    :asked(asker_id, pause_id) => try about_request(db, reader, asker_id, pause_id)
    :answered(given) =>
      Content.answer(organizer: account.name_of(db, given.organizer_id), given: given)
  }

  Message { circle_name: reader.circle.name, today: reader.today, content }
}

fn about_request(db: State, reader: Viewer, asker_id: Str, pause_id: Str) -> Content? {
  pause = try db.pauses.get((reader.circle_id, asker_id, pause_id))
  if pause.status is not :asked or pause.days.until <= reader.today { return none }
  if not reader.speaks_for(asker_id) {
    organizer = account.name_of(db, reader.circle.organizer_id)
    return :unseen_request(organizer: organizer, is_away: reader.is_organizer_away(db))
  }

  :request(
    asker: account.name_of(db, asker_id),
    days: pause.days,
    reason: reader.pause_reason(asker_id, pause),
  )
}

// ## Its words

fn Message.written(self) -> Email {
  match @content {
    :request(asker, days, reason) => {
      dates = in_full(days.first, days.last(), @today)
      var words = "{asker} asked for a pause in {@circle_name}, for {dates}."
      if not reason.is_blank() { words.add("\nReason: \"{reason}\"") }
      Email { subject: "A friend has asked for a pause", words }
    }
    :unseen_request(organizer, is_away) => {
      var words =
        "A request for a pause in {@circle_name} is waiting for its organizer, {organizer}."
      if is_away {
        words.add(
          "\n{organizer} is away. Once you've checked in, you can take over on the board, and answer it."
        )
      }

      Email { subject: "A request for a pause is waiting", words }
    }
    :answer(organizer, given) => {
      verb = if given.is_granted { "granted" } else { "declined" }
      dates = in_short(given.first, given.last, @today)
      Email {
        subject: "Your pause was {verb}",
        words: "You asked for a pause, and {organizer} {verb} {dates} in {@circle_name}.",
      }
    }
  }
}
