// The rows that the server saves. state.stet has their tables.
//
// Whatever people write about themselves is `Private` to their circle, so that only access.stet can
// read it.
import time { Date, TimeOfDay }
import tzdata
import zone { LocalTime, Zone }
import server/private_rows { Private }
import ./span { Span }

// A form shows the message that follows each `where`.
pub type CircleName = Text
  where not it.is_blank() and it.char_count() <= 40, "Name your circle, in up to 40 characters."

pub type Habit = Text
  where not it.is_blank() and it.char_count() <= 60, "Name your habit, in up to 60 characters."

pub type Note = Text where it.char_count() <= 140, "Keep it to 140 characters."

pub type KeepBack = Int where 0 <= it <= 30, "Keep back from 0 to 30 spare days."

// A group of friends with one streak. Its days begin at midnight in its time zone.
pub data Circle {
  name: CircleName,
  zone_name: Text,
  started_on: Date,
  organizer_id: Text,
  invite_code: Text,
  founder_id: Text = "",  // This is empty in circles that were started before it was saved.
}

pub fn Circle.zone(self) -> Zone {
  tzdata.load(@zone_name) else panic("a circle's zone is checked when it's started")
}

pub fn Circle.today(self, now: Moment) -> Date { @zone().to_local(now).date }

// Standing offers are used from this time until midnight.
const evening_begins = TimeOfDay { hour: 18, minute: 0, second: 0, ms: 0 }

pub fn Circle.is_evening(self, now: Moment) -> Bool { @zone().to_local(now).time >= evening_begins }

pub fn Circle.evening_of(self, day: Date) -> Moment {
  match @zone().to_moment(LocalTime { date: day, time: evening_begins }) {
    :unique(moment) | :ambiguous(moment, _) | :skipped(_, moment) => moment
  }
}

// Anyone can pick any name, so the organizer is also shown the address, which has been confirmed.
pub data JoinRequest { habit: Private<Text>, email: Private<Text> }

pub data Member { habit: Private<Text>, since: Date }

pub type PauseStatus = asked | granted | declined

pub data Pause { days: Span, status: PauseStatus, reason: Private<Text> }

pub fn Pause.excuses(self, day: Date) -> Bool { @status is :granted and @days.has(day) }

pub data CheckIn { at: Moment, note: Private<Text> }

// A spare day that was spent on a friend's miss.
pub data Cover { giver_id: Text, note: Private<Text>, is_from_offer: Bool = false }

// A promise to cover any friend whose id isn't in `left_out`, from the spare days above
// `keep_back`.
pub data Offer { keep_back: KeepBack, left_out: List<Text> }

// When the server next sees whether a circle's offers can act, and the last day on which it did.
pub data Evening { next_look: Moment, last_day: Date? = none }

pub data Nudge { sender_id: Text, day: Date }
