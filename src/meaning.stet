// What the brief's words mean, in terms of the saved rows alone. Claims are stated with these, and
// they never run. They call none of the code that they judge, so that one slip can't change both.
import time { Date, date_of_epoch_day, epoch_day }
import server/members { Members }
import ../share/spare_days { Savings }
import ./journal { Entry }
import ./ledger { Standing }
import ./payers { Gift }
import ./rescue { Rescuer }
import ./state { PauseKey, PersonDay, State }
import ./streak { Outcome, Streak }

// A stay includes the day of admission, but not the day of leaving.
pub spec fn was_member(db: State, circle_id: Str, person_id: Str, day: Date) -> Bool {
  (db.members.row((circle_id, person_id)) is some(member) and member.since <= day)
    or any stay: PersonDay {
      (stay.0, stay.1) == (circle_id, person_id)
        and db.past_stays.row(stay) is some(left_on)
        and stay.2 <= day
        and day < left_on
    }
}

pub spec fn was_paused(db: State, circle_id: Str, person_id: Str, day: Date) -> Bool {
  any key: PauseKey {
    (key.0, key.1) == (circle_id, person_id)
      and db.pauses.row(key) is some(pause)
      and pause.status is :granted
      and pause.days.first <= day
      and day < pause.days.until
  }
}

pub spec fn was_due(db: State, circle_id: Str, person_id: Str, day: Date) -> Bool {
  was_member(db, circle_id, person_id, day) and not was_paused(db, circle_id, person_id, day)
}

pub spec fn standing(db: State, circle_id: Str, person_id: Str, day: Date) -> Standing? {
  if not was_member(db, circle_id, person_id, day) { return none }
  if db.check_ins.row((circle_id, person_id, day)) is not none { return :checked_in }
  if db.covers.row((circle_id, person_id, day)) is not none { return :covered }
  if was_paused(db, circle_id, person_id, day) { :paused } else { :missing }
}

// Whether these are the people who were in the circle that day, each with their own standing.
pub spec fn lists_everyone(entries: [Entry], db: State, circle_id: Str, day: Date) -> Bool {
  opaque

  are_right = every entry in entries { standing(db, circle_id, entry.id, day) == entry.standing }
  are_right and every id: Text {
    if was_member(db, circle_id, id, day) {
      any entry in entries { entry.id == id }
    }
  }
}

pub spec fn outcome(db: State, circle_id: Str, day: Date) -> Outcome {
  opaque

  if any id: Text { standing(db, circle_id, id, day) == :missing } { return :short }
  is_anyone_in = any id: Text {
    standing(db, circle_id, id, day) is some(:checked_in | :covered)
  }

  if is_anyone_in { :kept } else { :rest }
}

// The streak at the end of day `last`, counting from day `first`. Those are numbers of days.
pub spec fn streak_through(db: State, circle_id: Str, first: Int, last: Int) -> Int {
  decreases last - first + 1

  if last < first { return 0 }
  match outcome(db, circle_id, date_of_epoch_day(last)) {
    :short => 0
    :rest => streak_through(db, circle_id, first, last - 1)
    :kept => streak_through(db, circle_id, first, last - 1) + 1
  }
}

pub spec fn best_through(db: State, circle_id: Str, first: Int, last: Int) -> Int {
  decreases last - first + 1

  if last < first { return 0 }
  max(best_through(db, circle_id, first, last - 1), streak_through(db, circle_id, first, last))
}

// Whether these figures are right for this circle today, given that `if_rescued` is there just when
// yesterday can be rescued.
pub spec fn is_the_streak(
  shown: Streak,
  db: State,
  circle_id: Str,
  started_on: Date,
  today: Date,
) -> Bool {
  opaque

  now = epoch_day(today)
  first = min(epoch_day(started_on), now - 1)  // Even a new circle has a yesterday.
  at_stake = streak_through(db, circle_id, first, now - 2)
  for_today = if outcome(db, circle_id, today) is :kept { 1 } else { 0 }
  shown.best == best_through(db, circle_id, first, now)
    and shown.is_on_the_line == (shown.if_rescued is not none and at_stake > 0)
    and match shown.if_rescued {
      none => shown.days == streak_through(db, circle_id, first, now - 1) + for_today
      some(promised) =>
        shown.days == max(at_stake, for_today) and promised == at_stake + 1 + for_today
    }
}

// The store counts no further than 2^50.
pub spec fn check_ins(db: State, circle_id: Str, person_id: Str) -> Int {
  opaque

  claim 0 <= result <= 1 << 50

  min(db.check_ins.count_in(:under((circle_id, person_id))), 1 << 50)
}

pub spec fn days_given(db: State, circle_id: Str, person_id: Str) -> Int {
  db.covers.count_by(it => it.giver, (circle_id, person_id))
}

pub spec fn spare_days(db: State, circle_id: Str, person_id: Str) -> Int {
  check_ins(db, circle_id, person_id) / 7 - days_given(db, circle_id, person_id)
}

pub spec fn are_their_savings(savings: Savings, db: State, circle_id: Str, person_id: Str) -> Bool {
  savings.check_ins == check_ins(db, circle_id, person_id)
    and savings.given == days_given(db, circle_id, person_id)
}

pub spec fn yesterday(today: Date) -> Date { date_of_epoch_day(epoch_day(today) - 1) }

pub spec fn may_cover(
  db: State,
  circle_id: Str,
  giver_id: Str,
  friend_id: Str,
  day: Date,
  today: Date,
) -> Bool {
  giver_id != friend_id
    and day == yesterday(today)
    and standing(db, circle_id, friend_id, day) == :missing
    and spare_days(db, circle_id, giver_id) >= 1
}

// Whether this is what someone needs from yesterday's rescue, and can bring to it.
pub spec fn is_their_part(
  friend: Rescuer,
  db: State,
  accounts: Members,
  circle_id: Str,
  id: Str,
  today: Date,
) -> Bool {
  opaque

  can_act = was_member(db, circle_id, id, today) and accounts.get(id)?.disabled != true
  may_check_in = can_act and db.check_ins.row((circle_id, id, today)) is none
  friend.has_missed == (standing(db, circle_id, id, yesterday(today)) == :missing)
    and friend.spare_days == (if can_act { spare_days(db, circle_id, id) } else { 0 })
    and friend.earns_one_today == (may_check_in and (check_ins(db, circle_id, id) + 1) % 7 == 0)
}

// Whether offers, as they stand, may make these gifts, and they'd leave no miss on this day.
pub spec fn is_an_offered_rescue(
  gifts: [Gift],
  db: State,
  accounts: Members,
  circle_id: Str,
  day: Date,
) -> Bool {
  are_allowed = every gift in gifts {
    cost = gifts.count(it => it.giver_id == gift.giver_id)
    is_offered(db, accounts, circle_id, gift.giver_id, gift.friend_id, day)
      and db.offers.row((circle_id, gift.giver_id)) is some(offer)
      and spare_days(db, circle_id, gift.giver_id) - cost >= offer.keep_back
  }

  are_allowed and every id: Text {
    if standing(db, circle_id, id, day) == :missing {
      any gift in gifts { gift.friend_id == id }
    }
  }
}

// Whether the giver's offer is good for this miss, if they can afford it.
pub spec fn is_offered(
  db: State,
  accounts: Members,
  circle_id: Str,
  giver_id: Str,
  friend_id: Str,
  day: Date,
) -> Bool {
  was_carried_twice = db.covers.row((circle_id, friend_id, yesterday(day))) is not none
    and db.covers.row((circle_id, friend_id, yesterday(yesterday(day)))) is not none
  giver_id != friend_id
    and standing(db, circle_id, friend_id, day) == :missing
    and not was_carried_twice
    and db.members.row((circle_id, giver_id)) is not none
    and accounts.get(giver_id)?.disabled != true
    and db.offers.row((circle_id, giver_id)) is some(offer)
    and not offer.left_out.has(friend_id)
}

pub spec fn has_no_miss(db: State, circle_id: Str, day: Date) -> Bool {
  every id: Text { standing(db, circle_id, id, day) != :missing }
}

pub spec fn follows_a_streak(db: State, circle_id: Str, started_on: Date, day: Date) -> Bool {
  streak_through(db, circle_id, epoch_day(started_on), epoch_day(day) - 1) > 0
}

pub spec fn is_away(db: State, circle_id: Str, id: Str, today: Date) -> Bool {
  opaque

  standing(db, circle_id, id, today) == :missing and every day: Date {
    if 1 <= epoch_day(today) - epoch_day(day) <= 3 {
      was_due(db, circle_id, id, day) and db.check_ins.row((circle_id, id, day)) is none
    }
  }
}

pub spec fn may_take_over(db: State, circle_id: Str, id: Str, today: Date) -> Bool {
  db.circles.row(circle_id) is some(circle)
    and is_away(db, circle_id, circle.organizer_id, today)
    and db.members.row((circle_id, id)) is not none
    and db.check_ins.row((circle_id, id, today)) is not none
}

// ## The harm that must never happen

// Whether a change leaves the same people due on each day that's over, in every circle.
pub spec fn keeps_who_was_due(before: State, after: State, now: Moment) -> Bool {
  every it: PersonDay {
    (circle_id, id, day) = it
    if before.circles.row(circle_id) is some(circle)
        and circle.today(now) returns today
        and day < today {
      was_member(after, circle_id, id, day) == was_member(before, circle_id, id, day)
        and was_paused(after, circle_id, id, day) == was_paused(before, circle_id, id, day)
    }
  }
}

// Whether a change leaves the user no more paused today than they were, in every circle.
pub spec fn excuses_no_own_miss(before: State, after: State, user_id: Str, now: Moment) -> Bool {
  every circle_id: Text {
    if before.circles.row(circle_id) is some(circle)
        and circle.today(now) returns today
        and was_paused(after, circle_id, user_id, today) {
      was_paused(before, circle_id, user_id, today)
    }
  }
}

// Whether a change makes nobody due today but the user, in every circle.
pub spec fn gives_nobody_a_miss(before: State, after: State, user_id: Str, now: Moment) -> Bool {
  every it: (Text, Text) {
    (circle_id, id) = it
    if id != user_id
        and before.circles.row(circle_id) is some(circle)
        and circle.today(now) returns today
        and was_due(after, circle_id, id, today) {
      was_due(before, circle_id, id, today)
    }
  }
}

// Whether each circle that has a new organizer was handed on by the old one, or fairly taken over.
pub spec fn deposes_nobody(before: State, after: State, user_id: Str, now: Moment) -> Bool {
  every circle_id: Text {
    if before.circles.row(circle_id) is some(was) and was.today(now) returns today {
      after.circles.row(circle_id) is some(circle)
        and (circle.organizer_id == was.organizer_id
          or was.organizer_id == user_id
          or (circle.organizer_id == user_id and may_take_over(before, circle_id, user_id, today)))
    }
  }
}

// Whether each spare day that a change spends is the user's own, or was offered for that friend and
// leaves its giver all that they keep back.
pub spec fn spends_only_by_consent(before: State, after: State, user_id: Str) -> Bool {
  every miss: PersonDay {
    (circle_id, friend_id, _) = miss
    if before.covers.row(miss) is none
        and after.covers.row(miss) is some(cover)
        and cover.giver_id != user_id {
      before.offers.row((circle_id, cover.giver_id)) is some(offer)
        and not offer.left_out.has(friend_id)
        and spare_days(after, circle_id, cover.giver_id) >= offer.keep_back
    }
  }
}

// Whether each day that a change spends for someone else leaves yesterday with no miss, and had a
// streak before it.
pub spec fn wastes_no_offer(before: State, after: State, user_id: Str, now: Moment) -> Bool {
  every miss: PersonDay {
    (circle_id, _, day) = miss
    if before.covers.row(miss) is none
        and after.covers.row(miss) is some(cover)
        and cover.giver_id != user_id
        and before.circles.row(circle_id) is some(circle)
        and circle.today(now) returns today {
      day == yesterday(today)
        and follows_a_streak(before, circle_id, circle.started_on, day)
        and has_no_miss(after, circle_id, day)
    }
  }
}

// The brief's main rule, in its own words: a day joins the streak only when every unpaused member
// checked in or was covered.
pub proof fn a_day_needs_everyone(db: State, circle_id: Str, first: Int, id: Text, day: Date) {
  require was_member(db, circle_id, id, day) and not was_paused(db, circle_id, id, day)
  claim if streak_through(db, circle_id, first, epoch_day(day)) > 0 {
    db.check_ins.row((circle_id, id, day)) is not none
      or db.covers.row((circle_id, id, day)) is not none
  }
}

// No streak reaches back past a miss, whoever has come or gone since.
pub proof fn no_streak_spans_a_miss(
  db: State,
  circle_id: Str,
  first: Int,
  last: Int,
  id: Text,
  day: Date,
) {
  require standing(db, circle_id, id, day) == :missing and epoch_day(day) <= last
  claim streak_through(db, circle_id, first, last) <= last - epoch_day(day)
  decreases last - epoch_day(day)

  if epoch_day(day) < last {
    no_streak_spans_a_miss(db, circle_id, first, last - 1, id, day)
  }
}
