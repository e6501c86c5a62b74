// What the server saves, and the rules that it follows. Rows are held in memory, and each change is
// synced to a log on disk before the reply is sent.
import time { Date }
import server/members
import server/saved_state
import server/store
import ./evenings
import ./indexes { ByApplicant, ByGiver, ByNextLook, CircleKeys, ByMember }
import ./meaning
import ./roles { Role }
import ./rows { CheckIn, Circle, Cover, Evening, JoinRequest, Member, Nudge, Offer, Pause }
import ./rules/earning
import ./rules/emailing
import ./rules/membership
import ./rules/nudging
import ./rules/offering
import ./rules/pausing

// A form shows the message that follows each `where`.
pub type UserName = Text
  where not it.is_blank() and it.char_count() <= 100, "Enter a name of up to 100 characters."

pub type CircleId = Text
pub type PersonId = Text
pub type PauseKey = (CircleId, PersonId, Text)
pub type PersonDay = (CircleId, PersonId, Date)

pub type State {
  // Show these to others, and not email addresses.
  pub names: store.Table<PersonId, UserName> = store.Table(),
  pub circles: store.Table<CircleId, Circle, store.InMemory, CircleKeys> = store.Table(),
  pub join_requests: store.Table<(CircleId, PersonId), JoinRequest, store.InMemory, ByApplicant> =
    store.Table(),
  pub members: store.Table<(CircleId, PersonId), Member, store.InMemory, ByMember> = store.Table(),

  // The day on which someone left, by the day on which they had joined.
  pub past_stays: store.Table<PersonDay, Date> = store.Table(),
  pub pauses: store.Table<PauseKey, Pause> = store.Table(),
  pub check_ins: store.Table<PersonDay, CheckIn> = store.Table(),

  // By the miss that was covered.
  pub covers: store.Table<PersonDay, Cover, store.InMemory, ByGiver> = store.Table(),

  // The latest that each member has been sent.
  pub nudges: store.Table<(CircleId, PersonId), Nudge> = store.Table(),
  pub offers: store.Table<(CircleId, PersonId), Offer> = store.Table(),
  pub evenings: store.Table<CircleId, Evening, store.InMemory, ByNextLook> = store.Table(),

  // Whether someone wants the emails about rescues and pauses, if they've said.
  pub email_choices: store.Table<(CircleId, PersonId), Bool> = store.Table(),
}

pub State is store.Tables

pub const database = saved_state.Database<State>.new()

// Users sign in with an email address that they've shown is theirs. Their session is in a cookie.
pub const store_options: saved_state.Options = saved_state.Options {
  members: members.Options {
    token_transport: :cookie,
    names: :confirmed_emails,
    // So that an admin who leaves can be removed by another. Any admin can then demote or disable
    // the rest.
    top_role: Role.admin.rank(),
  },
}

pub State is saved_state.Stored {
  keeps_members = true
  keeps_jobs = true
  staff_role = Role.staff.rank()  // The lowest rank for an export that takes `Staff`.

  fn add_to_change(before: State, edit after: State, edit tx: saved_state.Tx) {
    evenings.follow_change(before, edit after, tx)
  }

  // This runs after every change, whichever mutation, job or sign-up made it. If a rule is broken,
  // nothing is saved. Each `proved require` also has `stet prove` show that no mutation breaks it.
  fn rules(before: State, after: State, edit tx: saved_state.Tx) {
    // A new table won't compile until it's listed here. Give it a rule in src/rules/.
    State {
      names,
      circles: _,
      join_requests: _,
      members: _,
      past_stays: _,
      pauses: _,
      check_ins: _,
      covers: _,
      nudges: _,
      offers: _,
      evenings: _,
      email_choices: _,
    } = after

    only_own_name = names.all_changes(before.names, (member_id, _, _) => member_id == tx.user_id)
    tx.guard_rule(
      "only staff can set someone else's name",
      only_own_name or tx.role >= Role.staff.rank(),
    )

    kept_circles = tx.keeps_rule(
      "but for a takeover, only its organizer changes a circle, and never its days",
      membership.circles_change_by_organizer(before, after, tx),
    )
    proved require kept_circles

    kept_handovers = tx.keeps_rule(
      "a circle isn't handed to a disabled account",
      membership.new_organizers_are_enabled(before, after, tx),
    )
    proved require kept_handovers

    kept_starts = tx.keeps_rule(
      "nobody starts more than forty circles a day",
      membership.few_circles_are_started(before, after, tx),
    )
    proved require kept_starts

    kept_requests = tx.keeps_rule(
      "nobody asks to join in someone else's name",
      membership.requests_are_personal(before, after, tx),
    )
    proved require kept_requests

    kept_members = tx.keeps_rule(
      "only the organizer admits or removes someone else",
      membership.members_are_admitted(before, after, tx),
    )
    proved require kept_members

    kept_stays = tx.keeps_rule(
      "joining or leaving doesn't change a day that's over",
      membership.past_stays_are_fixed(before, after, tx),
    )
    proved require kept_stays

    kept_grants = tx.keeps_rule(
      "only the organizer grants a pause",
      pausing.organizer_grants_pauses(before, after, tx),
    )
    proved require kept_grants

    kept_own_days = tx.keeps_rule(
      "nobody makes today a paused day for themselves",
      pausing.nobody_pauses_their_own_today(before, after, tx),
    )
    proved require kept_own_days

    kept_days_off = tx.keeps_rule(
      "nobody is made due today by someone else",
      pausing.nobody_is_made_due_today(before, after, tx),
    )
    proved require kept_days_off

    kept_pauses = tx.keeps_rule(
      "a pause doesn't change a day that's over",
      pausing.past_pauses_are_fixed(before, after, tx),
    )
    proved require kept_pauses

    kept_apart = tx.keeps_rule(
      "a member has one pause or request for a day",
      pausing.pauses_never_overlap(before, after),
    )
    proved require kept_apart

    kept_check_ins = tx.keeps_rule(
      "a member checks in only for themselves, and only for today",
      earning.check_ins_are_own_and_todays(before, after, tx),
    )
    proved require kept_check_ins

    kept_gifts = tx.keeps_rule(
      "nobody covers their own miss, or spends someone else's spare day",
      earning.covers_are_gifts(before, after, tx),
    )
    proved require kept_gifts

    kept_misses = tx.keeps_rule(
      "only a real miss from yesterday can be covered",
      earning.covers_are_for_yesterdays_misses(before, after, tx),
    )
    proved require kept_misses

    kept_covers = tx.keeps_rule(
      "only one friend is charged for a miss",
      earning.covers_are_final(before, after),
    )
    proved require kept_covers

    kept_earnings = tx.keeps_rule(
      "nobody spends a day that they haven't earned",
      earning.spent_days_were_earned(before, after),
    )
    proved require kept_earnings

    kept_nudges = tx.keeps_rule(
      "a friend is nudged at most once a day",
      nudging.nudges_are_daily(before, after, tx),
    )
    proved require kept_nudges

    kept_offers = tx.keeps_rule(
      "nobody makes or changes someone else's offer",
      offering.offers_are_personal(before, after, tx),
    )
    proved require kept_offers

    kept_farewells = tx.keeps_rule(
      "an offer is gone once its owner has left",
      offering.offers_end_with_the_stay(before, after),
    )
    proved require kept_farewells

    kept_terms = tx.keeps_rule(
      "an offer pays only as it stands, and not while its owner is disabled",
      offering.covers_were_offered(before, after, tx),
    )
    proved require kept_terms

    kept_third_days = tx.keeps_rule(
      "offers don't cover anyone for a third day running",
      offering.offers_carry_nobody_for_long(before, after),
    )
    proved require kept_third_days

    kept_rescues = tx.keeps_rule(
      "offers are used only in the evening, to rescue yesterday and a streak with it",
      offering.offers_only_save_streaks(before, after, tx),
    )
    proved require kept_rescues

    kept_evenings = tx.keeps_rule(
      "the server goes on looking at a circle until it's closed",
      offering.evenings_go_on(before, after),
    )
    proved require kept_evenings

    kept_choices = tx.keeps_rule(
      "nobody turns someone else's emails on or off",
      emailing.email_choices_are_personal(before, after, tx),
    )
    proved require kept_choices

    // The rules above are each about one row. These say what they add up to, and never run.
    if not tx.skips_proof {
      proved require meaning.keeps_who_was_due(before, after, tx.now)
      proved require meaning.excuses_no_own_miss(before, after, tx.user_id, tx.now)
      proved require meaning.gives_nobody_a_miss(before, after, tx.user_id, tx.now)
      proved require meaning.deposes_nobody(before, after, tx.user_id, tx.now)
      proved require meaning.spends_only_by_consent(before, after, tx.user_id)
      proved require meaning.wastes_no_offer(before, after, tx.user_id, tx.now)
    }
  }
}

// The rules and the mutations both call these, so only their claims would notice a mistake in them.

pub fn State.is_member(self, circle_id: Str, person_id: Str) -> Bool {
  claim result == (@members.row((circle_id, person_id)) is not none)

  @members.has((circle_id, person_id))
}

// A circle that everyone has left has no organizer.
pub fn State.is_organizer(self, circle_id: Str, person_id: Str) -> Bool {
  claim result
    == (@circles.row(circle_id) is some(circle)
      and circle.organizer_id == person_id
      and @members.row((circle_id, person_id)) is not none)

  @circles.get(circle_id)?.organizer_id == person_id and @is_member(circle_id, person_id)
}

pub fn State.today(self, circle_id: Str, now: Moment) -> Date? {
  @circles.get(circle_id)?.today(now)
}

pub fn State.wants_email(self, circle_id: Str, person_id: Str) -> Bool {
  @email_choices.get((circle_id, person_id)) != false
}
