// Spending a spare day on a friend who missed yesterday.
part yesterday

import calls { Seen }
import time { Date }
import server/backend { Now, Tx, User }
import server/members { Members }
import ./access { Viewer }
import ./journal { Journal }
import ./ledger { Standing }
import ./meaning
import ./rescue { after_cover, has_plan, none_in_debt }
import ./rows { Cover, Note }
import ./rules/earning { has_earned_gifts }
import ./span { day_before }
import ./state { PersonDay, State }

// `is_warned` says that the giver was told that this won't save yesterday. Another friend's cover
// can make that so while they're deciding. It's a Seen so that the page can't count a warning that
// has only just appeared.
export mutation give(
  user: User,
  edit db: State,
  edit tx: Tx,
  now: Now,
  circle_id: Text,
  friend_id: Text,
  day: Date,
  is_warned: Seen<Bool>,
  note: Note,
) {
  spec is_valid = (old db).is_member(circle_id, user.id)
    and (old db).today(circle_id, now) is some(today)
    and meaning.may_cover(old db, circle_id, user.id, friend_id, day, today)

  // A valid cover is accepted, and only needs a warning if it leaves no way to rescue yesterday.
  claim if succeeds { is_valid } else { identical(db, old db) }
  claim if is_valid
      and access.member(old db, user, circle_id, now) returns giver
      and Journal.for_viewer(old db, giver) returns history {
    succeeds
      == (is_warned.value or not is_useless(old db, (old tx).members, history, giver, friend_id))
  }

  // It's saved, and nothing else changes.
  claim if succeeds {
    meaning.standing(db, circle_id, friend_id, day) == :covered
      and db.covers.row((circle_id, friend_id, day)) is some(saved)
      and saved.giver_id == user.id
      and identical(saved.note, access.seal(circle_id, note))
  }

  claim identical(db, State { ..old db, covers: db.covers })
    and db.covers.differs_only_at((old db).covers, (circle_id, friend_id, day))

  // It costs its giver exactly one day in this circle, and costs nobody else anything.
  claim every circle: Text {
    every id: Text {
      cost = if succeeds and (circle, id) == (circle_id, user.id) { 1 } else { 0 }
      meaning.spare_days(db, circle, id) == meaning.spare_days(old db, circle, id) - cost
    }
  }

  claim if succeeds and has_earned_gifts(db, circle_id, user.id) returns is_earned { is_earned }

  viewer = access.member(db, user, circle_id, now)
  if obstacle(db, circle_id, user.id, friend_id, day, viewer.today) is some(reason) {
    fail calls.invalid(reason)
  }

  if not is_warned.value {
    is_warned.check_unchanged(
      is_useless(db, tx.members, Journal.for_viewer(db, viewer), viewer, friend_id),
      message: "This cover would no longer save yesterday, so you've kept your spare day.",
    )
  }

  save(edit db, (circle_id, friend_id, day), Cover {
    giver_id: user.id,
    note: access.seal(circle_id, note),
  })
}

// A cover is the only record of its charge, so these claims would notice an index that charged the
// wrong person.
fn save(edit db: State, miss: PersonDay, cover: Cover) {
  // The proof needs the first line to follow the store's counts through the insert.
  proved require ledger.savings(db, miss.0, cover.giver_id) returns _
  proved require ledger.savings(db, miss.0, cover.giver_id).spare_days() >= 1
  claim identical(db, State { ..old db, covers: db.covers })
  claim identical(db.covers.row(miss), some(cover))
  claim db.covers.differs_only_at((old db).covers, miss)
  claim every circle_id: Text {
    every id: Text {
      cost = if (circle_id, id) == (miss.0, cover.giver_id) { 1 } else { 0 }
      meaning.days_given(db, circle_id, id) == meaning.days_given(old db, circle_id, id) + cost
    }
  }

  claim if has_earned_gifts(db, miss.0, cover.giver_id) returns is_earned { is_earned }

  db.covers.insert(miss, cover)
}

// Whether the viewer's cover for this friend would leave no way to rescue yesterday.
fn is_useless(
  db: State,
  accounts: Members,
  history: Journal,
  viewer: Viewer,
  friend_id: Str,
) -> Bool {
  proved require history.agrees_with(db)
  claim if history.rescuers(db, accounts) returns friends and none_in_debt(friends) {
    every me, giver in history.people {
      every at, receiver in history.people {
        if (giver.person_id, receiver.person_id) == (viewer.id, friend_id)
            and rescue.may_cover(friends, me, at, later: false) {
          result == not has_plan(after_cover(friends, me, at), later: true)
        }
      }
    }
  }

  (giver, receiver) = (history.position_of(viewer.id), history.position_of(friend_id))
  rescue.effect_of_cover(history.rescuers(db, accounts), giver, receiver) is :strands | :in_vain
}

// Returns why the giver can't cover this friend, or none if they can.
fn obstacle(
  db: State,
  circle_id: Str,
  giver_id: Str,
  friend_id: Str,
  day: Date,
  today: Date,
) -> Literal? {
  // The store's rules would all hold if every cover were refused, so this says exactly when one is
  // accepted.
  claim (result is none) == meaning.may_cover(db, circle_id, giver_id, friend_id, day, today)

  refusal(
    is_own: friend_id == giver_id,
    is_yesterday: day == day_before(today),
    standing: ledger.standing(db, circle_id, friend_id, day),
    can_pay: ledger.savings(db, circle_id, giver_id).spare_days() > 0,
  )
}

table refusal(is_own: Bool, is_yesterday: Bool, standing: Standing?, can_pay: Bool) -> Literal? {
  true | _     | _                 | _     => "You can't cover your own miss. Ask a friend."
  _    | false | _                 | _     => "Only a miss from yesterday can be covered."
  _    | _     | none              | _     => "They weren't in this circle yesterday."
  _    | _     | some(:checked_in) | _     => "They checked in yesterday, so they need no cover."
  _    | _     | some(:paused)     | _     => "They were paused yesterday, so they need no cover."
  _    | _     | some(:covered)    | _     => "That miss is already covered, so this cost you nothing."
  _    | _     | some(:missing)    | false => "You have no spare day to give. Seven check-ins earn one."
  _    | _     | some(:missing)    | true  => none
}
