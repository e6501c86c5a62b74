// Rescuing yesterday, by spending spare days on the friends who missed it.
import calls { Seen }
import time { Date }
import server/backend { Now, Request, Tx, User }
import server/members { Members }
import ./access { Viewer }
import ./account
import ./journal { Entry, Journal }
import ./ledger { Standing }
import ./meaning
import ./namesakes { Name, Namesakes }
import ./rescue { Effect, Friend, Prospect, after_cover, has_plan, none_in_debt }
import ./rows { Cover, Note }
import ./rules/earning { has_earned_gifts }
import ./span { day_before }
import ./state { PersonDay, State, database }

// `effect` is what the user's cover would do, or none if they can't give one.
pub data Miss { key id: Text, name: Name, is_me: Bool, effect: Effect? }

pub data CoveredMiss { key id: Text, name: Name, giver: Name, is_from_offer: Bool, note: Text }

pub data Yesterday {
  date: Date,
  prospect: Prospect,
  misses: List<Miss>,
  covered: List<CoveredMiss>,
}

// A query that takes `db` can't see whose account is disabled.
export query yesterday(user: User, request: Request, now: Now, circle_id: Text) -> Yesterday {
  accounts = database.members()
  database.read(request, db => yesterday_from(user, db, accounts, now, circle_id))
}

pub fn yesterday_from(
  user: User,
  db: State,
  accounts: Members,
  now: Now,
  circle_id: Str,
) -> Yesterday {
  claim succeeds == (db.is_member(circle_id, user.id) and db.circles.has(circle_id))
  claim if succeeds
      and Journal.for_viewer(db, access.member(db, user, circle_id, now)) returns history {
    result.date == meaning.yesterday(history.today)
      and result.prospect == rescue.prospect(history.rescuers(db, accounts))
      and are_the_misses(result.misses, db, user.id, history, history.rescuers(db, accounts))
  }

  viewer = access.member(db, user, circle_id, now)
  history = Journal.for_viewer(db, viewer)
  date = day_before(history.today)
  Yesterday {
    date,
    prospect: rescue.prospect(history.rescuers(db, accounts)),
    misses: misses(db, accounts, history, viewer),
    covered: covered_misses(db, viewer, history, date),
  }
}

fn covered_misses(db: State, viewer: Viewer, history: Journal, date: Date) -> List<CoveredMiss> {
  proved require history.agrees_with(db)

  namesakes = Namesakes.in_circle(db, viewer.circle_id)
  covered = history.entries(db, viewer, date).filter(entry => entry.standing is :covered)
  covered.filter_map(entry => CoveredMiss {
    id: entry.id,
    name: namesakes.name_of(db, viewer, entry.id),
    giver: namesakes.name_of(
      db,
      viewer,
      try db.covers.get((viewer.circle_id, entry.id, date))?.giver_id,
    ),
    is_from_offer: entry.is_from_offer,
    note: entry.note,
  })
}

// Whether these are just the people who missed yesterday, each with what the viewer's cover would
// do.
spec fn are_the_misses(
  listed: [Miss],
  db: State,
  viewer_id: Str,
  history: Journal,
  friends: [Friend],
) -> Bool {
  are_right = every miss in listed {
    any at in 0..friends.size { is_the_miss(miss, db, viewer_id, history, friends, at) }
  }

  are_right and every at, friend in friends {
    if friend.has_missed {
      any miss in listed { is_the_miss(miss, db, viewer_id, history, friends, at) }
    }
  }
}

spec fn is_the_miss(
  miss: Miss,
  db: State,
  viewer_id: Str,
  history: Journal,
  friends: [Friend],
  at: Int,
) -> Bool {
  opaque

  people = history.people
  can_give = miss.id != viewer_id and meaning.spare_days(db, history.circle_id, viewer_id) >= 1
  0 <= at < people.size
    and at < friends.size
    and friends[at].has_missed
    and miss.id == people[at].person_id
    and (miss.effect is not none) == can_give
    and every me, person in people {
      if person.person_id == viewer_id and miss.effect is some(effect) {
        rescue.is_the_effect(effect, friends, me, at)
      }
    }
}

fn misses(db: State, accounts: Members, history: Journal, viewer: Viewer) -> List<Miss> {
  proved require history.agrees_with(db)
  claim are_the_misses(result, db, viewer.id, history, history.rescuers(db, accounts))

  (circle_id, today, friends) = (history.circle_id, history.today, history.rescuers(db, accounts))
  me = history.position_of(viewer.id)
  can_pay = ledger.savings(db, circle_id, viewer.id).spare_days() > 0
  namesakes = Namesakes.in_circle(db, circle_id)
  var found = List<Miss>()
  for at, person in history.people {
    invariant every miss in found {
      any i in 0..at { is_the_miss(miss, db, viewer.id, history, friends, i) }
    }

    invariant every i in 0..at {
      if friends[i].has_missed {
        any miss in found { is_the_miss(miss, db, viewer.id, history, friends, i) }
      }
    }

    if not friends[at].has_missed { continue }
    id = person.person_id
    prove meaning.is_their_part(friends[at], db, accounts, circle_id, id, today)
    may_cover = id != viewer.id and can_pay
    prove may_cover == (id != viewer.id and meaning.spare_days(db, circle_id, viewer.id) >= 1)
    effect = if may_cover { some(rescue.effect_of_cover(friends, me, at)) } else { none }
    miss = Miss { id, name: namesakes.name_of(db, viewer, id), is_me: at == me, effect }
    prove is_the_miss(miss, db, viewer.id, history, friends, at)
    found.push(miss)
  }

  found
}

// `is_warned` says that the giver was told that this won't save yesterday. Another friend's cover
// can make that so while they're deciding. It's a Seen so that the page can't count a warning that
// has only just appeared.
export mutation give(
  user: User,
  edit db: State,
  edit tx: Tx,
  now: Now,
  circle_id: Text,
  friend_id: Text,
  day: Date,
  is_warned: Seen<Bool>,
  note: Note,
) {
  spec is_valid = (old db).is_member(circle_id, user.id)
    and (old db).today(circle_id, now) is some(today)
    and meaning.may_cover(old db, circle_id, user.id, friend_id, day, today)

  // A valid cover is accepted, and only needs a warning if it leaves no way to rescue yesterday.
  claim if succeeds { is_valid } else { identical(db, old db) }
  claim if is_valid
      and access.member(old db, user, circle_id, now) returns giver
      and Journal.for_viewer(old db, giver) returns history {
    succeeds
      == (is_warned.value or not is_useless(old db, (old tx).members, history, giver, friend_id))
  }

  // It's saved, and nothing else changes.
  claim if succeeds {
    meaning.standing(db, circle_id, friend_id, day) == :covered
      and db.covers.row((circle_id, friend_id, day)) is some(saved)
      and saved.giver_id == user.id
      and identical(saved.note, access.seal(circle_id, note))
  }

  claim identical(db, State { ..old db, covers: db.covers })
    and db.covers.differs_only_at((old db).covers, (circle_id, friend_id, day))

  // It costs its giver exactly one day in this circle, and costs nobody else anything.
  claim every circle: Text {
    every id: Text {
      cost = if succeeds and (circle, id) == (circle_id, user.id) { 1 } else { 0 }
      meaning.spare_days(db, circle, id) == meaning.spare_days(old db, circle, id) - cost
    }
  }

  claim if succeeds and has_earned_gifts(db, circle_id, user.id) returns is_earned { is_earned }

  viewer = access.member(db, user, circle_id, now)
  if obstacle(db, circle_id, user.id, friend_id, day, viewer.today) is some(reason) {
    fail calls.invalid(reason)
  }

  if not is_warned.value {
    is_warned.check_unchanged(
      is_useless(db, tx.members, Journal.for_viewer(db, viewer), viewer, friend_id),
      message: "This cover would no longer save yesterday, so you've kept your spare day.",
    )
  }

  save(edit db, (circle_id, friend_id, day), Cover {
    giver_id: user.id,
    note: access.seal(circle_id, note),
  })
}

// A cover is the only record of its charge, so these claims would notice an index that charged the
// wrong person.
fn save(edit db: State, miss: PersonDay, cover: Cover) {
  // The proof needs the first line to follow the store's counts through the insert.
  proved require ledger.savings(db, miss.0, cover.giver_id) returns _
  proved require ledger.savings(db, miss.0, cover.giver_id).spare_days() >= 1
  claim identical(db, State { ..old db, covers: db.covers })
  claim identical(db.covers.row(miss), some(cover))
  claim db.covers.differs_only_at((old db).covers, miss)
  claim every circle_id: Text {
    every id: Text {
      cost = if (circle_id, id) == (miss.0, cover.giver_id) { 1 } else { 0 }
      meaning.days_given(db, circle_id, id) == meaning.days_given(old db, circle_id, id) + cost
    }
  }

  claim if has_earned_gifts(db, miss.0, cover.giver_id) returns is_earned { is_earned }

  db.covers.insert(miss, cover)
}

// Whether the viewer's cover for this friend would leave no way to rescue yesterday.
fn is_useless(
  db: State,
  accounts: Members,
  history: Journal,
  viewer: Viewer,
  friend_id: Str,
) -> Bool {
  proved require history.agrees_with(db)
  claim if history.rescuers(db, accounts) returns friends and none_in_debt(friends) {
    every me, giver in history.people {
      every at, receiver in history.people {
        if (giver.person_id, receiver.person_id) == (viewer.id, friend_id)
            and rescue.may_cover(friends, me, at, later: false) {
          result == not has_plan(after_cover(friends, me, at), later: true)
        }
      }
    }
  }

  (giver, receiver) = (history.position_of(viewer.id), history.position_of(friend_id))
  rescue.effect_of_cover(history.rescuers(db, accounts), giver, receiver) is :strands | :in_vain
}

// Returns why the giver can't cover this friend, or none if they can.
fn obstacle(
  db: State,
  circle_id: Str,
  giver_id: Str,
  friend_id: Str,
  day: Date,
  today: Date,
) -> Literal? {
  // The store's rules would all hold if every cover were refused, so this says exactly when one is
  // accepted.
  claim (result is none) == meaning.may_cover(db, circle_id, giver_id, friend_id, day, today)

  refusal(
    is_own: friend_id == giver_id,
    is_yesterday: day == day_before(today),
    standing: ledger.standing(db, circle_id, friend_id, day),
    can_pay: ledger.savings(db, circle_id, giver_id).spare_days() > 0,
  )
}

table refusal(is_own: Bool, is_yesterday: Bool, standing: Standing?, can_pay: Bool) -> Literal? {
  true | _     | _                 | _     => "You can't cover your own miss. Ask a friend."
  _    | false | _                 | _     => "Only a miss from yesterday can be covered."
  _    | _     | none              | _     => "They weren't in this circle yesterday."
  _    | _     | some(:checked_in) | _     => "They checked in yesterday, so they need no cover."
  _    | _     | some(:paused)     | _     => "They were paused yesterday, so they need no cover."
  _    | _     | some(:covered)    | _     => "That miss is already covered, so this cost you nothing."
  _    | _     | some(:missing)    | false => "You have no spare day to give. Seven check-ins earn one."
  _    | _     | some(:missing)    | true  => none
}
