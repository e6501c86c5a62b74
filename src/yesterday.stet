// Describing yesterday for the board. This is a part of `covers`, so that its query keeps its
// address.
part of covers

import server/backend { Request }
import ./namesakes { Name, Namesakes }
import ./rescue { Effect, Rescuer, Prospect }
import ./snapshot

// `effect` is what the user's cover would do, or none if they can't give one.
pub data Miss { key id: Text, name: Name, is_me: Bool, effect: Effect? }

pub data CoveredMiss { key id: Text, name: Name, giver: Name, is_from_offer: Bool, note: Text }

pub data Yesterday {
  date: Date,
  prospect: Prospect,
  misses: List<Miss>,
  covered: List<CoveredMiss>,
}

export query yesterday(user: User, request: Request, now: Now, circle_id: Text) -> Yesterday {
  claim if succeeds {
    any snapshot.taken(db, accounts) returned _ {
      yesterday_from(user, db, accounts, now, circle_id) returns answer
        and identical(result, answer)
    }
  }

  claim if fails and not snapshot.was_cut_short() {
    any snapshot.taken(db, accounts) returned _ {
      yesterday_from(user, db, accounts, now, circle_id) fails _
    }
  }

  snapshot.read(request, (db, accounts) => yesterday_from(user, db, accounts, now, circle_id))
}

fn yesterday_from(user: User, db: State, accounts: Members, now: Now, circle_id: Str) -> Yesterday {
  claim succeeds == (db.is_member(circle_id, user.id) and db.circles.has(circle_id))
  claim if succeeds
      and Journal.for_viewer(db, access.member(db, user, circle_id, now)) returns history {
    result.date == meaning.yesterday(history.today)
      and result.prospect == rescue.prospect(history.rescuers(db, accounts))
      and are_the_misses(result.misses, db, user.id, history, history.rescuers(db, accounts))
  }

  viewer = access.member(db, user, circle_id, now)
  history = Journal.for_viewer(db, viewer)
  date = day_before(history.today)
  Yesterday {
    date,
    prospect: rescue.prospect(history.rescuers(db, accounts)),
    misses: misses(db, accounts, history, viewer),
    covered: covered_misses(db, viewer, history, date),
  }
}

fn covered_misses(db: State, viewer: Viewer, history: Journal, date: Date) -> List<CoveredMiss> {
  proved require history.agrees_with(db)

  namesakes = Namesakes.in_circle(db, viewer.circle_id)
  covered = history.entries(db, viewer, date).filter(entry => entry.standing is :covered)
  covered.filter_map(entry => CoveredMiss {
    id: entry.id,
    name: namesakes.name_of(db, viewer, entry.id),
    giver: namesakes.name_of(
      db,
      viewer,
      try db.covers.get((viewer.circle_id, entry.id, date))?.giver_id,
    ),
    is_from_offer: entry.is_from_offer,
    note: entry.note,
  })
}

// Whether these are just the people who missed yesterday, each with what the viewer's cover would
// do.
spec fn are_the_misses(
  listed: [Miss],
  db: State,
  viewer_id: Str,
  history: Journal,
  friends: [Rescuer],
) -> Bool {
  are_right = every miss in listed {
    any at in 0..friends.size { is_the_miss(miss, db, viewer_id, history, friends, at) }
  }

  are_right and every at, friend in friends {
    if friend.has_missed {
      any miss in listed { is_the_miss(miss, db, viewer_id, history, friends, at) }
    }
  }
}

spec fn is_the_miss(
  miss: Miss,
  db: State,
  viewer_id: Str,
  history: Journal,
  friends: [Rescuer],
  at: Int,
) -> Bool {
  opaque

  people = history.people
  can_give = miss.id != viewer_id and meaning.spare_days(db, history.circle_id, viewer_id) >= 1
  0 <= at < people.size
    and at < friends.size
    and friends[at].has_missed
    and miss.id == people[at].person_id
    and (miss.effect is not none) == can_give
    and every me, person in people {
      if person.person_id == viewer_id and miss.effect is some(effect) {
        rescue.is_the_effect(effect, friends, me, at)
      }
    }
}

fn misses(db: State, accounts: Members, history: Journal, viewer: Viewer) -> List<Miss> {
  proved require history.agrees_with(db)
  claim are_the_misses(result, db, viewer.id, history, history.rescuers(db, accounts))

  (circle_id, today, friends) = (history.circle_id, history.today, history.rescuers(db, accounts))
  me = history.position_of(viewer.id)
  can_pay = ledger.savings(db, circle_id, viewer.id).spare_days() > 0
  namesakes = Namesakes.in_circle(db, circle_id)
  var found = List<Miss>()
  for at, person in history.people {
    invariant every miss in found {
      any i in 0..at { is_the_miss(miss, db, viewer.id, history, friends, i) }
    }

    invariant every i in 0..at {
      if friends[i].has_missed {
        any miss in found { is_the_miss(miss, db, viewer.id, history, friends, i) }
      }
    }

    if not friends[at].has_missed { continue }
    id = person.person_id
    prove meaning.is_their_part(friends[at], db, accounts, circle_id, id, today)
    may_cover = id != viewer.id and can_pay
    prove may_cover == (id != viewer.id and meaning.spare_days(db, circle_id, viewer.id) >= 1)
    effect = if may_cover { some(rescue.effect_of_cover(friends, me, at)) } else { none }
    miss = Miss { id, name: namesakes.name_of(db, viewer, id), is_me: at == me, effect }
    prove is_the_miss(miss, db, viewer.id, history, friends, at)
    found.push(miss)
  }

  found
}
