// A user's circles, and starting or renaming one.
import calls { Edit }
import text_search
import time { Date }
import tzdata
import server/backend { Now, Request, Tx, User }
import server/members { Members }
import ./access
import ./journal { Journal }
import ./limits
import ./meaning
import ./rows { Circle, CircleName, Habit, Member }
import ./snapshot
import ./state { State }
import ./streak { Streak }

// `missing` is how many members are still to check in today.
pub data Summary {
  key id: Text,
  name: Text,
  member_names: List<Text>,
  streak: Streak,
  missing: Int,
  is_my_turn: Bool,
}

export query mine(user: User, request: Request, now: Now) -> List<Summary> {
  claim if succeeds {
    any snapshot.taken(db, accounts) returned _ {
      mine_from(user, db, accounts, now) returns answer and identical(result, answer)
    }
  }

  claim if fails and not snapshot.was_cut_short() {
    any snapshot.taken(db, accounts) returned _ { mine_from(user, db, accounts, now) fails _ }
  }

  snapshot.read(request, (db, accounts) => mine_from(user, db, accounts, now))
}

fn mine_from(user: User, db: State, accounts: Members, now: Now) -> List<Summary> {
  claim if fails {
    any id: Text { db.is_member(id, user.id) and not db.circles.has(id) }
  }

  claim if succeeds {
    every summary in result {
      db.is_member(summary.id, user.id)
        and db.circles.row(summary.id) is some(circle)
        and meaning.is_the_streak(
          summary.streak,
          db,
          summary.id,
          circle.started_on,
          circle.today(now),
        )
    }
  }

  claim if succeeds {
    every id: Text {
      if db.is_member(id, user.id) {
        any summary in result { summary.id == id }
      }
    }
  }

  // The claims of `Journal.streak` say when yesterday can be rescued.
  claim if succeeds {
    every summary in result {
      if Journal.for_viewer(db, access.member(db, user, summary.id, now)) returns history {
        summary.streak == history.streak(db, accounts)
      }
    }
  }

  access.circles_of(db, user, now).map(viewer => {
    history = Journal.for_viewer(db, viewer)
    everyone = history.entries(db, viewer, viewer.today)
    missing = everyone.filter(entry => entry.standing is :missing)
    Summary {
      id: viewer.circle_id,
      name: viewer.circle.name,
      member_names: everyone.map(entry => entry.name),
      streak: history.streak(db, accounts),
      missing: missing.size,
      is_my_turn: missing.any(entry => entry.is_me),
    }
  })
}

// What every screen of a circle needs. The counts are of requests that the user can answer.
pub data About {
  name: CircleName,
  zone_name: Text,
  today: Date,
  is_organizer: Bool,
  join_requests: Int,
  pause_requests: Int,
}

export query about(user: User, db: State, now: Now, circle_id: Text) -> About {
  claim succeeds == (db.is_member(circle_id, user.id) and db.circles.has(circle_id))
  claim if succeeds and not db.is_organizer(circle_id, user.id) {
    result.join_requests == 0 and result.pause_requests == 0
  }

  viewer = access.member(db, user, circle_id, now)
  About {
    name: viewer.circle.name,
    zone_name: viewer.circle.zone_name,
    today: viewer.today,
    is_organizer: viewer.is_organizer(),
    join_requests: viewer.join_requests(db).size,
    pause_requests: viewer.pauses(db).count(((_, pause)) => viewer.may_answer(pause)),
  }
}

// It's compared with each of some 600 names, so a long one would hold up other people's calls.
pub type ZoneSearch = Text where it.char_count() <= 100, "No time zone has so long a name."

export query zones_matching(_user: User, typed: ZoneSearch) -> List<Text> {
  wanted = typed.trim().replace(" ", "_")
  var names = tzdata.names().filter(name => text_search.contains(name, wanted))
  names.truncate(50)
  names
}

// Returns the new circle's id.
export mutation start(
  edit db: State,
  edit tx: Tx,
  name: CircleName,
  habit: Habit,
  zone: Text,
) -> Text {
  clock =
    tzdata.load(zone) else fail calls.invalid("Choose a time zone from the list.", field: "zone")
  started_on = clock.to_local(tx.now).date
  limits.check_person_has_room(db, tx.user_id)
  limits.check_person_may_start(db, tx.user_id, started_on)
  id = tx.new_id()
  invite_code = tx.new_id()
  circle = Circle {
    name,
    zone_name: zone,
    started_on,
    organizer_id: tx.user_id,
    invite_code,
    founder_id: tx.user_id,
  }

  db.circles.insert(id, circle)
  db.members.insert((id, tx.user_id), Member { habit: access.seal(id, habit), since: started_on })
  id
}

export mutation rename(
  user: User,
  edit db: State,
  now: Now,
  circle_id: Text,
  change: Edit<CircleName>,
) -> CircleName {
  circle = access.organizer(db, user, circle_id, now).circle
  name = change.over(circle.name)
  db.circles.put(circle_id, Circle { ..circle, name })
  name
}
