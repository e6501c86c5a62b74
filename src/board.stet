// A circle's board: its streak, and who is still missing today.
import time { Date }
import server/backend { Now, Request, User }
import server/members { Members }
import ../share/spare_days { Savings }
import ./access { Viewer }
import ./account
import ./journal { Entry, Journal }
import ./ledger
import ./meaning
import ./nudges
import ./snapshot
import ./span { day_after }
import ./state { State }
import ./streak { Outcome, Streak }

pub data Board {
  today: Date,
  ends_at: Moment,
  streak: Streak,
  recent_days: List<RecentDay>,
  members: List<MemberToday>,
  away_organizer: Text?,  // Their name, while they're away.
}

pub data RecentDay { key date: Date, outcome: Outcome, has_cover: Bool }
pub data MemberToday { entry: Entry, habit: Text, savings: Savings, nudged_by: Text? }

export query show(user: User, request: Request, now: Now, circle_id: Text) -> Board {
  claim if succeeds {
    any snapshot.taken(db, accounts) returned _ {
      show_from(user, db, accounts, now, circle_id) returns answer and identical(result, answer)
    }
  }

  claim if fails and not snapshot.was_cut_short() {
    any snapshot.taken(db, accounts) returned _ {
      show_from(user, db, accounts, now, circle_id) fails _
    }
  }

  snapshot.read(request, (db, accounts) => show_from(user, db, accounts, now, circle_id))
}

fn show_from(user: User, db: State, accounts: Members, now: Now, circle_id: Str) -> Board {
  claim succeeds == (db.is_member(circle_id, user.id) and db.circles.has(circle_id))
  claim if succeeds and db.circles.row(circle_id) is some(circle) {
    result.today == circle.today(now)
      and meaning.is_the_streak(result.streak, db, circle_id, circle.started_on, result.today)
  }

  // The claims of `Journal.streak` say when yesterday can be rescued.
  claim if succeeds
      and Journal.for_viewer(db, access.member(db, user, circle_id, now)) returns history {
    result.streak == history.streak(db, accounts)
  }

  claim if succeeds {
    shows_every_member(result.members, db, circle_id, result.today)
  }

  claim if succeeds and db.circles.row(circle_id) is some(circle) {
    are_the_recent_days(result.recent_days, circle.started_on, result.today)
  }

  claim if succeeds {
    every day in result.recent_days { day.outcome == meaning.outcome(db, circle_id, day.date) }
  }

  claim if succeeds and db.circles.row(circle_id) is some(circle) {
    (result.away_organizer is not none)
      == meaning.is_away(db, circle_id, circle.organizer_id, result.today)
  }

  viewer = access.member(db, user, circle_id, now)
  history = Journal.for_viewer(db, viewer)
  Board {
    today: viewer.today,
    ends_at: viewer.circle.zone().start_of_day(day_after(viewer.today)),
    streak: history.streak(db, accounts),
    recent_days: last_two_weeks(db, history),
    members: members_today(db, viewer, history),
    away_organizer: if viewer.is_organizer_away(db) {
      account.name_of(db, viewer.circle.organizer_id)
    } else {
      none
    },
  }
}

// Whether these are the circle's last fourteen days in order, or as many as it has had.
spec fn are_the_recent_days(shown: [RecentDay], started_on: Date, today: Date) -> Bool {
  age = today.day_number() - started_on.day_number() + 1
  shown.size == max(0, min(age, 14)) and every at, day in shown {
    day.date.day_number() == today.day_number() - shown.size + 1 + at
  }
}

fn last_two_weeks(db: State, history: Journal) -> List<RecentDay> {
  proved require history.agrees_with(db)
  claim are_the_recent_days(result, history.started_on, history.today)
  claim every day in result {
    day.outcome == meaning.outcome(db, history.circle_id, day.date)
  }

  (started_on, today) = (history.started_on, history.today)
  var first = today.plus_days(-13) else panic("the calendar has no earlier day")
  if first < started_on { first = started_on }
  first.through(today).map(date => RecentDay {
    date,
    outcome: history.outcome(db, date),
    has_cover: history.people.any(person => person.standing(db, date) == :covered),
  })
}

spec fn shows_every_member(shown: [MemberToday], db: State, circle_id: Str, today: Date) -> Bool {
  are_right = every it in shown {
    meaning.standing(db, circle_id, it.entry.id, today) == it.entry.standing
      and meaning.are_their_savings(it.savings, db, circle_id, it.entry.id)
  }

  are_right and every id: Text {
    if db.members.row((circle_id, id)) is some(member) and member.since <= today {
      any it in shown { it.entry.id == id }
    }
  }
}

fn members_today(db: State, viewer: Viewer, history: Journal) -> List<MemberToday> {
  proved require history.agrees_with(db)
  claim shows_every_member(result, db, history.circle_id, history.today)

  history.entries(db, viewer, history.today).filter_map(entry => MemberToday {
    entry,
    habit: viewer.open(try db.members.get((history.circle_id, entry.id))?.habit),
    savings: ledger.savings(db, history.circle_id, entry.id),
    nudged_by: nudges.nudged_by(db, viewer, entry.id),
  })
}
