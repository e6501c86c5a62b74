// A circle's board: its streak, and who is still missing today.
import time { Date }
import server/backend { Now, User }
import ../share/spare_days { Savings }
import ./access
import ./journal { Entry, Journal }
import ./ledger
import ./nudges
import ./span { day_after }
import ./state { State }
import ./streak { Outcome, Streak }

pub data Board {
  today: Date,
  ends_at: Moment,
  streak: Streak,
  recent_days: List<RecentDay>,
  members: List<MemberToday>,
}

pub data RecentDay { key date: Date, outcome: Outcome, has_cover: Bool }
pub data MemberToday { entry: Entry, habit: Text, savings: Savings, nudged_by: Text? }

export query show(user: User, db: State, now: Now, circle_id: Text) -> Board {
  viewer = access.member(db, user, circle_id, now)
  history = Journal(db, viewer)
  Board {
    today: viewer.today,
    ends_at: viewer.circle.zone().start_of_day(day_after(viewer.today)),
    streak: history.streak(db),
    recent_days: last_two_weeks(db, history),
    members: members_today(db, history),
  }
}

fn last_two_weeks(db: State, history: Journal) -> List<RecentDay> {
  proved require history.agrees_with(db)

  today = history.viewer.today
  first = today.plus_days(-13) else panic("the calendar has no earlier day")
  first.through(today).map(date => RecentDay {
    date,
    outcome: history.outcome(db, date),
    has_cover: history.people.any(person => person.standing(db, date) == :covered),
  })
}

fn members_today(db: State, history: Journal) -> List<MemberToday> {
  proved require history.agrees_with(db)

  viewer = history.viewer
  history.entries(db, viewer.today).filter_map(entry => MemberToday {
    entry,
    habit: viewer.open(try db.members.get((viewer.circle_id, entry.id))?.habit),
    savings: ledger.savings(db, viewer.circle_id, entry.id),
    nudged_by: nudges.nudged_by(db, viewer, entry.id),
  })
}
