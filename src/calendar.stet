// A circle's months, and who has carried whom.
import fields
import time { Date, YearMonth }
import server/backend { Now, User }
import ./access { Viewer }
import ./journal { Entry, Journal }
import ./meaning
import ./state { State }
import ./streak { Outcome }
import ./account

// A day has no outcome if it's still to come, or was before the circle began.
pub data Day { key date: Date, outcome: Outcome?, entries: List<Entry> }
pub data Month { first_day: Date, previous: YearMonth?, next: YearMonth?, days: List<Day> }

// The calendar runs from the circle's first day to its last planned pause. For any other month,
// this gives the present one.
export query month(user: User, db: State, now: Now, circle_id: Text, wanted: YearMonth?) -> Month {
  claim succeeds == (db.is_member(circle_id, user.id) and db.circles.has(circle_id))
  claim if succeeds and db.circles.row(circle_id) is some(circle) {
    every day in result.days {
      if circle.started_on <= day.date and day.date <= circle.today(now) {
        is_as_saved(day, db, circle_id)
      }
    }
  }

  viewer = access.member(db, user, circle_id, now)
  granted = viewer.pauses(db).filter(((_, pause)) => pause.status is :granted)
  last = (granted.map(((_, pause)) => pause.days.last()).max() else viewer.today).year_month()
  first = viewer.circle.started_on.year_month()
  shown = if wanted is some(it) and first <= it and it <= last {
    it
  } else {
    viewer.today.year_month()
  }

  history = Journal.for_viewer(db, viewer)
  Month {
    first_day: shown.first_day(),
    previous: if first < shown { shown.plus_months(-1) } else { none },
    next: if shown < last { shown.plus_months(1) } else { none },
    days: shown.first_day()
      .through(shown.last_day())
      .map(date => describe(db, viewer, history, date)),
  }
}

spec fn is_as_saved(day: Day, db: State, circle_id: Str) -> Bool {
  day.outcome == meaning.outcome(db, circle_id, day.date)
    and meaning.lists_everyone(day.entries, db, circle_id, day.date)
}

fn describe(db: State, viewer: Viewer, history: Journal, date: Date) -> Day {
  proved require history.agrees_with(db)

  entries = history.entries(db, viewer, date)
  if date < history.started_on or date > history.today {
    return Day { date, outcome: none, entries: entries.filter(entry => entry.standing is :paused) }
  }

  Day { date, outcome: history.outcome(db, date), entries }
}

// All the days that one friend has covered for another.
pub data Carried { id: Text, giver: Text, receiver: Text, days: Int, latest: Date }

pub Carried is fields.Fields

export query carried(user: User, db: State, now: Now, circle_id: Text) -> List<Carried> {
  viewer = access.member(db, user, circle_id, now)
  var pairs = Map<Text, Carried>()
  for ((_, receiver_id, day), cover) in db.covers.all().under(viewer.circle_id).to_list() {
    id: Text = "{cover.giver_id} {receiver_id}"
    (giver, receiver) = (account.name_of(db, cover.giver_id), account.name_of(db, receiver_id))

    // Each receiver's covers come in the order of their days, so this one is the latest so far.
    days = (pairs.get(id)?.days else 0) + 1
    pairs[id] = Carried { id, giver, receiver, days, latest: day }
  }

  pairs.values().sorted_by(pair => -pair.latest.day_number())
}
