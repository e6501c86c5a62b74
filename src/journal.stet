// A circle's history, day by day. Nothing is saved at midnight: it's all worked out from check-ins,
// covers and pauses, so it's right even if the server was down for a week.
part proofs/journal

import time { Date, date_of_epoch_day, epoch_day }
import server/members { Members }
import ./access { Viewer }
import ./account
import ./ledger { Attendance, Standing }
import ./meaning
import ./rescue { Rescuer, has_plan, none_in_debt }
import ./span { Span, day_before }
import ./state { PersonDay, State }
import ./streak { Outcome, Streak, kept_in_a_row, most_in_a_row, outcome_of }

// `people` has everyone who has ever been a member, in the order of their names.
pub type Journal {
  pub readonly circle_id: Text,
  pub readonly started_on: Date,
  pub readonly today: Date,
  pub readonly people: List<Attendance>,
}

// Whether it has everyone who was ever due, once each, with their own stays and pauses.
pub spec fn Journal.agrees_with(self, db: State) -> Bool {
  are_right = every person in @people { person.circle_id == @circle_id and person.agrees_with(db) }
  are_distinct = every j in 0..@people.size {
    every i in 0..j { @people[i].person_id != @people[j].person_id }
  }

  are_all_there = every id: Text {
    every day: Date {
      if meaning.was_member(db, @circle_id, id, day) {
        any person in @people { person.person_id == id }
      }
    }
  }

  are_right and are_distinct and are_all_there
}

pub fn Journal.new(db: State, circle_id: Str, started_on: Date, today: Date) -> Journal {
  claim result.circle_id == circle_id and result.started_on == started_on and result.today == today
  claim result.agrees_with(db)

  var ids = members_past_and_present(db, circle_id)
  ids.sort_by(id => account.name_of(db, id))
  people = ids.map(id => Attendance(db, circle_id, id))
  Journal { circle_id, started_on, today, people }
}

pub fn Journal.for_viewer(db: State, viewer: Viewer) -> Journal {
  // The claims about rescues call this too, so they wouldn't notice if it took the wrong days.
  claim result.circle_id == viewer.circle_id and result.agrees_with(db)
  claim result.started_on == viewer.circle.started_on and result.today == viewer.today

  Journal(db, viewer.circle_id, viewer.circle.started_on, viewer.today)
}

// Where someone is in `people`, and so in `rescuers`.
pub fn Journal.position_of(self, person_id: Str) -> Int {
  @people.find_where(person => person.person_id == person_id)
    else panic("they've never been a member")
}

pub fn members_past_and_present(db: State, circle_id: Str) -> List<Text> {
  claim every id: Text {
    every day: Date {
      if meaning.was_member(db, circle_id, id, day) { result.has(id) }
    }
  }

  claim every j in 0..result.size {
    every i in 0..j { result[i] != result[j] }
  }

  var ids = db.members.all().under(circle_id).keys().map(key => key.1)
  stays = db.past_stays.all().under(circle_id).keys()
  for at, (_, id, _) in stays {
    invariant every member: Text {
      if db.members.row((circle_id, member)) is not none { ids.has(member) }
    }

    invariant every i in 0..at { ids.has(stays[i].1) }
    invariant every j in 0..ids.size {
      every i in 0..j { ids[i] != ids[j] }
    }

    if not ids.has(id) { ids.push(id) }
  }

  ids
}

pub fn Journal.outcome(self, db: State, day: Date) -> Outcome {
  proved require @agrees_with(db)
  claim result == meaning.outcome(db, @circle_id, day)

  standings = @people.filter_map(person => person.standing(db, day))
  prove every person in @people {
    if meaning.standing(db, @circle_id, person.person_id, day) is some(it) { standings.has(it) }
  }

  prove every it in standings {
    any person in @people {
      meaning.standing(db, @circle_id, person.person_id, day) == it
    }
  }

  prove every id: Text {
    if meaning.standing(db, @circle_id, id, day) is some(it) { standings.has(it) }
  }

  outcome_of(standings)
}

pub fn Journal.streak(self, db: State, accounts: Members) -> Streak {
  proved require @agrees_with(db)
  claim meaning.is_the_streak(result, db, @circle_id, @started_on, @today)

  claim if @rescuers(db, accounts) returns friends and none_in_debt(friends) {
    is_short = meaning.outcome(db, @circle_id, meaning.yesterday(@today)) is :short
    (result.if_rescued is not none) == (is_short and has_plan(friends, later: true))
  }

  yesterday = day_before(@today)
  earlier = Span { first: @started_on, until: yesterday }.days().map(day => @outcome(db, day))
  (yesterdays, todays) = (@outcome(db, yesterday), @outcome(db, @today))

  spec first = epoch_day(yesterday) - earlier.size
  prove first == min(epoch_day(@started_on), epoch_day(@today) - 1)
  proof days_add_up(db, @circle_id, first, earlier)
  proof days_add_up(db, @circle_id, first, earlier + [yesterdays, todays])

  can_rescue = rescue.prospect(@rescuers(db, accounts)) is not :out_of_reach
  Streak(earlier, yesterdays, todays, can_rescue)
}

// The ids of those who missed yesterday and haven't been covered, in the order of their names.
pub fn Journal.misses(self, db: State) -> List<Text> {
  proved require @agrees_with(db)
  claim every id: Text {
    result.has(id) == (meaning.standing(db, @circle_id, id, meaning.yesterday(@today)) == :missing)
  }

  yesterday = day_before(@today)
  missed = @people.filter(person => person.standing(db, yesterday) == :missing)
  prove every person in missed {
    meaning.standing(db, @circle_id, person.person_id, yesterday) == :missing
  }

  prove every person in @people {
    if meaning.standing(db, @circle_id, person.person_id, yesterday) == :missing {
      any it in missed { it.person_id == person.person_id }
    }
  }

  missed.map(person => person.person_id)
}

// What each of `people` needs from yesterday's rescue, and can bring to it. Someone who has just
// left, or whose account is disabled, may still need covering, but can't give.
pub fn Journal.rescuers(self, db: State, accounts: Members) -> List<Rescuer> {
  proved require @agrees_with(db)
  claim result.size == @people.size
  claim every at, person in @people {
    meaning.is_their_part(result[at], db, accounts, @circle_id, person.person_id, @today)
  }

  @people.map(person => part_in_rescue(db, accounts, person, @today))
}

fn part_in_rescue(db: State, accounts: Members, person: Attendance, today: Date) -> Rescuer {
  proved require person.agrees_with(db)
  claim meaning.is_their_part(result, db, accounts, person.circle_id, person.person_id, today)

  has_missed = person.standing(db, day_before(today)) == :missing
  standing = person.standing(db, today)
  if standing is none or accounts.get(person.person_id)?.disabled == true {
    return Rescuer { has_missed, spare_days: 0 }
  }

  savings = ledger.savings(db, person.circle_id, person.person_id)
  earns_one_today = standing != :checked_in and savings.check_ins_to_go() == 1
  Rescuer { has_missed, spare_days: savings.spare_days(), earns_one_today }
}

// One person's day. `note` is from their check-in, or from the friend who covered them.
pub data Entry {
  key id: Text,
  name: Text,
  is_me: Bool,
  standing: Standing,
  checked_in_at: Moment?,
  covered_by: Text?,
  is_from_offer: Bool,
  note: Text,
}

pub fn Journal.entries(self, db: State, viewer: Viewer, day: Date) -> List<Entry> {
  proved require @agrees_with(db)
  claim meaning.lists_everyone(result, db, @circle_id, day)

  entries = @people.filter_map(person => @entry(db, viewer, person, day))
  prove every person in @people {
    if meaning.was_member(db, @circle_id, person.person_id, day) {
      any entry in entries { entry.id == person.person_id }
    }
  }

  entries
}

fn Journal.entry(self, db: State, viewer: Viewer, person: Attendance, day: Date) -> Entry? {
  proved require person.agrees_with(db)
  claim result?.standing == meaning.standing(db, person.circle_id, person.person_id, day)
  claim if result is some(entry) { entry.id == person.person_id }

  id = person.person_id
  key: PersonDay = (@circle_id, id, day)
  (check_in, cover) = (db.check_ins.get(key), db.covers.get(key))
  note = check_in?.note else cover?.note
  Entry {
    id,
    name: account.name_of(db, id),
    is_me: id == viewer.id,
    standing: try person.standing(db, day),
    checked_in_at: check_in?.at,
    covered_by: cover.map(it => account.name_of(db, it.giver_id)),
    is_from_offer: cover?.is_from_offer == true,
    note: note.map(sealed => viewer.open(sealed)) else "",
  }
}
