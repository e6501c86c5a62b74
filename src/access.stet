// Who may see and do what. Queries and mutations ask here for a Viewer of the circle, and don't
// test the user themselves.
import calls
import time { Date }
import server/backend { User }
import server/private_rows { Private, Reader }
import ./account
import ./ledger
import ./rows { Circle, JoinRequest, Offer, Pause }
import ./span { day_after }
import ./state { PauseKey, State }

// A member, looking at their circle today. Only this module can make one.
pub check Viewer {
  pub readonly id: Text,
  pub readonly circle_id: Text,
  pub readonly circle: Circle,
  pub readonly today: Date,
  reader: Reader,
}

// A stranger gets the same answer whether or not the circle exists.
const not_yours = "You aren't a member of this circle."

pub fn member(db: State, user: User, circle_id: Str, now: Moment) -> Viewer {
  claim succeeds == (db.members.has((circle_id, user.id)) and db.circles.has(circle_id))
  claim if succeeds { result.id == user.id and result.reader.owner == circle_id }

  if not db.is_member(circle_id, user.id) { fail calls.not_found(not_yours) }
  circle = db.circles.get(circle_id) else fail calls.not_found(not_yours)
  today = circle.today(now)
  Viewer { id: user.id, circle_id, circle, today, reader: private_rows.read_as(circle_id) }
}

// An email shows no more than its reader could see on the site as it's sent. Returns none if they
// aren't a member.
pub fn addressee(db: State, circle_id: Str, person_id: Str, now: Moment) -> Viewer? {
  claim (result is not none)
    == (db.members.has((circle_id, person_id)) and db.circles.has(circle_id))
  claim if result is some(viewer) { viewer.id == person_id and viewer.reader.owner == circle_id }

  if not db.is_member(circle_id, person_id) { return none }
  circle = try db.circles.get(circle_id)
  today = circle.today(now)
  Viewer { id: person_id, circle_id, circle, today, reader: private_rows.read_as(circle_id) }
}

pub fn circles_of(db: State, user: User, now: Moment) -> List<Viewer> {
  keys = db.members.all_with_key(it => it.person, user.id).keys()
  keys.map(((circle_id, _)) => member(db, user, circle_id, now))
}

pub fn Viewer.is_organizer(self) -> Bool { @circle.organizer_id == @id }

pub fn organizer(db: State, user: User, circle_id: Str, now: Moment) -> Viewer {
  viewer = member(db, user, circle_id, now)
  if not viewer.is_organizer() {
    fail calls.forbidden("Only the circle's organizer can do that.")
  }

  viewer
}

pub fn Viewer.is_organizer_away(self, db: State) -> Bool {
  ledger.is_away(db, @circle_id, @circle.organizer_id, @today)
}

// A member who may take the organizer's job.
pub fn successor(db: State, user: User, circle_id: Str, now: Moment) -> Viewer {
  viewer = member(db, user, circle_id, now)
  if not viewer.is_organizer_away(db) {
    name = account.name_of(db, viewer.circle.organizer_id)
    fail calls.forbidden("You can't take over, since {name} is the organizer and isn't away.")
  }

  if not db.check_ins.has((circle_id, viewer.id, viewer.today)) {
    fail calls.forbidden("Check in today before you take over.")
  }

  viewer
}

// Only the organizer sees who is waiting. Each request comes with its sender's id.
pub fn Viewer.join_requests(self, db: State) -> List<(Text, JoinRequest)> {
  if not @is_organizer() { return [] }
  db.join_requests.all().under(@circle_id).map(row => (row.key().1, row.value()))
}

// Nobody sees anyone else's, not even the organizer.
pub fn Viewer.offer(self, db: State) -> Offer? { db.offers.get((@circle_id, @id)) }

// ## Pauses

// A pause is the business of its member and the organizer.
pub fn Viewer.speaks_for(self, person_id: Str) -> Bool { @id == person_id or @is_organizer() }

pub fn speaker_for(db: State, user: User, circle_id: Str, person_id: Str, now: Moment) -> Viewer {
  viewer = member(db, user, circle_id, now)
  if not viewer.speaks_for(person_id) { fail calls.forbidden("That isn't your pause.") }
  viewer
}

// Leaves out those that are over.
pub fn Viewer.pauses(self, db: State) -> List<(PauseKey, Pause)> {
  current =
    db.pauses.all().under(@circle_id).to_list().filter(((_, pause)) => @today < pause.days.until)
  current.filter(((key, pause)) => pause.status is :granted or @speaks_for(key.1))
}

pub fn Viewer.may_answer(self, pause: Pause) -> Bool { pause.status is :asked and @is_organizer() }

// Nobody can excuse their own miss, so a pause for yourself has to wait until tomorrow.
pub fn Viewer.first_day_to_grant(self, person_id: Str) -> Date {
  if @id == person_id { day_after(@today) } else { @today }
}

// Nobody can give a friend a miss, so ending their pause has to leave them today.
pub fn Viewer.first_day_to_end(self, person_id: Str) -> Date {
  if @id == person_id { @today } else { day_after(@today) }
}

pub fn Viewer.may_end(self, person_id: Str, pause: Pause) -> Bool {
  if @id == person_id { return true }
  @is_organizer()
    and (pause.status is not :granted or @first_day_to_end(person_id) < pause.days.until)
}

pub fn Viewer.pause_reason(self, person_id: Str, pause: Pause) -> Text {
  if @speaks_for(person_id) { @open(pause.reason) } else { "" }
}

// ## What people write

// Makes text that only this circle's members can read.
pub fn seal(circle_id: Str, text: Str) -> Private<Text> {
  // The claims that a note is saved call this too, so they wouldn't notice if it lost the text.
  claim result.owner == circle_id
  claim every reader: Reader {
    if reader.owner == circle_id { result.read(reader) == text }
  }

  Private(circle_id, Text(text))
}

pub fn Viewer.open(self, sealed: Private<Text>) -> Text {
  sealed.read(@reader) else panic("that belongs to another circle")
}

// Returns none if they aren't a member.
pub fn Viewer.habit_of(self, db: State, person_id: Str) -> Text? {
  db.members.get((@circle_id, person_id)).map(member => @open(member.habit))
}

// ## People who aren't members yet

// All that an invitation shows of a circle.
pub data Preview { name: Text, organizer: Text, size: Int, zone_name: Text }

// Returns the circle's id too. A circle that everyone has left can't be joined.
pub fn invited_to(db: State, code: Str) -> (Text, Preview) {
  found = db.circles.find(it => it.invite_code, code)
  if found is some((id, circle)) and db.members.count_under(id) > 0 {
    return (id, preview(db, id, circle))
  }

  fail calls.not_found("This invitation no longer works. Ask your friend for a new link.")
}

// The circles that the user has asked to join, by id.
pub fn awaited_circles(db: State, user: User) -> List<(Text, Preview)> {
  keys = db.join_requests.all_with_key(it => it.person, user.id).keys()
  keys.filter_map(((id, _)) => (id, preview(db, id, try db.circles.get(id))))
}

fn preview(db: State, id: Str, circle: Circle) -> Preview {
  Preview {
    name: circle.name,
    organizer: account.name_of(db, circle.organizer_id),
    size: db.members.count_under(id),
    zone_name: circle.zone_name,
  }
}
