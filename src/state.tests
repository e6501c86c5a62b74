// The tests in src/rules/ break each rule on purpose. The mutations never do, so nothing else would
// notice if a rule were weakened or removed. These are their helpers.
import server/private_rows { Private }
import ./rows { PauseStatus }
import ./span { Span }

pub fn march(day: Int) -> Date { Date.of(2027, 3, day) else panic("there's no such day") }

pub fn words(text: Str) -> Private<Text> { Private("larks", Text(text)) }

pub fn member_since(day: Int) -> Member { Member { habit: words("Run"), since: march(day) } }

pub fn larks(organizer_id: Str) -> Circle {
  Circle { name: "Larks", zone_name: "UTC", started_on: march(1), organizer_id, invite_code: "a" }
}

pub fn join_request() -> JoinRequest { JoinRequest { habit: words("Run"), email: words("a@b.c") } }

pub fn pause(first: Int, until: Int, status: PauseStatus) -> Pause {
  Pause { days: Span { first: march(first), until: march(until) }, status, reason: words("") }
}

pub fn check_in() -> CheckIn { CheckIn { at: Moment.epoch(), note: words("") } }

pub fn cover_by(giver_id: Str) -> Cover { Cover { giver_id, note: words("") } }

// Ann organizes the Larks. Bo and Cy have been members since March 1, and Di has asked to join.
pub fn sample_state() -> State {
  var db = State {}
  db.circles.insert("larks", larks("ann"))
  for id in ["ann", "bo", "cy"] { db.members.insert(("larks", id), member_since(1)) }
  db.join_requests.insert(("larks", "di"), join_request())
  db
}

// Returns whether the rules let `user_id` make this edit at this time on March 10.
pub fn allows(
  before: State,
  user_id: Str,
  role: Int = 0,
  at: Duration = 0h,
  make_edit: fn(edit State),
) -> Bool {
  var after = copy before, tx = saved_state.fake_tx(user_id, march(10).start_of_day() + at, role)
  make_edit(edit after)
  saved_state.run_rules(before, after, edit tx)
  tx.broken_rule is none
}

pub fn is_allowed(user_id: Str, role: Int = 0, make_edit: fn(edit State)) -> Bool {
  allows(sample_state(), user_id, role, 0h, make_edit)
}

test "only staff can set someone else's name" {
  expect is_allowed("ann", current => current.names.put("ann", "Ann"))
  expect not is_allowed("bo", current => current.names.put("ann", "Ann"))
  expect is_allowed("bo", Role.staff.rank(), current => current.names.put("ann", "Ann"))
}
