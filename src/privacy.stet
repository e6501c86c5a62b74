// Proves that a circle's routes tell an outsider nothing. Nothing calls this code.
import calls { CallError, Edit, Seen }
import time { Date, YearMonth }
import server/backend { Now, Request, Tx, User }
import ./board
import ./calendar
import ./check_ins
import ./circles
import ./covers
import ./invitations
import ./nudges
import ./offers { Terms }
import ./pauses { Plan }
import ./roster
import ./rows { CircleName, Habit, Note }
import ./snapshot
import ./state { State }

// Every route that takes a circle's id is here or in `SnapshotQuery`, apart from
// `invitations.withdraw`, which is for outsiders. Add a case for each new one, or
// test/outsider_routes.mjs fails.
pub type Route =
  | about
  | rename
  | month
  | carried
  | cover
  | check_in
  | undo
  | nudge
  | my_offer
  | save_offer
  | withdraw_offer
  | set_email
  | admit
  | turn_away
  | replace_link
  | list_pauses
  | ask_pause
  | grant_pause
  | approve_pause
  | decline_pause
  | end_pause
  | list_members
  | set_habit
  | hand_over
  | take_over
  | remove
  | leave

// Whatever else a caller may send.
pub data Inputs {
  person_id: Text,
  pause_id: Text,
  day: Date,
  month: YearMonth?,
  flag: Bool,
  note: Note,
  plan: Plan,
  name: Edit<CircleName>,
  habit: Edit<Habit>,
  terms: Edit<Terms?>,
}

fn fixed_refusal() -> CallError { calls.not_found("You aren't a member of this circle.") }

// Someone who isn't a member gets one fixed refusal, whatever their role, whatever the circle
// holds, and whether or not it exists. Nothing is changed.
pub fn an_outsider_learns_nothing(
  user: User,
  edit db: State,
  edit tx: Tx,
  now: Now,
  route: Route,
  id: Text,
  inputs: Inputs,
) -> ProofOnly<Bool> fails nothing {
  claim result

  if db.members.has((id, user.id)) { return proof_only(true) }
  call(user, edit db, edit tx, now, route, id, inputs) catch refusal {
    return proof_only(
      refusal is CallError(sent) and identical(sent, fixed_refusal()) and identical(db, old db)
    )
  }

  proof_only(false)
}

fn call(user: User, edit db: State, edit tx: Tx, now: Now, route: Route, id: Text, inputs: Inputs) {
  Inputs { person_id, pause_id, day, month, flag, note, plan, name, habit, terms } = inputs
  match route {
    :about => _ = circles.about(user, db, now, id)
    :rename => _ = circles.rename(user, edit db, now, id, name)
    :month => _ = calendar.month(user, db, now, id, month)
    :carried => _ = calendar.carried(user, db, now, id)
    :cover => covers.give(user, edit db, edit tx, now, id, person_id, day, Seen.of(flag), note)
    :check_in => _ = check_ins.add(user, edit db, now, id, day, note)
    :undo => check_ins.undo(user, edit db, now, id, day)
    :nudge => nudges.send(user, edit db, edit tx, id, person_id)
    :my_offer => _ = offers.mine(user, db, now, id)
    :save_offer => _ = offers.save(user, edit db, now, id, terms)
    :withdraw_offer => offers.withdraw(user, edit db, now, id)
    :set_email => offers.set_email(user, edit db, now, id, flag)
    :admit => invitations.admit(user, edit db, edit tx, id, person_id)
    :turn_away => invitations.decline(user, edit db, now, id, person_id)
    :replace_link => invitations.replace_link(user, edit db, edit tx, id)
    :list_pauses => _ = pauses.list(user, db, now, id)
    :ask_pause => pauses.ask(user, edit db, edit tx, id, plan)
    :grant_pause => pauses.grant(user, edit db, edit tx, id, person_id, plan)
    :approve_pause => pauses.approve(user, edit db, edit tx, id, person_id, pause_id)
    :decline_pause => pauses.decline(user, edit db, edit tx, id, person_id, pause_id)
    :end_pause => pauses.end(user, edit db, now, id, person_id, pause_id)
    :list_members => _ = roster.list(user, db, now, id)
    :set_habit => _ = roster.set_habit(user, edit db, now, id, habit)
    :hand_over => roster.hand_over(user, edit db, edit tx, id, person_id)
    :take_over => roster.take_over(user, edit db, now, id)
    :remove => roster.remove(user, edit db, now, id, person_id)
    :leave => roster.leave(user, edit db, now, id, flag)
  }
}

pub type SnapshotQuery = show_board | yesterday | forecast

// They get the same refusal from a query that reads a snapshot, which has no way to change
// anything.
pub fn nor_from_a_snapshot(user: User, request: Request, now: Now, query: SnapshotQuery, id: Text) {
  claim (fails and snapshot.was_cut_short()) or any snapshot.taken(db, _) returned _ {
    db.members.has((id, user.id)) or (fails CallError(sent) and identical(sent, fixed_refusal()))
  }

  match query {
    :show_board => _ = board.show(user, request, now, id)
    :yesterday => _ = covers.yesterday(user, request, now, id)
    :forecast => _ = offers.forecast(user, request, now, id)
  }
}
