// Helpers for scenes that are about one circle.
import calls { Edit, ExportCall, Seen }
import test_tabs { BrowserTab }
import server/scenarios { Checkpoint, TestClient, move_clock, wait }
import ./account { joined, signed_in }
import ./board
import ./check_ins
import ./circles
import ./covers
import ./invitations
import ./ledger { Standing }
import ./offers { Terms }
import ./pauses
import ./people
import ./roster
import ./rows { KeepBack }
import ./state { march }

// A circle that Ann organizes.
pub data Larks { id: Text, ann: TestClient }

pub fn Larks.new(zone: Str = "UTC") -> Larks {
  ann = joined("ann")
  Larks { id: ann.send(Server.circles.start("Larks", "Run", zone)), ann }
}

pub fn Larks.roster(self) -> roster.Roster { @ann.send(Server.roster.list(@id)) }

pub fn Larks.organizers(self) -> List<Text> {
  @roster().members.filter(it => it.is_organizer).map(it => it.name.plain)
}

pub fn Larks.id_of(self, name: Str) -> Text {
  everyone = @roster()
  if everyone.members.first_where(it => it.name.plain == name) is some(member) { return member.id }
  everyone.applicants.first_where(it => it.name == name)?.id else panic("they aren't listed")
}

// Has someone create an account and ask to join.
pub fn Larks.applicant(self, name: Str) -> TestClient {
  newcomer = joined(name)
  newcomer.send(Server.invitations.ask(@roster().invite_code, "Read"))
  newcomer
}

// Has someone join and end their first day's pause, so that they're due today.
pub fn Larks.admitted(self, name: Str) -> TestClient {
  newcomer = @applicant(name)
  @ann.send(Server.invitations.admit(@id, @id_of(name)))
  first_day = newcomer.send(Server.pauses.list(@id)).first_where(it => it.is_mine)
    else panic("a newcomer is paused")
  newcomer.send(Server.pauses.end(@id, first_day.person_id, first_day.id))
  newcomer
}

pub fn Larks.readmit(self, former: TestClient, name: Str) {
  former.send(Server.invitations.ask(@roster().invite_code, "Read"))
  @ann.send(Server.invitations.admit(@id, @id_of(name)))
}

pub fn Larks.board(self) -> board.Board { @ann.send(Server.board.show(@id)) }

pub fn Larks.standing(self, name: Str) -> Standing? {
  @board().members.first_where(it => it.entry.name == name)?.entry.standing
}

// Each member's balance, in the order of their names.
pub fn Larks.spare_days(self) -> List<Int> { @board().members.map(it => it.savings.spare_days()) }

pub fn Larks.check_in(self, members: [TestClient]) {
  today = @board().today
  for member in members { _ = member.send(Server.check_ins.add(@id, today, "")) }
}

// On each day these members check in, and then the next day comes.
pub fn Larks.pass_days(self, count: Int, members: [TestClient]) {
  for _ in 0..count {
    @check_in(members)
    move_clock(24h)
  }
}

// Returns the circle, Bo and Cy on March 8. All three have kept a week, and have one spare day.
pub fn after_a_week() -> (Larks, TestClient, TestClient) {
  larks = Larks()
  (bo, cy) = (larks.admitted("bo"), larks.admitted("cy"))
  larks.pass_days(7, [larks.ann, bo, cy])
  (larks, bo, cy)
}

pub const all_four: [Str] = ["ann", "bo", "cy", "di"]

// Returns the circle, Bo, Cy and Di on March 15. The streak is 14, and each has two spare days.
pub fn after_a_fortnight(zone: Str = "UTC") -> (Larks, TestClient, TestClient, TestClient) {
  larks = Larks(zone)
  (bo, cy, di) = (larks.admitted("bo"), larks.admitted("cy"), larks.admitted("di"))
  larks.pass_days(14, [larks.ann, bo, cy, di])
  (larks, bo, cy, di)
}

// Returns them on March 11, before anyone has checked in. Only Ann has missed the last three days.
pub fn with_ann_away() -> (Larks, TestClient, TestClient) {
  (larks, bo, cy) = after_a_week()
  larks.pass_days(3, [bo, cy])
  (larks, bo, cy)
}

// How long it is until this time in UTC, on this day of March.
fn time_until(day: Int, hour: Int, minute: Int) -> Duration {
  march(day).start_of_day() + 1h * hour + 1m * minute - Clock.now()
}

// The clock jumps, and nothing runs in between.
pub fn set_time(day: Int, hour: Int, minute: Int = 0) { move_clock(time_until(day, hour, minute)) }

// The server goes on working meanwhile.
pub fn wait_until(day: Int, hour: Int, minute: Int = 0) { wait(time_until(day, hour, minute)) }

pub fn Larks.cover(self, name: Str, day: Int, is_warned: Bool = false) -> ExportCall<()> {
  Server.covers.give(@id, @id_of(name), march(day), Seen.of(is_warned), "")
}

pub fn Larks.terms(self, member: TestClient) -> Terms? {
  member.send(Server.offers.mine(@id)).terms
}

// Makes or changes this member's offer. `left_out` has names.
pub fn Larks.offer(self, member: TestClient, keep_back: KeepBack = 0, left_out: [Str] = []) {
  shown = member.send(Server.offers.mine(@id))
  ids = shown.friends.filter(it => left_out.has(it.name.plain)).map(it => it.id)
  expect ids.size == left_out.size
  _ = member.send(Server.offers.save(@id, Edit<Terms?>.of(shown.terms, Terms {
    keep_back,
    left_out: ids,
  })))
}

pub fn rename(member: TestClient, name: Str) {
  _ = member.send(Server.account.rename(Edit.of(member.send(Server.account.my_name()), name)))
}

pub fn Larks.set_disabled(self, name: Str, is_disabled: Bool) {
  signed_in("admin").send(Server.people.set_disabled(@id_of(name), is_disabled))
}

pub fn plan(first: Int, last: Int, reason: Str = "") -> pauses.Plan {
  pauses.Plan { first: march(first), last: march(last), reason }
}

pub fn Larks.grant_pause(self, name: Str, first: Int, last: Int) {
  @ann.send(Server.pauses.grant(@id, @id_of(name), plan(first, last)))
}

pub fn Larks.open(self, member: TestClient, screen: Str = "") -> BrowserTab {
  member.open_tab("/circles/{@id}{screen}")
}

pub fn mails_to(name: Str, since: Checkpoint) -> List<Text> {
  since.outgoing_calls("MAIL {name}@example.com").map(mail => mail.body.replace("\r\n", "\n"))
}

pub fn subjects_to(name: Str, since: Checkpoint) -> List<Text> {
  since.outgoing_calls("MAIL {name}@example.com").filter_map(mail => mail.header("subject"))
}

// How many emails each of these people has been sent, once `after` has passed.
pub fn mail_counts(
  since: Checkpoint,
  to: [Str] = ["ann", "bo", "cy"],
  after: Duration = 0s,
) -> List<Int> {
  wait(after)
  to.map(name => mails_to(name, since).size)
}
