// Helpers for scenes that are about one circle.
import server/scenarios { TestClient }
import ./account { joined }
import ./circles
import ./invitations
import ./roster

// A circle that Ann organizes.
pub data Larks { id: Text, ann: TestClient }

pub fn Larks.new(zone: Str = "UTC") -> Larks {
  ann = joined("ann")
  Larks { id: ann.send(Server.circles.start("Larks", "Run", zone)), ann }
}

pub fn Larks.roster(self) -> roster.Roster { @ann.send(Server.roster.list(@id)) }

pub fn Larks.id_of(self, name: Str) -> Text {
  everyone = @roster()
  if everyone.members.first_where(it => it.name == name) is some(member) { return member.id }
  everyone.applicants.first_where(it => it.name == name)?.id else panic("they aren't listed")
}

// Has someone create an account and ask to join.
pub fn Larks.applicant(self, name: Str) -> TestClient {
  newcomer = joined(name)
  newcomer.send(Server.invitations.ask(@roster().invite_code, "Read"))
  newcomer
}

pub fn Larks.admitted(self, name: Str) -> TestClient {
  newcomer = @applicant(name)
  @ann.send(Server.invitations.admit(@id, @id_of(name)))
  newcomer
}
