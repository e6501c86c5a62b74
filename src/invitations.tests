import server/scenarios
import ./account { joined }
import ./circles
import ./friends { Larks }
import ./main { play }
import ./roster

with scenarios

test "someone who has asked sees nothing until the organizer, and nobody else, admits them" {
  play(() => {
    larks = Larks()
    (bo, cy) = (larks.admitted("bo"), larks.applicant("cy"))
    admitting = Server.invitations.admit(larks.id, larks.id_of("cy"))
    expect cy.send(Server.roster.list(larks.id)) fails e and e.kind is :not_found
    expect cy.send(admitting) fails e and e.kind is :not_found
    expect bo.send(admitting) fails e and e.message == "Only the circle's organizer can do that."
    expect bo.send(Server.invitations.decline(larks.id, larks.id_of("cy"))) fails e
      and e.kind is :forbidden
    expect bo.send(Server.roster.list(larks.id)).applicants.is_empty()

    larks.ann.send(admitting)
    expect cy.send(Server.roster.list(larks.id)).members.map(it => it.name) == ["ann", "bo", "cy"]
    expect larks.ann.send(admitting) fails e and e.message.contains("already been answered")
  })
}

test "a request that's been withdrawn can't be granted" {
  play(() => {
    larks = Larks()
    bo = larks.applicant("bo")
    admitting = Server.invitations.admit(larks.id, larks.id_of("bo"))
    bo.send(Server.invitations.withdraw(larks.id))
    expect larks.ann.send(admitting) fails e and e.message.contains("withdrawn")
  })
}

test "a link that the organizer has replaced stops working" {
  play(() => {
    larks = Larks()
    (bo, code) = (larks.admitted("bo"), larks.roster().invite_code)
    expect bo.send(Server.invitations.ask(code, "Swim")) fails e
      and e.message.contains("already in")
    expect bo.send(Server.invitations.replace_link(larks.id)) fails e and e.kind is :forbidden
    larks.ann.send(Server.invitations.replace_link(larks.id))
    expect joined("cy").send(Server.invitations.ask(code, "Swim")) fails e
      and e.message.contains("no longer works")
  })
}

test "a circle has room for twelve" {
  play(() => {
    larks = Larks()
    for number in 2..=12 { _ = larks.admitted("friend{number}") }
    _ = larks.applicant("bo")
    expect larks.ann.send(Server.invitations.admit(larks.id, larks.id_of("bo"))) fails e
      and e.message == "This circle is full. It has room for 12 friends."
    expect larks.roster().applicants.size == 1
  })
}

test "a person has room for twenty circles, counting those that they've asked to join" {
  play(() => {
    bo = Larks().applicant("bo")
    starting = Server.circles.start("Owls", "Read", "UTC")
    for _ in 0..19 { _ = bo.send(starting) }
    expect bo.send(starting) fails e and e.message.contains("up to 20 circles")
  })
}
