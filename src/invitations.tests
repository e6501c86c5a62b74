import test_tabs { css, open_tab }
import server/scenarios { becomes_true, move_clock, wait }
import ./account { join_by_form, joined }
import ./circles
import ./friends { Larks, after_a_week, set_time }
import ./main { play }
import ./pauses
import ./roster

with scenarios

test "someone who has asked sees nothing until the organizer, and nobody else, admits them" {
  play(() => {
    larks = Larks()
    (bo, cy) = (larks.admitted("bo"), larks.applicant("cy"))
    admitting = Server.invitations.admit(larks.id, larks.id_of("cy"))
    expect cy.send(Server.roster.list(larks.id)) fails e and e.kind is :not_found
    expect cy.send(admitting) fails e and e.kind is :not_found
    expect bo.send(admitting) fails e and e.message == "Only the circle's organizer can do that."
    expect bo.send(Server.invitations.decline(larks.id, larks.id_of("cy"))) fails e
      and e.kind is :forbidden
    expect bo.send(Server.roster.list(larks.id)).applicants.is_empty()

    larks.ann.send(admitting)
    expect cy.send(Server.roster.list(larks.id)).members.map(it => it.name.plain)
      == ["ann", "bo", "cy"]
    expect larks.ann.send(admitting) fails e and e.message.contains("already been answered")
  })
}

test "a newcomer isn't due until tomorrow, and the organizer can't change that" {
  play(() => {
    (larks, bo, cy) = after_a_week()
    larks.check_in([larks.ann, bo, cy])
    di = larks.applicant("di")
    set_time(8, 23, 58)
    larks.ann.send(Server.invitations.admit(larks.id, larks.id_of("di")))
    expect larks.standing("di") == :paused
    pause = larks.ann.send(Server.pauses.list(larks.id))[0]
    expect larks.ann.send(Server.pauses.end(larks.id, pause.person_id, pause.id)) fails e
      and e.message.contains("no later days")
    expect not pause.may_end and larks.board().streak.days == 8

    larks.check_in([di])
    expect larks.board().members[3].savings.progress() == 1
    move_clock(1h)
    larks.check_in([larks.ann, bo, cy])
    expect larks.standing("di") == :missing and larks.board().streak.days == 8
    larks.check_in([di])
    expect larks.board().streak.days == 9
  })
}

test "a request that's been withdrawn can't be granted" {
  play(() => {
    larks = Larks()
    bo = larks.applicant("bo")
    admitting = Server.invitations.admit(larks.id, larks.id_of("bo"))
    bo.send(Server.invitations.withdraw(larks.id))
    expect larks.ann.send(admitting) fails e and e.message.contains("withdrawn")
  })
}

test "a link that the organizer has replaced stops working" {
  play(() => {
    larks = Larks()
    (bo, code) = (larks.admitted("bo"), larks.roster().invite_code)
    expect bo.send(Server.invitations.ask(code, "Swim")) fails e
      and e.message.contains("already in")
    expect bo.send(Server.invitations.replace_link(larks.id)) fails e and e.kind is :forbidden
    larks.ann.send(Server.invitations.replace_link(larks.id))
    expect joined("cy").send(Server.invitations.ask(code, "Swim")) fails e
      and e.message.contains("no longer works")
  })
}

test "a circle has room for twelve" {
  play(() => {
    larks = Larks()
    for number in 2..=12 { _ = larks.admitted("friend{number}") }
    _ = larks.applicant("bo")
    expect larks.ann.send(Server.invitations.admit(larks.id, larks.id_of("bo"))) fails e
      and e.message == "This circle is full. It has room for 12 friends."
    expect larks.roster().applicants.size == 1
  })
}

test "a person has room for twenty circles, counting those that they've asked to join" {
  play(() => {
    bo = Larks().applicant("bo")
    starting = Server.circles.start("Owls", "Read", "UTC")
    for _ in 0..19 { _ = bo.send(starting) }
    expect bo.send(starting) fails e and e.message.contains("up to 20 circles")

    cy = joined("cy")
    code = cy.send(Server.roster.list(cy.send(starting))).invite_code
    expect bo.send(Server.invitations.ask(code, "Read")) fails e
      and e.message.contains("up to 20 circles")
  })
}

// ## Through the page

test "a friend follows the link, creates an account, asks to join and is let in" with test_tabs {
  play(() => {
    larks = Larks()
    organizer = larks.open(larks.ann)
    organizer.click("Invite a friend")
    organizer.click("Copy link")
    (link, path) = (organizer.value("Invitation link"), Text("/join/{larks.roster().invite_code}"))
    expect link.starts_with("http") and link.ends_with(path) and organizer.copied() == link

    friend = open_tab(path)
    join_by_form(friend, "bo")
    expect friend.is_visible("1 member, organized by ann. Days end at midnight in UTC.")
    friend.type("Your daily habit", "Swim")
    friend.click("Ask to join")
    wait(5s)
    expect organizer.texts(css("nav .waiting")) == ["1 waiting"]
    expect organizer.is_visible("bo@example.com") and organizer.is_visible("Swim")
    expect organizer.is_visible("Whoever you admit starts tomorrow, and is paused for today.")
    expect organizer.texts(css(".actions button")) == ["Admit", "Decline"]
    organizer.click("Admit")
    expect becomes_true(5s, () => friend.is_visible("You're in. Go to the board"))
    expect larks.board().members[1].entry.standing is :paused
  })
}

test "the organizer turns someone away, and replaces the link" with test_tabs {
  play(() => {
    larks = Larks()
    _ = larks.applicant("mal")
    tab = larks.open(larks.ann, "/members")
    old_link = tab.value("Invitation link")
    tab.click("Decline")
    expect larks.roster().applicants.is_empty() and larks.roster().members.size == 1
    tab.click("Replace link")
    tab.click("Replace")
    expect tab.value("Invitation link") != old_link
  })
}
