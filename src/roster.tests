import tasks
import test_tabs { css }
import server/scenarios { move_clock, wait }
import ./account { signed_in }
import ./board
import ./check_ins
import ./circles
import ./covers
import ./friends { Larks, after_a_week, plan, with_ann_away }
import ./invitations
import ./main { play }
import ./people
import ./state { march }

with scenarios

test "removing someone doesn't undo their miss, though it can still be covered" {
  play(() => {
    (larks, bo, cy) = after_a_week()
    larks.pass_days(1, [larks.ann, bo])
    covering = larks.cover("cy", 8)
    larks.ann.send(Server.roster.remove(larks.id, larks.id_of("cy")))
    expect cy.send(Server.board.show(larks.id)) fails e and e.kind is :not_found
    expect larks.board().streak.if_rescued == 8

    bo.send(covering)
    larks.check_in([larks.ann, bo])
    expect larks.board().streak.days == 9
  })
}

test "the spare days of someone who has left can't rescue anyone" {
  play(() => {
    larks = Larks()
    bo = larks.admitted("bo")
    larks.pass_days(7, [bo])
    expect bo.send(Server.covers.yesterday(larks.id)).prospect is :ready
    bo.send(Server.roster.leave(larks.id))
    expect larks.ann.send(Server.covers.yesterday(larks.id)).prospect is :out_of_reach
    expect bo.send(larks.cover("ann", 7)) fails e and e.kind is :not_found
  })
}

test "someone who comes back has their spare days, but not their pause, and missed nothing" {
  play(() => {
    (larks, bo, cy) = after_a_week()
    larks.grant_pause("cy", 9, 20)
    cy.send(Server.roster.leave(larks.id))
    larks.pass_days(2, [larks.ann, bo])
    cy.send(Server.invitations.ask(larks.roster().invite_code, "Swim"))
    larks.ann.send(Server.invitations.admit(larks.id, larks.id_of("cy")))
    expect larks.board().streak.days == 9 and larks.spare_days() == [1, 1, 1]
    expect larks.standing("cy") == :paused
    larks.pass_days(1, [larks.ann, bo])
    expect larks.standing("cy") == :missing and larks.board().streak.days == 10
  })
}

test "removing a paused member and admitting them again doesn't make them due" {
  play(() => {
    (larks, _, cy) = after_a_week()
    larks.grant_pause("cy", 8, 20)
    larks.ann.send(Server.roster.remove(larks.id, larks.id_of("cy")))
    cy.send(Server.invitations.ask(larks.roster().invite_code, "Swim"))
    larks.ann.send(Server.invitations.admit(larks.id, larks.id_of("cy")))
    expect larks.standing("cy") == :paused
  })
}

test "removing someone doesn't make them due on a day of an earlier stay that has opened again" {
  play(() => {
    (larks, bo, cy) = after_a_week()
    larks.grant_pause("cy", 8, 8)
    larks.pass_days(1, [larks.ann, bo])
    cy.send(Server.roster.leave(larks.id))
    cy.send(Server.invitations.ask(larks.roster().invite_code, "Swim"))
    larks.ann.send(Server.invitations.admit(larks.id, larks.id_of("cy")))
    move_clock(-12h)
    larks.ann.send(Server.roster.remove(larks.id, larks.id_of("cy")))
    expect larks.board().today == march(8) and larks.board().streak.days == 8
  })
}

test "the organizer hands over before leaving, and loses their powers by it" {
  play(() => {
    larks = Larks()
    (ann, bo) = (larks.ann, larks.admitted("bo"))
    expect ann.send(Server.roster.leave(larks.id)) fails e and e.message.contains("someone else")
    ann.send(Server.roster.hand_over(larks.id, larks.id_of("bo")))
    expect ann.send(Server.roster.hand_over(larks.id, larks.id_of("ann"))) fails e
      and e.kind is :forbidden
    expect ann.send(Server.roster.remove(larks.id, larks.id_of("bo"))) fails e
      and e.kind is :forbidden
    expect ann.send(Server.circles.rename(larks.id, Edit.of("Larks", "Owls"))) fails e
      and e.kind is :forbidden
    ann.send(Server.roster.leave(larks.id))
    expect bo.send(Server.roster.list(larks.id)).members.map(it => it.name.plain) == ["bo"]
  })
}

test "the job can't be handed to a disabled account" {
  play(() => {
    (larks, _, _) = after_a_week()
    (admin, bo_id) = (signed_in("admin"), larks.id_of("bo"))
    admin.send(Server.people.set_disabled(bo_id, true))
    handing = Server.roster.hand_over(larks.id, bo_id)
    expect larks.ann.send(handing) fails e and e.message.contains("disabled")
    expect larks.organizers() == ["ann"]
    admin.send(Server.people.set_disabled(bo_id, false))
    larks.ann.send(handing)
    expect larks.organizers() == ["bo"]
  })
}

test "a circle closes when its last member leaves" {
  play(() => {
    larks = Larks()
    (bo, code) = (larks.applicant("bo"), larks.roster().invite_code)
    larks.ann.send(Server.roster.leave(larks.id, may_close: true))
    expect bo.send(Server.invitations.awaited()).is_empty()
    expect bo.send(Server.invitations.open(code)) fails e and e.kind is :not_found
  })
}

// ## Taking over

test "once the organizer is away, a member who has checked in takes the job and its powers" {
  play(() => {
    (larks, bo, cy) = after_a_week()
    (ann, taking) = (larks.ann, Server.roster.take_over(larks.id))
    ann.send(Server.pauses.grant(larks.id, larks.id_of("cy"), plan(20, 21, "Surgery")))
    larks.pass_days(1, [bo, cy])
    bo.send(larks.cover("ann", 8))
    larks.pass_days(1, [bo, cy])
    larks.check_in([bo, cy])
    for member in [ann, bo, cy] {
      expect member.send(taking) fails e and e.message.contains("isn't away")
    }

    move_clock(24h)
    expect bo.send(taking) fails e and e.message == "Check in today before you take over."
    expect larks.organizers() == ["ann"]
    larks.check_in([bo])
    bo.send(taking)
    expect larks.organizers() == ["bo"] and larks.spare_days() == [1, 0, 1]
    expect [ann, bo].map(it => it.send(Server.pauses.list(larks.id))[0].reason) == ["", "Surgery"]
    pausing = Server.pauses.grant(larks.id, larks.id_of("ann"), plan(11, 15))
    expect ann.send(pausing) fails e and e.kind is :forbidden
    bo.send(pausing)
    expect larks.standing("ann") == :paused
  })
}

test "an organizer who was paused isn't away until they've missed three days since" {
  play(() => {
    (larks, bo, _) = after_a_week()
    (paused_on, away_on) = each((9, 13), (11, 15))
    larks.grant_pause("ann", paused_on, paused_on)
    for day in 8..=away_on {
      larks.check_in([bo])
      reply = bo.post_call(Server.roster.take_over(larks.id))
      expect reply.status() == (if day == away_on { 200 } else { 403 })
      move_clock(24h)
    }
  })
}

test "an organizer who is disabled is away after three of the circle's days, like anyone" {
  play(() => {
    larks = Larks()
    bo = larks.admitted("bo")
    signed_in("admin").send(Server.people.set_disabled(larks.id_of("ann"), true))
    for day in 1..=4 {
      _ = bo.send(Server.check_ins.add(larks.id, march(day), ""))
      reply = bo.post_call(Server.roster.take_over(larks.id))
      expect reply.status() == (if day == 4 { 200 } else { 403 })
      move_clock(24h)
    }
  })
}

test "if two members take over at once, one gets the job and the other is refused" {
  play(() => {
    (larks, bo, cy) = with_ann_away()
    (takers, taking) = ([bo, cy], Server.roster.take_over(larks.id))
    larks.check_in(takers)
    replies = simulate(only: [], () => tasks.map_index(2, i => takers[i].post_call(taking)))
    expect replies.map(reply => reply.status()).sorted() == [200, 403]
    expect larks.organizers() == [if replies[0].status() == 200 { "bo" } else { "cy" }]
  })
}

// ## Through the page

test "the organizer renames the circle, removes one member and hands over to another"
    with test_tabs {
  play(() => {
    (larks, _, _) = after_a_week()
    tab = larks.open(larks.ann, "/members")
    tab.type("Circle name", "Owls")
    tab.click("Save the circle's name")
    expect tab.texts(css("h1 + p")) == ["Owls"]

    for target in ["Manage cy", "Remove from circle", "Remove"] { tab.click(target) }
    expect tab.texts(css(".members :is(strong, .badge)")) == ["ann", "Organizer", "bo"]
    for target in ["Manage bo", "Make organizer", "Hand over"] { tab.click(target) }
    expect tab.texts(css(".members :is(strong, .badge)")) == ["ann", "bo", "Organizer"]
    for control in ["Manage bo", "Circle name", "Replace link"] {
      expect not tab.is_visible(control)
    }
  })
}

test "a member changes their habit, but not to a blank, and later leaves" with test_tabs {
  play(() => {
    (larks, bo, _) = after_a_week()
    tab = larks.open(bo, "/members")
    tab.type("Your daily habit", " ")
    tab.click("Save your habit")
    expect tab.is_visible("Name your habit, in up to 60 characters.")
    tab.type("Your daily habit", "Swim")
    tab.click("Save your habit")
    expect tab.texts(css(".members small"))[1] == "Swim · joined Mar 1, 2027"

    tab.click("Leave this circle")
    tab.click("Leave")
    expect tab.address() == "/" and larks.roster().members.size == 2
  })
}

test "someone who becomes the last member while they're leaving is warned before the circle closes"
    with test_tabs {
  play(() => {
    larks = Larks()
    bo = larks.admitted("bo")
    tab = larks.open(bo, "/members")
    tab.click("Leave this circle")
    larks.ann.send(Server.roster.hand_over(larks.id, larks.id_of("bo")))
    larks.ann.send(Server.roster.leave(larks.id))
    wait(5s)
    tab.click("Leave")
    expect bo.send(Server.circles.mine()).size == 1

    wait(1s)
    tab.click("Leave this circle")
    expect tab.has_text(css("dialog"), "closes the circle for good")
    tab.click("Leave")
    expect bo.send(Server.circles.mine()).is_empty()
  })
}
