import test_tabs { css }
import server/scenarios { move_clock, wait }
import ./friends { Larks, after_a_week, plan, set_time }
import ./invitations
import ./main { play }
import ./roster
import ./state { march }

with scenarios

fn first_pause(larks: Larks) -> Listed { larks.ann.send(Server.pauses.list(larks.id))[0] }

test "the streak goes on without a paused member, until the day they're due back" {
  play(() => {
    (larks, bo, _) = after_a_week()
    larks.grant_pause("cy", 8, 9)
    larks.pass_days(2, [larks.ann, bo])
    expect bo.send(larks.cover("cy", 9)) fails e and e.message.contains("paused yesterday")
    larks.check_in([larks.ann, bo])
    expect larks.board().streak.days == 9
    expect larks.ann.send(Server.pauses.list(larks.id)).is_empty()
  })
}

test "a member can't grant or answer a pause, or end someone else's" {
  play(() => {
    larks = Larks()
    (bo, cy) = (larks.admitted("bo"), larks.admitted("cy"))
    bo.send(Server.pauses.ask(larks.id, plan(1, 2)))
    Listed { person_id, id, .. } = first_pause(larks)
    expect bo.send(Server.pauses.approve(larks.id, person_id, id)) fails e and e.kind is :forbidden
    expect cy.send(Server.pauses.decline(larks.id, person_id, id)) fails e and e.kind is :forbidden
    expect cy.send(Server.pauses.end(larks.id, person_id, id)) fails e and e.kind is :forbidden
    expect bo.send(Server.pauses.grant(larks.id, person_id, plan(5, 6))) fails e
      and e.kind is :forbidden
    expect larks.board().members[1].entry.standing is :missing
  })
}

test "a request that's granted late doesn't excuse the days that have passed" {
  play(() => {
    larks = Larks()
    larks.admitted("bo").send(Server.pauses.ask(larks.id, plan(2, 4)))
    asked = first_pause(larks)
    approving = Server.pauses.approve(larks.id, asked.person_id, asked.id)
    if each(true, false) {
      move_clock(72h)
      larks.ann.send(approving)
      expect first_pause(larks).first == march(4)
    } else {
      move_clock(96h)
      expect larks.ann.send(approving) fails e and e.message == "Those days have already passed."
    }
  })
}

test "the organizer can't pause their own today, and needs a friend to cover it" {
  play(() => {
    (larks, bo, cy) = after_a_week()
    larks.check_in([bo, cy])
    set_time(8, 23, 58)
    expect larks.ann.send(Server.pauses.grant(larks.id, larks.id_of("ann"), plan(8, 10))) fails e
      and e.message.contains("tomorrow at the earliest")
    larks.grant_pause("ann", 9, 10)
    move_clock(1h)
    expect larks.standing("ann") == :paused
    expect larks.board().streak.days == 7 and larks.board().streak.if_rescued == 8
    bo.send(larks.cover("ann", 8))
    expect larks.board().streak.days == 8
  })
}

test "an organizer who grants their own request gets only its days from tomorrow" {
  play(() => {
    (larks, bo, _) = after_a_week()
    (first, last) = each((8, 10), (8, 9), (8, 8), (11, 12))
    bo.send(Server.pauses.ask(larks.id, plan(first, last)))
    larks.ann.send(Server.roster.hand_over(larks.id, larks.id_of("bo")))
    asked = bo.send(Server.pauses.list(larks.id))[0]
    approving = Server.pauses.approve(larks.id, asked.person_id, asked.id)
    if last == 8 {
      expect bo.send(approving) fails e and e.message.contains("tomorrow at the earliest")
      expect bo.send(Server.pauses.list(larks.id)) == [asked]
    } else {
      bo.send(approving)
      granted = first_pause(larks)
      expect (granted.first.day, granted.last.day) == (max(first, 9), last)
    }

    expect larks.standing("bo") == :missing
  })
}

test "ending your own pause makes you due today, and leaves the days before" {
  play(() => {
    larks = Larks()
    bo = larks.admitted("bo")
    larks.grant_pause("bo", 1, 9)
    larks.pass_days(3, [larks.ann])
    bo.send(Server.pauses.end(larks.id, larks.id_of("bo"), first_pause(larks).id))
    expect larks.board().streak.days == 3 and larks.board().members[1].entry.standing is :missing
  })
}

test "a pause that the organizer ends for someone else keeps today, and loses the later days" {
  play(() => {
    (larks, _, cy) = after_a_week()
    larks.grant_pause("bo", 8, each(9, 12))
    larks.check_in([larks.ann, cy])
    set_time(8, 23, 58)
    ending = Server.pauses.end(larks.id, larks.id_of("bo"), first_pause(larks).id)
    larks.ann.send(ending)
    expect larks.standing("bo") == :paused and larks.board().streak.days == 8
    expect first_pause(larks).last == march(8) and not first_pause(larks).may_end
    expect larks.ann.send(ending) fails e and e.message.contains("no later days")
    move_clock(1h)
    expect larks.standing("bo") == :missing
    expect larks.board().streak.days == 8 and larks.board().streak.if_rescued is none
  })
}

test "whoever ends their own pause is missing at once, even if today had joined the streak" {
  play(() => {
    (larks, bo, cy) = after_a_week()
    larks.grant_pause("bo", 8, each(8, 12))
    larks.check_in([larks.ann, cy])
    if each(false, true) {
      larks.ann.send(Server.roster.hand_over(larks.id, larks.id_of("bo")))
    }

    bo.send(Server.pauses.end(larks.id, larks.id_of("bo"), first_pause(larks).id))
    expect larks.standing("bo") == :missing and larks.board().streak.days == 7
  })
}

test "a pause that the organizer ends before it has begun is removed" {
  play(() => {
    larks = Larks()
    _ = larks.admitted("bo")
    larks.grant_pause("bo", 2, each(2, 5))
    larks.ann.send(Server.pauses.end(larks.id, larks.id_of("bo"), first_pause(larks).id))
    expect larks.ann.send(Server.pauses.list(larks.id)).is_empty()
    expect larks.standing("bo") == :missing
  })
}

test "someone who is admitted is paused for today" {
  play(() => {
    larks = Larks()
    _ = larks.applicant("bo")
    larks.ann.send(Server.invitations.admit(larks.id, larks.id_of("bo")))
    larks.pass_days(1, [larks.ann])
    expect larks.board().streak.days == 1 and larks.board().members[1].entry.standing is :missing
  })
}

test "dates that make no sense are refused" {
  play(() => {
    larks = Larks()
    larks.grant_pause("ann", 10, 12)
    for (first, last, reason) in [
      ("2027-02-28", "2027-03-02", "in the past"),
      ("2027-03-05", "2027-03-04", "before the first"),
      ("2027-04-01", "2027-05-31", "up to 60 days"),
      ("9999-12-31", "9999-12-31", "within a year"),
      ("2027-03-12", "2027-03-13", "already paused"),
    ] {
      wanted = Plan {
        first: Date.parse(first) else never,
        last: Date.parse(last) else never,
        reason: "",
      }

      expect larks.ann.send(Server.pauses.ask(larks.id, wanted)) fails e
        and e.message.contains(reason)
    }
  })
}

test "a declined request is replaced by the next pause or request for any of its days" {
  play(() => {
    larks = Larks()
    bo = larks.admitted("bo")
    for first in [20, 10, 11, 12] {
      bo.send(Server.pauses.ask(larks.id, plan(first, first + 2)))
      asked =
        bo.send(Server.pauses.list(larks.id)).first_where(it => it.status is :asked) else never
      larks.ann.send(Server.pauses.decline(larks.id, asked.person_id, asked.id))
    }

    expect bo.send(Server.pauses.list(larks.id)).map(it => it.first.day) == [12, 20]
    larks.grant_pause("bo", 14, 15)
    expect bo.send(Server.pauses.list(larks.id)).map(it => it.status) == [:granted, :declined]
  })
}

// ## Through the page

test "a member asks for a pause, and sees the organizer's answer" with test_tabs {
  play(() => {
    (larks, bo, cy) = after_a_week()
    asker = larks.open(bo, "/pauses")
    asker.type("First day", "2027-03-10")
    asker.type("Last day", "2027-03-09")
    asker.type("Reason (optional)", "Surgery")
    asker.click("Ask the organizer")
    expect asker.is_visible("The last day can't be before the first.")
    asker.type("Last day", "2027-03-12")
    asker.click("Ask the organizer")
    expect asker.is_visible("Not granted yet") and not asker.is_visible("Grant")

    (organizer, other) = (larks.open(larks.ann, "/pauses"), larks.open(cy, "/pauses"))
    expect organizer.texts(css("nav .waiting")) == ["1 waiting"] and organizer.is_visible("Surgery")
    if each(true, false) {
      organizer.click("Grant")
      wait(5s)
      expect other.texts(css(".granted :is(strong, small, q, button, .badge)"))
        == ["bo", "Mar 10 to Mar 12 · 3 days"]
    } else {
      organizer.click("Decline")
      wait(5s)
      expect asker.is_visible("Declined") and other.count(css("main li")) == 0
    }

    expect organizer.count(css("nav .waiting")) == 0
  })
}

test "the organizer grants a pause and ends its later days, and its member ends today"
    with test_tabs {
  play(() => {
    (larks, _, cy) = after_a_week()
    tab = larks.open(larks.ann, "/pauses")
    tab.type("Who", "cy")
    tab.type("First day", "2027-03-08")
    tab.type("Last day", "2027-03-12")
    tab.click("Grant the pause")
    tab.click("End")
    expect tab.has_text(css("dialog"), "Today doesn't change.")
    tab.click("End the pause")
    expect tab.texts(css(".granted :is(strong, small, .badge)"))
      == ["cy", "Paused now", "Mar 8 · 1 day"]
    expect not tab.is_visible("End")

    own = larks.open(cy, "/pauses")
    own.click("End")
    expect own.has_text(css("dialog"), "including today")
    own.click("End the pause")
    expect own.is_visible("Nobody has a pause planned.")
  })
}

test "the organizer's form starts on a day that works, and says why their own today doesn't"
    with test_tabs {
  play(() => {
    (larks, _, _) = after_a_week()
    tab = larks.open(larks.ann, "/pauses")
    expect tab.value("First day") == "2027-03-09"
    tab.type("Who", "bo")
    expect tab.value("First day") == "2027-03-08"
    tab.type("Who", "ann")
    tab.type("Last day", "2027-03-10")
    if each(false, true) { tab.reload() }
    expect tab.value("First day") == "2027-03-09"
    if each(false, true) {
      tab.type("First day", "2027-03-08")
      tab.click("Grant the pause")
      expect tab.has_text(css(".field-error"), "Your own pause can begin tomorrow at the earliest.")
      tab.type("First day", "2027-03-09")
    }

    tab.click("Grant the pause")
    expect tab.texts(css(".granted :is(strong, small, .badge)"))
      == ["ann", "Mar 9 to Mar 10 · 2 days"]
  })
}

test "an organizer is told that their own request can only count from tomorrow" with test_tabs {
  play(() => {
    (larks, bo, _) = after_a_week()
    bo.send(Server.pauses.ask(larks.id, plan(8, 10)))
    larks.ann.send(Server.roster.hand_over(larks.id, larks.id_of("bo")))
    tab = larks.open(bo, "/pauses")
    expect tab.is_visible("You can only grant yourself the days from tomorrow on.")
    tab.click("Grant")
    expect tab.texts(css(".granted :is(small, .badge)")) == ["Mar 9 to Mar 10 · 2 days"]
  })
}
