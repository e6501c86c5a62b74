import test_tabs
import server/scenarios { checkpoint, last_as_reply, move_clock, set_peer, wait }
import ./account { signed_in }
import ./friends { Larks, mail_counts, mails_to }
import ./main { play }
import ./people
import ./roster

with scenarios

test "a missing friend gets one nudge a day, on the board and by email" with test_tabs {
  play(() => {
    larks = Larks()
    (bo, cy) = (larks.admitted("bo"), larks.admitted("cy"))
    (since, nudging) = (checkpoint(), Server.nudges.send(larks.id, larks.id_of("bo")))
    tab = larks.open(larks.ann)
    tab.click("Nudge bo")
    expect not tab.is_visible("Nudge bo") and not tab.is_visible("Nudge ann")
    expect larks.open(bo).is_visible("Nudged by ann")
    expect cy.send(nudging) fails e and e.message == "They've already been nudged today."
    expect mail_counts(since, after: 30s) == [0, 1, 0]
    expect mails_to("bo", since)[0].contains("ann nudged you in Larks.")

    move_clock(24h)
    cy.send(nudging)
  })
}

test "nobody nudges themselves, or a friend who is paused or has checked in" {
  play(() => {
    larks = Larks()
    (bo, _) = (larks.admitted("bo"), larks.admitted("cy"))
    larks.check_in([bo])
    larks.grant_pause("cy", 1, 1)
    for name in ["ann", "bo", "cy"] {
      expect larks.ann.send(Server.nudges.send(larks.id, larks.id_of(name))) fails e
        and e.kind is :invalid
    }
  })
}

type Meanwhile = still_missing | checks_in | is_paused | leaves | is_disabled | day_ends

test "an email that's held up is sent later, but only if the friend can still act on it" {
  play(() => {
    larks = Larks()
    (bo, meanwhile) = (larks.admitted("bo"), Meanwhile.all[each(0..Meanwhile.all.size)])
    set_peer("smtp", :down)
    larks.ann.send(Server.nudges.send(larks.id, larks.id_of("bo")))
    wait(2s)
    match meanwhile {
      :still_missing => {}
      :checks_in => larks.check_in([bo])
      :is_paused => larks.grant_pause("bo", 1, 1)
      :leaves => bo.send(Server.roster.leave(larks.id))
      :is_disabled => signed_in("admin").send(Server.people.set_disabled(larks.id_of("bo"), true))
      :day_ends => move_clock(15h)
    }

    since = checkpoint()
    set_peer("smtp", :ok)
    expect mail_counts(since, after: 3m) == [0, if meanwhile is :still_missing { 1 } else { 0 }, 0]
  })
}
