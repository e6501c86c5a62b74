// The switch that turns off a circle's emails about rescues and pauses.
import test_tabs
import server/scenarios { checkpoint, wait }
import ./circles
import ./friends {
  after_a_fortnight, after_a_week, all_four, mail_counts, mails_to, plan, set_time, subjects_to,
}
import ./main { play }
import ./nudges
import ./offers
import ./pause_mail { answering, ask }
import ./roster

with scenarios

const switch =
  "Email me when my offer is used, a rescue is needed, or a pause is asked for or answered"

test "the switch stays off for someone who comes back, and stops an appeal but not a nudge" {
  play(() => {
    (larks, bo, _) = after_a_week()
    bo.send(Server.offers.set_email(larks.id, false))
    bo.send(Server.roster.leave(larks.id))
    larks.readmit(bo, "bo")
    larks.pass_days(1, [larks.ann])
    expect not bo.send(Server.offers.mine(larks.id)).wants_email

    since = checkpoint()
    larks.ann.send(Server.nudges.send(larks.id, larks.id_of("bo")))
    expect mail_counts(since, after: 1m) == [0, 1, 0]
    expect subjects_to("bo", since) == ["Your friends are waiting for your check-in"]
    expect mails_to("bo", since)[0].trim().lines() == [
      "ann nudged you in Larks. There's still time to check in today.",
      "",
      "https://app.example/circles/{larks.id}",
    ]

    set_time(9, 18)
    expect mail_counts(since, after: 1m) == [1, 1, 0]
    expect subjects_to("ann", since) == ["Your streak is on the line"]
  })
}

test "the switch turns the emails off in one circle with no offer, and leaves nudges"
    with test_tabs {
  play(() => {
    (larks, bo, _, _) = after_a_fortnight()
    tab = larks.open(bo)
    expect tab.is_checked(switch)
    tab.click(switch)
    tab.reload()
    expect not tab.is_checked(switch)
    expect larks.ann.send(Server.offers.mine(larks.id)).wants_email
    expect bo.send(
      Server.offers.mine(bo.send(Server.circles.start("Owls", "Read", "UTC")))
    ).wants_email

    since = checkpoint()
    larks.ann.send(Server.nudges.send(larks.id, larks.id_of("bo")))
    wait(30s)
    expect mail_counts(since, all_four) == [0, 1, 0, 0]
    tab.click(switch)
    expect bo.send(Server.offers.mine(larks.id)).wants_email
  })
}

test "the switch says that it covers pauses, and a request still shows with it off" with test_tabs {
  play(() => {
    (larks, bo, _) = after_a_week()
    larks.open(larks.ann).click(switch)
    (since, _) = (checkpoint(), ask(larks, bo, plan(10, 12, "Dentist")))
    expect mail_counts(since, after: 1m) == [0, 0, 0]
    tab = larks.open(larks.ann, "/pauses")
    expect tab.is_visible("Dentist")
    tab.click("Grant")
    expect mail_counts(since, after: 1m) == [0, 1, 0]
  })
}

test "no answer goes to someone who has turned the emails off" {
  play(() => {
    (larks, bo, _) = after_a_week()
    (since, asked) = (checkpoint(), ask(larks, bo, plan(10, 12)))
    expect mail_counts(since, after: 1m) == [1, 0, 0]
    bo.send(Server.offers.set_email(larks.id, false))
    larks.ann.send(answering(larks, asked, true))
    expect mail_counts(since, after: 1m) == [1, 0, 0]
  })
}
