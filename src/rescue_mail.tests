import test_tabs
import server/scenarios { Checkpoint, checkpoint, set_peer, wait }
import ./circles
import ./friends { after_a_fortnight, set_time }
import ./main { play }
import ./nudges
import ./offers
import ./roster

with scenarios

fn mails_to(name: Str, since: Checkpoint) -> List<Text> {
  since.outgoing_calls("MAIL {name}@example.com").map(mail => mail.body.replace("\r\n", "\n"))
}

// How many emails Ann, Bo, Cy and Di have each been sent.
fn counts(since: Checkpoint) -> List<Int> {
  ["ann", "bo", "cy", "di"].map(name => mails_to(name, since).size)
}

test "someone whose offer was used gets one email, and nobody else gets any" {
  play(() => {
    (larks, bo, _, di) = after_a_fortnight()
    larks.offer(larks.ann)
    (since, both_miss) = (checkpoint(), each(false, true))
    if not both_miss { larks.check_in([di]) }
    larks.pass_days(1, [larks.ann, bo])
    set_time(16, 18)
    wait(1m)
    larks.check_in([larks.ann])
    wait(1m)
    expect counts(since) == [1, 0, 0, 0]
    (whom, left) = if both_miss { ("cy and di", "0 spare days") } else { ("cy", "1 spare day") }
    expect mails_to("ann", since)[0].trim().lines() == [
      "Your standing offer in Larks covered {whom} for March 15.",
      "That made the streak 15 days, and left you {left}.",
      "",
      "https://app.example/circles/{larks.id}",
    ]
  })
}

type Meanwhile = nothing | day_ends | turns_them_off | leaves | is_disabled

test "an email about an offer that's held up is sent later, unless it's no longer wanted" {
  play(() => {
    (larks, bo, _, di) = after_a_fortnight()
    larks.offer(bo)
    larks.pass_days(1, [larks.ann, bo, di])
    set_peer("smtp", :down)
    set_time(16, 18)
    wait(5s)
    meanwhile = Meanwhile.all[each(0..Meanwhile.all.size)]
    match meanwhile {
      :nothing => {}
      :day_ends => set_time(17, 0, 5)
      :turns_them_off => bo.send(Server.offers.set_email(larks.id, false))
      :leaves => bo.send(Server.roster.leave(larks.id))
      :is_disabled => larks.set_disabled("bo", true)
    }

    since = checkpoint()
    set_peer("smtp", :ok)
    wait(3m)
    expect counts(since) == [0, if meanwhile is :nothing | :day_ends { 1 } else { 0 }, 0, 0]
  })
}

test "the switch turns the emails off in one circle with no offer, and leaves nudges"
    with test_tabs {
  play(() => {
    (larks, bo, _, _) = after_a_fortnight()
    (tab, switch) = (larks.open(bo), "Email me when my offer is used or a rescue is needed")
    expect tab.is_checked(switch)
    tab.click(switch)
    tab.reload()
    expect not tab.is_checked(switch)
    expect larks.ann.send(Server.offers.mine(larks.id)).wants_email
    expect bo.send(
      Server.offers.mine(bo.send(Server.circles.start("Owls", "Read", "UTC")))
    ).wants_email

    since = checkpoint()
    larks.ann.send(Server.nudges.send(larks.id, larks.id_of("bo")))
    wait(30s)
    expect counts(since) == [0, 1, 0, 0]
    tab.click(switch)
    expect bo.send(Server.offers.mine(larks.id)).wants_email
  })
}
