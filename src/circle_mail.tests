// What trouble with the relay does to each kind of email about a circle.
import calls { Edit }
import server/scenarios {
  Checkpoint, PeerResponse, TestClient, checkpoint, kill, set_peer, start, wait,
}
import ./circles
import ./friends { Larks, after_a_week, mail_counts, mails_to, plan, set_time, wait_until }
import ./main { play }
import ./nudges
import ./pauses

with scenarios

// Returns the circle and Bo at 17:59 on March 9. Only Cy has missed yesterday.
fn before_the_evening(has_offer: Bool) -> (Larks, TestClient) {
  (larks, bo, _) = after_a_week()
  if has_offer { larks.offer(bo) }
  larks.pass_days(1, [larks.ann, bo])
  set_time(9, 17, 59)
  (larks, bo)
}

test "a relay that hangs up without confirming is sent a receipt, an appeal or a nudge once" {
  play(() => {
    (has_offer, is_nudged, expected) =
      each((true, false, [0, 1, 0]), (false, false, [1, 1, 0]), (true, true, [1, 1, 0]))
    ((larks, bo), since) = (before_the_evening(has_offer), checkpoint())
    set_peer("smtp", :drop)
    wait_until(9, 18, 1)
    if is_nudged { bo.send(Server.nudges.send(larks.id, larks.id_of("ann"))) }
    wait_until(9, 18, 10)
    set_peer("smtp", :ok)
    wait_until(9, 19)
    expect mail_counts(since) == expected and since.was_logged("the relay didn't confirm an email")
  })
}

test "a receipt comes after eleven days without mail and a restart, but a nudge doesn't" {
  play(() => {
    ((larks, bo), since) = (before_the_evening(has_offer: true), checkpoint())
    set_peer("smtp", :down)
    wait_until(9, 18, 1)
    bo.send(Server.nudges.send(larks.id, larks.id_of("ann")))
    wait_until(15, 12)
    kill()
    start([])
    wait_until(20, 18)
    set_peer("smtp", :ok)
    wait_until(20, 18, 11)
    expect mail_counts(since) == [0, 1, 0]
    expect mails_to("bo", since)[0].lines()[..2] == [
      "Your standing offer in Larks covered cy for March 8.",
      "That made the streak 8 days, and left you 0 spare days.",
    ]
  })
}

test "emails of three kinds outlast a crash, and have the circle's name as it is when they go" {
  play(() => {
    ((larks, bo), since) = (before_the_evening(has_offer: true), checkpoint())
    set_peer("smtp", :down)
    wait_until(9, 18, 1)
    bo.send(Server.nudges.send(larks.id, larks.id_of("cy")))
    bo.send(Server.pauses.ask(larks.id, plan(30, 31, "Trip")))
    _ = larks.ann.send(Server.circles.rename(larks.id, Edit.of("Larks", "Owls")))
    kill()
    set_time(9, 19)
    set_peer("smtp", :ok)
    start([])
    expect mail_counts(since, after: 11m) == [1, 1, 1]
    expect ["ann", "bo", "cy"].map(name => Text(mails_to(name, since)[0].lines()[0])) == [
      "bo asked for a pause in Owls, for March 30 to March 31.",
      "Your standing offer in Owls covered cy for March 8.",
      "bo nudged you in Owls. There's still time to check in today.",
    ]
  })
}

// Nothing else would notice a new name, which would strand the letters that are waiting.
expect (nudge_mail.Letter.queue_name, rescue_mail.Letter.queue_name, pause_mail.Letter.queue_name)
  == ("nudges", "rescues", "pauses")

// ## Every kind of email

// `last_day` is the last day of March on which it's worth sending.
table Kind | reader: Str | last_day: Int {
  receipt  | "bo"        | 31
  appeal   | "bo"        | 9
  nudge    | "ann"       | 9
  request  | "ann"       | 21
  answer   | "bo"        | 31
}

// Has one such email fall due at about 18:00 on March 9, with the relay in this state. Returns the
// point from which to count.
fn Kind.cause(self, relay: PeerResponse) -> Checkpoint {
  (larks, bo) = before_the_evening(has_offer: self is :receipt)
  if self is not :receipt | :appeal { bo.send(larks.cover("cy", 8)) }
  asking = Server.pauses.ask(larks.id, plan(20, 21))
  if self is :answer { bo.send(asking) }
  wait(10s)

  since = checkpoint()
  set_peer("smtp", relay)
  match self {
    :receipt | :appeal => {}
    :nudge => bo.send(Server.nudges.send(larks.id, larks.id_of("ann")))
    :request => bo.send(asking)
    :answer => {
      asked = bo.send(Server.pauses.list(larks.id))[0]
      larks.ann.send(Server.pauses.approve(larks.id, asked.person_id, asked.id))
    }
  }

  since
}

test "whatever the relay does for half an hour, it's sent each kind of email exactly once" {
  kind = Kind.all[each(0..Kind.all.size)]
  relay: PeerResponse = each(:drop, :stall, :slow(5m), :down)
  play(() => {
    since = kind.cause(relay)
    wait_until(9, 18, 30)
    set_peer("smtp", :ok)
    wait_until(9, 19)
    expect mails_to(kind.reader, since).size == 1
    expect since.was_logged("the relay didn't confirm an email") == (relay is :drop | :stall)
  })
}

test "however long mail is down, each kind of email then goes in ten minutes, unless it's too late" {
  set_time_limit(5m)
  kind = Kind.all[each(0..Kind.all.size)]
  (day, restarts) = each((9, false), (10, true), (13, false), (31, true))
  play(() => {
    since = kind.cause(:down)
    wait_until(day, 22)
    if restarts {
      kill()
      start([])
    }

    wait_until(day, 23)
    set_peer("smtp", :ok)
    wait(11m)
    expect mails_to(kind.reader, since).size == if day <= kind.last_day { 1 } else { 0 }
  })
}
