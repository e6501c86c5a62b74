// What trouble with the relay does to each kind of email about a circle.
import server/scenarios { Checkpoint, TestClient, checkpoint, set_peer, wait }
import ./friends { Larks, after_a_week, mails_to, set_time }
import ./main { play }
import ./nudges
import ./state { march }

with scenarios

fn wait_until(day: Int, hour: Int, minute: Int = 0) {
  wait(march(day).start_of_day() + 1h * hour + 1m * minute - Clock.now())
}

// Returns the circle and Bo at 17:59 on March 9. Only Cy has missed yesterday.
fn before_the_evening(has_offer: Bool) -> (Larks, TestClient) {
  (larks, bo, _) = after_a_week()
  if has_offer { larks.offer(bo) }
  larks.pass_days(1, [larks.ann, bo])
  set_time(9, 17, 59)
  (larks, bo)
}

// How many emails Ann, Bo and Cy have each been sent.
fn counts(since: Checkpoint) -> List<Int> {
  ["ann", "bo", "cy"].map(name => mails_to(name, since).size)
}

test "a relay that hangs up without confirming is sent an offer's email, an appeal or a nudge once" {
  play(() => {
    (has_offer, is_nudged, expected) =
      each((true, false, [0, 1, 0]), (false, false, [1, 1, 0]), (true, true, [1, 1, 0]))
    ((larks, bo), since) = (before_the_evening(has_offer), checkpoint())
    set_peer("smtp", :drop)
    wait_until(9, 18, 1)
    if is_nudged { bo.send(Server.nudges.send(larks.id, larks.id_of("ann"))) }
    wait_until(9, 18, 10)
    set_peer("smtp", :ok)
    wait_until(9, 19)
    expect counts(since) == expected and since.was_logged("the relay didn't confirm an email")
  })
}
