import calls { Edit, ExportCall, Seen }
import server/access_test { Customer }
import server/scenarios { TestClient, anonymous, checkpoint, move_clock }
import server/two_worlds
import ./account { joined, mailed_code, signed_in }
import ./friends { Larks, after_a_week, plan }
import ./main { play }
import ./people { invited }
import ./rows { KeepBack }
import ./state { march }
import ./pauses
import ./roster
import ./circles
import ./board
import ./covers
import ./calendar
import ./check_ins
import ./nudges
import ./offers { Terms }
import ./invitations
import ./reset

// This fails if a user can see or change another circle's data, or use what's only for staff. It
// finds each export by itself.
test "each route keeps users apart" with scenarios {
  set_time_limit(5m)
  access_test.run(play, set_up_users, [
    :shared("/_calls/account/join"),
    :shared("/_calls/reset/*"),
    :shared("/_calls/circles/zones_matching"),
    // An invitation works for whoever has its link.
    :shared_input("POST /_calls/invitations/open", "code"),
    :shared_input("POST /_calls/invitations/ask", "code"),
  ])
}

// The test above lets a `:shared` route send anything. This one plays a scene twice, changing only
// a secret, and fails if any route then sends an outsider something different.
test "only staff can tell an invited person's email address" with scenarios {
  set_time_limit(5m)
  two_worlds.run(play, worlds => {
    (admin, (bo, _)) = (signed_in("admin"), invited("bo"))
    bo.send(Server.invitations.ask(Larks().roster().invite_code, "Read"))
    own = bo.send(Server.circles.start("Owls", "Read", "UTC"))
    _ = bo.send(Server.calendar.month(own, march(1).year_month()))
    _ = bo.send(new_offer(own))
    _ = worlds.secretly_either(
      owner: admin,
      outsiders: [bo, anonymous()],
      () => admin.post_call(Server.people.invite("Amy", "ava@example.com", :member)),
      () => admin.post_call(Server.people.invite("Amy", "amy@example.com", :member)),
    )
  })
}

// Shows two_worlds how to make the calls that it can't make up, by aiming each one at this circle
// on March 9.
fn try_hard_calls(outsider: TestClient, larks: Larks) {
  _ = outsider.post_call(Server.calendar.month(larks.id, march(1).year_month()))
  _ = outsider.post_call(Server.circles.rename(larks.id, Edit.of("Larks", "Owls")))
  _ = outsider.post_call(Server.roster.set_habit(larks.id, Edit.of("Read", "Swim")))
  name = outsider.send(Server.account.my_name())
  _ = outsider.post_call(Server.account.rename(Edit.of(name, name)))
  _ = outsider.post_call(larks.cover("bo", 8))
  _ = outsider.post_call(new_offer(larks.id))
  _ = outsider.post_call(Server.nudges.send(larks.id, larks.id_of("ann")))
}

fn new_offer(circle_id: Str, keep_back: KeepBack = 0, left_out: [Text] = []) -> ExportCall<Terms?> {
  Server.offers.save(circle_id, Edit<Terms?>.of(none, Terms { keep_back, left_out }))
}

// Shows it the call that needs a mailed code. That signs them out, so this signs them in again.
fn after_a_reset(outsider: TestClient, name: Str) -> TestClient {
  since = checkpoint()
  outsider.send(Server.reset.send_link("{name}@example.com"))
  outsider.send(Server.reset.set_password(mailed_code(name, since), "a-password"))
  signed_in(name)
}

test "the rest of a circle can't tell why someone is paused, or what they've asked for"
    with scenarios {
  set_time_limit(10m)
  two_worlds.run(play, worlds => {
    (larks, bo, cy) = after_a_week()
    larks.pass_days(1, [larks.ann, cy])
    (bo_id, outsider) = (larks.id_of("bo"), after_a_reset(cy, "cy"))
    _ = worlds.secretly_either(
      owner: larks.ann,
      outsiders: [outsider],
      () => {
        larks.ann.send(Server.pauses.grant(larks.id, bo_id, plan(9, 10, "Surgery")))

        // If this one counted, the calendar would run on to April.
        long = pauses.Plan { ..plan(11, 11, "Moving"), last: Date.of(2027, 4, 20) else never }
        bo.send(Server.pauses.ask(larks.id, long))
        asked = bo.send(Server.pauses.list(larks.id))[1]
        larks.ann.send(Server.pauses.decline(larks.id, bo_id, asked.id))
        bo.post_call(Server.pauses.ask(larks.id, pauses.Plan { ..long, reason: "Exams" }))
      },
      () => {
        larks.ann.send(Server.pauses.grant(larks.id, bo_id, plan(9, 10, "Holiday")))
        bo.send(Server.pauses.ask(larks.id, plan(15, 15, "Dentist")))
        bo.post_call(Server.pauses.ask(larks.id, plan(20, 25, "Wedding")))
      },
    )

    try_hard_calls(outsider, larks)
  })
}

// Neither offer can cover Bo, but for different reasons.
test "not even the organizer can tell what an offer keeps back, or whom it leaves out"
    with scenarios {
  set_time_limit(10m)
  two_worlds.run(play, worlds => {
    (week, _, cy) = after_a_week()
    week.pass_days(1, [week.ann, cy])
    larks = Larks { ..week, ann: after_a_reset(week.ann, "ann") }
    _ = worlds.secretly_either(
      owner: cy,
      outsiders: [larks.ann],
      () => cy.post_call(new_offer(larks.id, keep_back: 1, left_out: [larks.id_of("ann")])),
      () => cy.post_call(new_offer(larks.id, keep_back: 0, left_out: [larks.id_of("bo")])),
    )

    try_hard_calls(larks.ann, larks)
  })
}

test "nobody outside a circle can tell what goes on in it" with scenarios {
  set_time_limit(10m)
  two_worlds.run(play, worlds => {
    (larks, bo, former) = after_a_week()
    former.send(Server.roster.leave(larks.id))
    larks.pass_days(1, [larks.ann])
    outsiders = [after_a_reset(former, "cy"), larks.applicant("di"), signed_in("admin")]
    _ = worlds.secretly(owner: larks.ann, outsiders: outsiders, () => {
      larks.ann.send(larks.cover("bo", 8))
      larks.grant_pause("bo", 10, 11)
      larks.offer(bo, keep_back: 3)
      bo.send(Server.pauses.ask(larks.id, plan(20, 25, "Wedding")))
      _ = bo.send(Server.roster.set_habit(larks.id, Edit.of("Read", "Stay sober")))
      bo.send(Server.nudges.send(larks.id, larks.id_of("ann")))
      bo.post_call(Server.check_ins.add(larks.id, march(9), "A hard day"))
    })

    for outsider in outsiders {
      _ = outsider.send(Server.invitations.open(larks.roster().invite_code))
      try_hard_calls(outsider, larks)
    }
  })
}

test "nobody outside a circle can read it or act in it, not even the site's admin" with scenarios {
  play(() => {
    larks = Larks()
    (id, ann_id, former) = (larks.id, larks.id_of("ann"), larks.admitted("bo"))
    former.send(Server.roster.leave(id))
    for outsider in [former, larks.applicant("cy"), joined("mal"), signed_in("admin")] {
      replies = [
        outsider.post_call(Server.circles.about(id)),
        outsider.post_call(Server.board.show(id)),
        outsider.post_call(Server.covers.yesterday(id)),
        outsider.post_call(Server.calendar.month(id, none)),
        outsider.post_call(Server.calendar.carried(id)),
        outsider.post_call(Server.pauses.list(id)),
        outsider.post_call(Server.offers.mine(id)),
        outsider.post_call(Server.offers.forecast(id)),
        outsider.post_call(Server.roster.list(id)),
        outsider.post_call(Server.check_ins.add(id, march(1), "")),
        outsider.post_call(Server.pauses.ask(id, plan(1, 2))),
        outsider.post_call(Server.nudges.send(id, ann_id)),
        outsider.post_call(larks.cover("ann", 1)),
      ]
      expect replies.all(reply => reply.contains("You aren't a member of this circle."))
    }
  })
}

// List what a lower role may use after `except`, so that a route that's added later is refused too.
const only_for_admins = """
  /_calls/people/* except /_calls/people/list /_calls/people/invite /_calls/people/withdraw
  /_calls/people/set_disabled
  """

// This is called for each of two users, on one server. If the test can't make an export work, it
// prints a line to add here, and a release waits for that.
fn set_up_users(name: Str) -> Customer {
  (user, signed_out, admin) = (joined(name), joined("old-{name}"), signed_in("admin"))
  expect signed_out.post("/_calls/sign_out", "").status() == 204
  ((clerk, _), (leaver, leaver_id)) =
    (invited("clerk-{name}", :staff), invited("left-{name}", :staff))
  set_up_circle(user, name)
  Customer {
    people: [user],
    staff: [copy admin, copy clerk],  // They may see every user's data.
    staff_only: ["/_calls/people/*"],
    refused: [(signed_out, "/_calls/account/my_name"), (clerk, only_for_admins)],
    leavers: [(leaver, admin.new_call(Server.people.set_disabled(leaver_id, true)))],
  }
}

// Gives the organizer a circle with a row of every kind in it. It begins a week ago, so that both
// users' circles are on the same day when the test starts.
fn set_up_circle(organizer: TestClient, name: Str) {
  move_clock(-24h * 7)
  id = organizer.send(Server.circles.start("{name}'s circle", "{name}'s habit", "UTC"))
  circle = Larks { id, ann: organizer }
  friend = circle.admitted("friend-{name}")
  abandoned = join_new_circle(organizer, friend, name)
  circle.pass_days(7, [organizer])
  abandoned.check_in([organizer])
  organizer.send(Server.roster.take_over(abandoned.id))

  yesterday = organizer.send(Server.covers.yesterday(id))
  organizer.send(
    Server.covers.give(id, yesterday.misses[0].id, yesterday.date, Seen.of(false), "{name}'s gift")
  )
  circle.check_in([organizer])
  organizer.send(Server.check_ins.undo(id, march(1)))
  _ = organizer.send(Server.check_ins.add(id, march(1), "{name}'s note"))
  _ = organizer.send(Server.calendar.month(id, yesterday.date.year_month()))
  _ = circle.applicant("waiting-{name}")
  friend.send(Server.pauses.ask(id, plan(3, 4, "{name}'s reason")))
  circle.grant_pause(name, 6, 7)
  circle.offer(organizer, keep_back: 3, left_out: ["friend-{name}"])
  ask_to_join_twice(organizer, friend, name)
  leave_both_ways(organizer, friend, name)
}

// The first request is withdrawn, which shows the test how that's done.
fn ask_to_join_twice(user: TestClient, organizer: TestClient, name: Str) {
  id = organizer.send(Server.circles.start("{name}'s other circle", "Run", "UTC"))
  asking = Server.invitations.ask(organizer.send(Server.roster.list(id)).invite_code, "Swim")
  user.send(asking)
  user.send(Server.invitations.withdraw(id))
  user.send(asking)
}

// The user leaves a friend's circle, and then closes one of their own.
fn leave_both_ways(user: TestClient, friend: TestClient, name: Str) {
  user.send(Server.roster.leave(join_new_circle(user, friend, name).id, may_close: false))
  own = user.send(Server.circles.start("{name}'s old circle", "Run", "UTC"))
  user.send(Server.roster.leave(own, may_close: true))
}

fn join_new_circle(user: TestClient, friend: TestClient, name: Str) -> Larks {
  id = friend.send(Server.circles.start("{name}'s friend's circle", "Run", "UTC"))
  theirs = Larks { id, ann: friend }
  user.send(Server.invitations.ask(theirs.roster().invite_code, "Swim"))
  friend.send(Server.invitations.admit(theirs.id, theirs.id_of(name)))
  theirs
}
