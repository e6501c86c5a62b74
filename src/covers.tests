import tasks
import server/scenarios { move_clock }
import ./check_ins
import ./friends { Larks, after_a_week }
import ./main { play }
import ./state { march }
import ./streak { Streak }

with scenarios

test "a cover costs its giver one spare day, and puts yesterday in the streak" {
  play(() => {
    (larks, bo, _) = after_a_week()
    larks.pass_days(1, [larks.ann, bo])
    expect larks.board().streak == Streak { days: 7, best: 7, if_rescued: 8, is_on_the_line: true }
    bo.send(larks.cover("cy", 8))
    expect larks.board().streak == Streak { days: 8, best: 8, if_rescued: none }
    expect larks.spare_days() == [1, 0, 1]
    expect larks.board().members[2].savings.check_ins == 7
  })
}

test "each cover that's refused says why, and costs nothing" {
  play(() => {
    (larks, bo, cy) = after_a_week()
    larks.pass_days(2, [larks.ann, bo])
    di = larks.admitted("di")
    expect cy.send(larks.cover("cy", 9)) fails e and e.message.contains("your own miss")
    expect bo.send(larks.cover("ann", 9)) fails e and e.message.contains("checked in")
    expect bo.send(larks.cover("di", 9)) fails e and e.message.contains("weren't in this circle")
    expect di.send(larks.cover("cy", 9)) fails e and e.message.contains("no spare day")
    for day in [8, 10] {
      expect bo.send(larks.cover("cy", day)) fails e and e.message.contains("from yesterday")
    }

    expect larks.spare_days() == [1, 1, 1, 0]
  })
}

test "if two friends cover the same miss at once, only one is charged" {
  play(() => {
    (larks, bo, _) = after_a_week()
    givers = [larks.ann, bo]
    larks.pass_days(1, givers)
    covering = larks.cover("cy", 8)
    replies = simulate(only: [], () => tasks.map_index(2, i => givers[i].post_call(covering)))
    winner = replies.find_where(reply => reply.status() == 200) else panic("nobody covered it")
    expect replies[1 - winner].contains("already covered")
    expect larks.spare_days()[winner] == 0 and larks.spare_days()[1 - winner] == 1
  })
}

test "one spare day can't be spent on two friends at once" {
  play(() => {
    (larks, _, _) = after_a_week()
    larks.pass_days(1, [larks.ann])
    both = [larks.cover("bo", 8), larks.cover("cy", 8)]
    replies = simulate(only: [], () => tasks.map_index(2, i => larks.ann.post_call(both[i])))
    expect replies.map(reply => reply.status()).sorted() == [200, 400]
    expect larks.spare_days() == [0, 1, 1]
  })
}

test "a seventh check-in can't be undone and its spare day given at once" {
  play(() => {
    larks = Larks()
    _ = larks.admitted("bo")
    larks.pass_days(6, [larks.ann])
    larks.check_in([larks.ann])
    both = [larks.cover("bo", 6), Server.check_ins.undo(larks.id, march(7))]
    replies = simulate(only: [], () => tasks.map_index(2, i => larks.ann.post_call(both[i])))
    expect replies.map(reply => reply.status()).sorted() == [200, 400]
    expect larks.spare_days() == [0, 0]
    expect (larks.board().members[0].entry.standing is :checked_in) == (replies[0].status() == 200)
  })
}

test "a cover is paid for once, even if the server crashes or its disk fails" {
  set_time_limit(2m)
  play(() => {
    (larks, bo, _) = after_a_week()
    larks.pass_days(1, [larks.ann, bo])
    (same_call, covering) = (bo.with_header("idempotency-key", "k1"), larks.cover("cy", 8))
    _ = simulate(() => same_call.post_call(covering))
    same_call.send(covering)
    expect larks.spare_days() == [1, 0, 1]
  })
}

test "a spare day that's earned today can rescue yesterday, and then its check-in has to stay" {
  play(() => {
    larks = Larks()
    larks.pass_days(5, [larks.ann, larks.admitted("bo")])
    larks.pass_days(1, [larks.ann])
    expect larks.ann.send(Server.covers.yesterday(larks.id)).prospect is :after_check_ins
    larks.check_in([larks.ann])
    larks.ann.send(larks.cover("bo", 6))
    expect larks.ann.send(Server.check_ins.undo(larks.id, march(7))) fails e
      and e.message.contains("has to stay")
    expect larks.board().members[0].entry.standing is :checked_in
  })
}

test "a sixth check-in that's already been made today brings no hope" {
  play(() => {
    larks = Larks()
    larks.pass_days(4, [larks.ann, larks.admitted("bo")])
    larks.pass_days(1, [larks.ann])
    larks.check_in([larks.ann])
    expect larks.board().streak == Streak { days: 0, best: 4, if_rescued: none }
  })
}

test "a miss that nobody covers ends the streak at the next midnight" {
  play(() => {
    (larks, bo, cy) = after_a_week()
    move_clock(24h)
    larks.pass_days(1, [larks.ann, bo, cy])
    expect larks.board().streak == Streak { days: 1, best: 7, if_rescued: none }
  })
}

test "a cover that has become useless is refused, unless its giver has been warned" {
  play(() => {
    (larks, bo, _) = after_a_week()
    _ = larks.admitted("di")
    larks.pass_days(1, [larks.ann])
    larks.ann.send(larks.cover("bo", 8))

    // Di has nothing to give, so Cy can now only be covered by Bo.
    expect bo.send(larks.cover("di", 8)) fails e
      and e.message.contains("you've kept your spare day")
    expect larks.spare_days() == [0, 1, 1, 0]
    bo.send(larks.cover("di", 8, is_warned: true))
    expect larks.board().streak == Streak { days: 0, best: 7, if_rescued: none }
  })
}
