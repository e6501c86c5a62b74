// When standing offers are used, and who pays.
import tasks
import test_tabs { css }
import server/saved_state
import server/scenarios { kill, move_clock, start, wait }
import ./calendar
import ./friends { Larks, after_a_fortnight, set_time }
import ./main { play }
import ./offers
import ./roster
import ./state { march, sample_state }
import ./streak { Streak }

with scenarios

// Who covered whom on this day of March.
fn covers_on(larks: Larks, day: Int) -> List<Text> {
  entries = larks.ann.send(Server.calendar.month(larks.id, none)).days[day - 1].entries
  entries.filter_map(entry => "{try entry.covered_by} covered {entry.name}")
}

test "an offer rescues yesterday at 18:00 in the circle's zone, with no page open" {
  (zone, hour) = each(("UTC", 18), ("America/New_York", 22))
  play(() => {
    (larks, bo, _, di) = after_a_fortnight(zone)
    larks.offer(larks.ann)
    larks.pass_days(1, [larks.ann, bo, di])
    set_time(16, hour - 1, 59)
    wait(55s)
    expect larks.spare_days() == [2, 2, 2, 2]
    expect larks.board().streak
      == Streak { days: 14, best: 14, if_rescued: 15, is_on_the_line: true }

    wait(65s)
    expect larks.spare_days() == [1, 2, 2, 2]
    expect larks.board().streak == Streak { days: 15, best: 15, if_rescued: none }
    expect bo.send(Server.calendar.carried(larks.id)).map(it => (it.giver, it.receiver, it.days))
      == [("ann", "cy", 1)]
  })
}

test "a cover by hand saves an offer its day, and ignores the giver's own offer" {
  play(() => {
    (larks, bo, _, di) = after_a_fortnight()
    larks.offer(larks.ann)
    larks.offer(bo, keep_back: 30, left_out: ["cy"])
    larks.pass_days(1, [larks.ann, bo, di])
    set_time(16, 17)
    bo.send(larks.cover("cy", 15))
    set_time(16, 18)
    wait(1m)
    expect larks.spare_days() == [2, 1, 2, 2]
  })
}

test "if a friend presses just as an offer is used, exactly one of them pays" {
  play(() => {
    (larks, bo, _, di) = after_a_fortnight()
    larks.offer(larks.ann)
    larks.pass_days(1, [larks.ann, bo, di])
    covering = larks.cover("cy", 15)
    set_time(16, 17, 59)
    wait(1m + each(-20ms, -1ms, 0ms, 1ms, 20ms, 2s))
    reply = simulate(only: [], () => bo.post_call(covering))
    wait(1m)
    expect reply.status() == 200 or reply.contains("already covered")
    expect larks.spare_days() == if reply.status() == 200 { [2, 1, 2, 2] } else { [1, 2, 2, 2] }
  })
}

test "two friends whose offers only suffice together can make them at once" {
  play(() => {
    (larks, bo, _, _) = after_a_fortnight()
    givers = [larks.ann, bo]
    larks.pass_days(1, givers)
    set_time(16, 20)
    _ = tasks.map_index(2, i => larks.offer(givers[i], keep_back: 1))
    wait(1m)
    expect covers_on(larks, 15) == ["ann covered cy", "bo covered di"]
  })
}

test "each miss goes to whoever has the most to spare, unless that would strand another" {
  (ann_keeps, bo_keeps) = each((0, 0), (1, 0), (1, 1))
  play(() => {
    (larks, bo, _, _) = after_a_fortnight()
    larks.offer(larks.ann, keep_back: ann_keeps)
    larks.offer(bo, keep_back: bo_keeps, left_out: if bo_keeps == 1 { ["di"] } else { [] })
    larks.pass_days(1, [larks.ann, bo])
    set_time(16, 18)
    wait(1m)
    expect covers_on(larks, 15)
      == if ann_keeps == 0 {
        ["ann covered cy", "bo covered di"]
      } else {
        ["bo covered cy", "ann covered di"]
      }

    expect larks.board().streak.days == 15 and larks.spare_days() == [1, 1, 2, 2]
  })
}

test "offers spend nothing until they can cover every remaining miss" {
  play(() => {
    (larks, bo, _, _) = after_a_fortnight()
    larks.offer(larks.ann, keep_back: 1)
    larks.pass_days(1, [larks.ann, bo])
    set_time(16, 18)
    wait(1m)
    expect larks.spare_days() == [2, 2, 2, 2]
    set_time(16, 21)
    bo.send(larks.cover("cy", 15))
    wait(1m)
    expect covers_on(larks, 15) == ["bo covered cy", "ann covered di"]
    expect larks.board().streak.days == 15
  })
}

test "an offer doesn't cover its owner, but two who missed cover each other" {
  play(() => {
    (larks, bo, cy, di) = after_a_fortnight()
    larks.offer(cy)
    both_miss = each(false, true)
    if both_miss { larks.offer(di) } else { larks.check_in([di]) }
    larks.pass_days(1, [larks.ann, bo])
    set_time(16, 18)
    wait(1m)
    expect larks.spare_days() == if both_miss { [2, 2, 1, 1] } else { [2, 2, 2, 2] }
    expect larks.board().streak.days == if both_miss { 15 } else { 14 }
  })
}

test "offers don't carry anyone for a third day, or rescue a day with no streak on the line" {
  play(() => {
    (larks, bo, cy, di) = after_a_fortnight()
    for member in [larks.ann, bo] { larks.offer(member) }
    for day in 16..=18 {
      larks.check_in([larks.ann, bo, di])
      set_time(day, 18)
      wait(1m)
    }

    expect covers_on(larks, 15) == ["ann covered cy"] and covers_on(larks, 16) == ["bo covered cy"]
    expect larks.spare_days() == [1, 1, 2, 2]
    expect larks.board().streak
      == Streak { days: 16, best: 16, if_rescued: 17, is_on_the_line: true }

    larks.check_in([larks.ann, bo, cy])
    set_time(19, 18)
    wait(1m)
    expect larks.spare_days() == [1, 1, 2, 2]
    expect larks.board().streak == Streak { days: 0, best: 16, if_rescued: 1 }
  })
}

test "a spare day that's earned late in the evening is used within a minute" {
  play(() => {
    (larks, bo, cy, di) = after_a_fortnight()
    larks.offer(larks.ann, keep_back: 2)
    larks.pass_days(5, [larks.ann, bo, cy, di])
    larks.pass_days(1, [larks.ann, bo, di])
    set_time(21, 18)
    wait(1m)
    expect covers_on(larks, 20).is_empty()
    expect larks.board().streak
      == Streak { days: 19, best: 19, if_rescued: 20, is_on_the_line: true }
    set_time(21, 22)
    larks.check_in([larks.ann])
    wait(1m)
    expect covers_on(larks, 20) == ["ann covered cy"]
    expect larks.spare_days()[0] == 2 and larks.board().streak.days == 20
  })
}

table Noon              | is_covered: Bool {
  cy_leaves             | true
  bo_is_paused          | true
  bo_withdraws          | false
  bo_leaves_cy_out      | false
  bo_is_disabled        | false
  bo_leaves_and_returns | false
}

test "an offer is used as it stands at 18:00" {
  play(() => {
    (larks, bo, cy, di) = after_a_fortnight()
    larks.offer(bo)
    larks.pass_days(1, [larks.ann, bo, di])
    set_time(16, 12)
    noon = Noon.all[each(0..Noon.all.size)]
    match noon {
      :cy_leaves => cy.send(Server.roster.leave(larks.id))
      :bo_is_paused => larks.grant_pause("bo", 16, 16)
      :bo_withdraws => bo.send(Server.offers.withdraw(larks.id))
      :bo_leaves_cy_out => larks.offer(bo, left_out: ["cy"])
      :bo_is_disabled => larks.set_disabled("bo", true)
      :bo_leaves_and_returns => {
        bo.send(Server.roster.leave(larks.id))
        larks.readmit(bo, "bo")
      }
    }

    set_time(16, 18)
    wait(1m)
    expect covers_on(larks, 15) == if noon.is_covered { ["bo covered cy"] } else { [] }
  })
}

test "an offer works again within a minute of its owner's account being enabled" {
  play(() => {
    (larks, bo, _, di) = after_a_fortnight()
    larks.offer(bo)
    larks.pass_days(1, [larks.ann, bo, di])
    larks.set_disabled("bo", true)
    set_time(16, 20)
    wait(1m)
    larks.set_disabled("bo", false)
    wait(1m)
    expect covers_on(larks, 15) == ["bo covered cy"]
  })
}

test "an offer is good for a friend who joins later, even after days on which nobody was due" {
  play(() => {
    (larks, _, _, _) = after_a_fortnight()
    larks.offer(larks.ann)
    larks.check_in([larks.ann])
    larks.grant_pause("ann", 16, 19)
    for name in ["bo", "cy", "di"] { larks.grant_pause(name, 15, 19) }
    set_time(18, 9)
    _ = larks.admitted("ed")
    set_time(19, 18)
    wait(1m)
    expect covers_on(larks, 18) == ["ann covered ed"]
  })
}

test "a server that was down catches up that evening, once, and never after midnight" {
  play(() => {
    (larks, bo, _, di) = after_a_fortnight()
    larks.offer(larks.ann)
    larks.pass_days(1, [larks.ann, bo, di])
    set_time(16, 17)
    kill()
    is_in_time = each(true, false)
    if is_in_time { set_time(16, 23) } else { set_time(17, 0, 5) }
    for _ in 0..2 {
      start([])
      wait(1m)
      expect larks.spare_days() == if is_in_time { [1, 2, 2, 2] } else { [2, 2, 2, 2] }
    }
  })
}

test "all of a rescue's covers are made once, even if the server crashes or its disk fails" {
  set_time_limit(2m)
  play(() => {
    (larks, bo, _, _) = after_a_fortnight()
    for member in [larks.ann, bo] { larks.offer(member) }
    larks.pass_days(1, [larks.ann, bo])
    set_time(16, 17, 59)
    wait(55s)
    simulate(() => wait(10s))
    expect covers_on(larks, 15).size is 0 | 2
    wait(2m)
    expect covers_on(larks, 15) == ["ann covered cy", "bo covered di"]
  })
}

test "a clock that was far ahead doesn't put off the evenings once it's right again" {
  play(() => {
    (larks, bo, _, di) = after_a_fortnight()
    larks.offer(larks.ann)
    move_clock(24h * 10)
    wait(1m)
    set_time(15, 10)
    larks.check_in([larks.ann, bo, di])
    set_time(16, 18)
    wait(1m)
    expect covers_on(larks, 15) == ["ann covered cy"]
  })
}

test "the board and the calendar say which covers came from an offer" with test_tabs {
  play(() => {
    (larks, bo, cy, _) = after_a_fortnight()
    larks.offer(larks.ann)
    larks.pass_days(1, [larks.ann, bo])
    bo.send(larks.cover("di", 15))
    set_time(16, 17, 59)
    board = larks.open(cy)
    wait(2m)
    expect board.texts(css(".rescue :is(h2, strong, small, q, .forecast)"))
      == ["Yesterday was rescued", "ann covered cy", "From a standing offer", "bo covered di"]

    month = larks.open(cy, "/calendar")
    month.click("Mar 15: Rescued, ann covered cy, from a standing offer, bo covered di")
    expect month.texts(css(".details small"))[2..]
      == ["Covered by ann, from a standing offer", "Covered by bo"]
  })
}

test "a circle that was saved before there were offers gets its evenings, until it's closed" {
  var db = sample_state()
  db.circles.insert("closed", Circle { ..state.larks("ann"), invite_code: "b" })
  noon = march(10).start_of_day() + 12h
  include_older_circles(edit db, noon)
  expect db.evenings.all().to_list() == [("larks", Evening { next_look: noon + 6h })]

  for id in ["ann", "bo", "cy"] { db.members.remove(("larks", id)) }
  var tx = saved_state.fake_tx("", noon + 6h)
  look(edit db, edit tx, "larks")
  expect db.evenings.size() == 0
}

test "the evening begins at 18:00 by the circle's clocks on the day that they change" {
  play(() => {
    larks = Larks("America/New_York")
    bo = larks.admitted("bo")
    larks.offer(larks.ann)
    larks.pass_days(12, [larks.ann, bo])
    larks.check_in([larks.ann])
    set_time(13, 23)
    wait(1m)
    set_time(14, 21, 58)
    wait(1m)
    expect covers_on(larks, 13).is_empty()
    wait(2m)
    expect covers_on(larks, 13) == ["ann covered bo"]
  })
}
