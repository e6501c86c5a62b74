import server/scenarios { kill, move_clock, start }
import ./friends { Larks }
import ./main { play }
import ./state { march }

with scenarios

test "every seventh check-in earns a spare day, whether or not they're in a row" {
  play(() => {
    larks = Larks()
    for count in 1..=14 {
      has_earned = larks.ann.send(Server.check_ins.add(larks.id, larks.board().today, ""))
      expect has_earned == (count is 7 | 14) and larks.spare_days() == [count / 7]
      move_clock(if count == 3 { 72h } else { 24h })
    }
  })
}

test "a member checks in once, and only for today" {
  play(() => {
    larks = Larks()
    move_clock(24h)
    larks.check_in([larks.ann])
    for (day, reason) in [(1, "is over"), (2, "already checked in"), (3, "hasn't begun")] {
      expect larks.ann.send(Server.check_ins.add(larks.id, march(day), "")) fails e
        and e.message.contains(reason)
    }
  })
}

test "a check-in can be undone that day, along with what it earned" {
  play(() => {
    larks = Larks()
    larks.pass_days(6, [larks.ann])
    larks.check_in([larks.ann])
    larks.ann.send(Server.check_ins.undo(larks.id, march(7)))
    expect larks.spare_days() == [0] and larks.board().streak.days == 6
    expect larks.ann.send(Server.check_ins.undo(larks.id, march(6))) fails e
      and e.message == "Only today's check-in can be undone."
  })
}

test "days follow the circle's clocks, even when those go forward" {
  play(() => {
    expect Larks(zone: "Pacific/Honolulu").board().today.text() == "2027-02-28"
  })

  play(() => {
    larks = Larks(zone: "America/New_York")
    expect larks.board().ends_at == time.parse("2027-03-02T05:00:00Z")
    move_clock(24h * 13 + 18h)
    expect larks.board().today == march(14)
    expect larks.board().ends_at == time.parse("2027-03-15T04:00:00Z")
    move_clock(1h)
    expect larks.board().today == march(15)
  })
}

test "the streak needs a newcomer who gives up their first day's pause, and outlasts a restart" {
  play(() => {
    larks = Larks()
    larks.pass_days(3, [larks.ann])
    bo = larks.admitted("bo")
    larks.check_in([larks.ann])
    expect larks.board().streak.days == 3
    larks.check_in([bo])
    kill()
    start([])
    expect larks.board().streak.days == 4
  })
}
