// The server works out each figure afresh from the whole history. This compares it with a tally
// that is kept as the days go by, the way a circle would on paper.
import random
import server/scenarios { TestClient, move_clock }
import ./friends { Larks }
import ./main { play }

const names: List<Text> = ["ann", "bo", "cy"]

data Line {
  punches: Int = 0,
  spare_days: Int = 0,
  needs_cover: Bool = false,
  is_missing: Bool = false,
}

// `run` is the streak up to the day before yesterday.
data Tally {
  lines: List<Line> = List.filled(3, Line {}),
  run: Int = 0,
  best: Int = 0,
  was_active_yesterday: Bool = false,
  is_active_today: Bool = false,
}

fn Tally.punch(edit self, who: Int) {
  edit line = @lines[who]
  line.is_missing = false
  line.punches += 1
  if line.punches == 7 {
    line.punches = 0
    line.spare_days += 1
  }

  @is_active_today = true
}

// Returns whether the cover is allowed.
fn Tally.cover(edit self, giver: Int, receiver: Int) -> Bool {
  if giver == receiver or @lines[giver].spare_days == 0 or not @lines[receiver].needs_cover {
    return false
  }

  @lines[giver].spare_days -= 1
  @lines[receiver].needs_cover = false
  @was_active_yesterday = true
  true
}

fn Tally.run_through_yesterday(self) -> Int {
  if @lines.any(line => line.needs_cover) { return 0 }
  if @was_active_yesterday { @run + 1 } else { @run }
}

fn Tally.pass_midnight(edit self) {
  @run = @run_through_yesterday()
  @best = max(@best, @run)
  @was_active_yesterday = replace(edit @is_active_today, false)
  for edit line in @lines { line.needs_cover = line.is_missing }
}

fn Tally.compare(self, larks: Larks) {
  expect larks.spare_days() == @lines.map(line => line.spare_days)

  streak = larks.board().streak
  todays = if @is_active_today and not @lines.any(line => line.is_missing) { 1 } else { 0 }
  expect streak.best == max(@best, @run_through_yesterday() + todays)
  if streak.if_rescued is some(days) {
    expect @lines.any(line => line.needs_cover) and days == @run + 1 + todays
  } else {
    expect streak.days == @run_through_yesterday() + todays
  }
}

fn play_day(larks: Larks, members: [TestClient], day: Int, edit tally: Tally, seed: Int) {
  var dice = random.new(seed)
  for who, member in members {
    is_paused = dice.below(5) == 0
    if is_paused { larks.grant_pause(names[who], day, day) }
    tally.lines[who].is_missing = not is_paused
    if dice.below(10) < (if is_paused { 3 } else { 9 }) {
      larks.check_in([member])
      tally.punch(who)
    }
  }

  if day == 1 { return }
  for _ in 0..6 {
    (giver, receiver) = (dice.below(3), dice.below(3))
    reply = members[giver].post_call(larks.cover(names[receiver], day - 1, is_warned: true))
    expect reply.status() == (if tally.cover(giver, receiver) { 200 } else { 400 })
  }
}

test "four random weeks give the same streak and spare days as a tally on paper" with scenarios {
  set_time_limit(3m)
  seed = each(0..6)
  play(() => {
    larks = Larks()
    members = [larks.ann, larks.admitted("bo"), larks.admitted("cy")]
    var tally = Tally {}
    for day in 1..=28 {
      play_day(larks, members, day, edit tally, seed * 100 + day)
      tally.compare(larks)
      move_clock(24h)
      tally.pass_midnight()
    }
  })
}
