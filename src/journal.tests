// The server works out each figure afresh from the whole history. This plays random weeks on it,
// and compares each answer and figure with those of the tally in tally.tests.
import calls { Edit, ExportCall, Seen }
import random
import server/scenarios { TestClient, checkpoint, kill, move_clock, start, wait }
import ./account { joined, signed_in }
import ./board
import ./calendar
import ./check_ins
import ./circles
import ./covers
import ./friends { mail_counts, plan }
import ./invitations
import ./main { play }
import ./offers { Forecast, Terms }
import ./pauses
import ./people
import ./roster
import ./rows { KeepBack }
import ./state { march }
import ./tally { Answer, Line, Promise, Slip, Tally }

const names: [Str] = ["ann", "bo", "cy", "di", "ed"]

// How far ahead of UTC each place is in March 2027, and the last day that it begins that way.
table Place  | zone: Str            | minutes_ahead: Int | springs_forward: Int {
  utc        | "UTC"                | 0                  | 31
  london     | "Europe/London"      | 0                  | 28
  new_york   | "America/New_York"   | -300               | 14
  honolulu   | "Pacific/Honolulu"   | -600               | 31
  kathmandu  | "Asia/Kathmandu"     | 345                | 31
  kiritimati | "Pacific/Kiritimati" | 840                | 31
}

fn Place.start_of(self, day: Int) -> Moment {
  summer_time = if day > @springs_forward { 60 } else { 0 }
  march(day).start_of_day() - 1m * (@minutes_ahead + summer_time)
}

fn set_clock(to: Moment) { move_clock(to - Clock.now()) }

data Game { id: Text, clients: List<TestClient>, ids: List<Text>, tally: Tally, dice: random.Rng }

// Returns it just after midnight on March 2, with everyone but Ed admitted.
fn Game.new(place: Place, seed: Int) -> Game {
  clients = names.map(name => joined(name))
  accounts = signed_in("admin").send(Server.people.list())
  ids = names.filter_map(name => accounts.first_where(it => it.name == name)?.id)
  set_clock(place.start_of(2) + 1m)
  var game = Game {
    id: clients[0].send(Server.circles.start("Larks", "Run", place.zone)),
    clients,
    ids,
    tally: Tally { lines: List.filled_by(names.size, who => Line { is_member: who == 0 }) },
    dice: random.new(seed),
  }

  for who in 1..=3 { game.admit(who) }
  game
}

fn Game.organizer(self) -> TestClient { @clients[@tally.organizer] }

fn Game.expect_answer<T: Owned>(self, who: Int, call: ExportCall<T>, answer: Answer) {
  expect @clients[who].post_call(call).status() == answer.status
}

// ## Moves

fn Game.check_in(edit self, who: Int) {
  answer = @tally.check_in(who)
  @expect_answer(who, Server.check_ins.add(@id, march(@tally.day), ""), answer)
}

fn Game.undo(edit self, who: Int) {
  answer = @tally.undo(who)
  @expect_answer(who, Server.check_ins.undo(@id, march(@tally.day)), answer)
}

fn Game.cover(edit self, giver: Int, receiver: Int) {
  is_warned = @dice.below(4) == 0
  covering = Server.covers.give(@id, @ids[receiver], march(@tally.day - 1), Seen.of(is_warned), "")
  answer = @tally.cover(giver, receiver, is_warned)
  @expect_answer(giver, covering, answer)
}

fn Game.add_pause(edit self, who: Int, is_granted: Bool) {
  first = @tally.day - 1 + @dice.below(4)
  last = min(first + @dice.below(5), 31)
  answer = @tally.add_slip(who, Slip { first, last, is_granted })
  if is_granted {
    @expect_answer(@tally.organizer, Server.pauses.grant(@id, @ids[who], plan(first, last)), answer)
  } else {
    @expect_answer(who, Server.pauses.ask(@id, plan(first, last)), answer)
  }
}

// Grants, declines or ends this person's oldest pause, which may be partly over by now.
fn Game.settle_pause(edit self, who: Int) {
  slip = copy (@tally.lines[who].slips.first() else return)
  listed = @organizer().send(Server.pauses.list(@id))
  pause = listed.first_where(
    it => it.person_id == @ids[who] and it.last == march(slip.last) and it.status is not :declined
  ) else panic("their pause isn't listed")
  roll = @dice.below(6)
  if not slip.is_granted and roll < 4 {
    answer = @tally.approve(who)
    @expect_answer(@tally.organizer, Server.pauses.approve(@id, pause.person_id, pause.id), answer)
    return
  }

  if not slip.is_granted and roll == 4 {
    @organizer().send(Server.pauses.decline(@id, pause.person_id, pause.id))
    @tally.decline(who)
    return
  }

  actor = if roll < 2 { copy @tally.organizer } else { who }
  answer = @tally.end_slip(actor, who)
  @expect_answer(actor, Server.pauses.end(@id, pause.person_id, pause.id), answer)
}

fn Game.admit(edit self, who: Int) {
  if @tally.lines[who].is_member { return }
  code = @organizer().send(Server.roster.list(@id)).invite_code
  @clients[who].send(Server.invitations.ask(code, "Read"))
  @organizer().send(Server.invitations.admit(@id, @ids[who]))
  @tally.admit(who)
}

fn Game.remove(edit self, actor: Int, who: Int) {
  if @tally.lines.count(line => line.is_member) == 1 { return }  // That would end the game.
  call = if actor == who { Server.roster.leave(@id) } else { Server.roster.remove(@id, @ids[who]) }
  answer = @tally.remove(actor, who)
  @expect_answer(actor, call, answer)
}

fn Game.hand_over(edit self, who: Int) {
  organizer = copy @tally.organizer
  answer = @tally.hand_over(who)
  @expect_answer(organizer, Server.roster.hand_over(@id, @ids[who]), answer)
}

fn Game.take_over(edit self, who: Int) {
  answer = @tally.take_over(who)
  @expect_answer(who, Server.roster.take_over(@id), answer)
}

fn Game.make_any_move(edit self) {
  (who, other) = (@dice.below(names.size), @dice.below(names.size))
  match @dice.below(22) {
    0..=1 => @undo(who)
    2..=4 => @add_pause(who, is_granted: false)
    5..=6 => @add_pause(who, is_granted: true)
    7..=12 => @settle_pause(who)
    13..=15 => @admit(who)
    16 => @remove(who, who)
    17 => @remove(other, who)
    18 => @hand_over(who)
    19..=20 => @take_over(who)
    else => @cover(other, who)
  }
}

// ## Comparing

fn Game.compare_board(self) {
  board = @organizer().send(Server.board.show(@id))
  expect board.today == march(@tally.day) and board.streak == @tally.streak()
  expect @organizer().send(Server.circles.mine()).map(it => it.streak) == [@tally.streak()]
  expect board.away_organizer
    == (if @tally.is_organizer_away() { some(names[@tally.organizer]) } else { none })
  expect board.members.size == @tally.lines.count(line => line.is_member)
  for who, line in @tally.lines {
    shown = board.members.first_where(it => it.entry.id == @ids[who])
    expect shown?.entry.standing == @tally.today(line)
    if shown is some(member) {
      expect (member.savings.spare_days(), member.savings.progress())
        == (line.spare_days, line.punches)
    }
  }
}

fn Game.compare_misses(self, giver: Int) {
  if not @tally.lines[giver].can_act() { return }
  var expected = List<(Text, rescue.Effect?)>()
  for who, line in @tally.lines {
    if line.yesterday() == :missing { expected.push((names[who], @tally.effect(giver, who))) }
  }

  shown = @clients[giver].send(Server.covers.yesterday(@id))
  expect shown.prospect == @tally.prospect()
  expect shown.misses.map(miss => (miss.name.plain, miss.effect)) == expected
}

// Whatever has happened since, each day that's over still has the marks that it ended with.
fn Game.compare_calendar(self) {
  days = @organizer().send(Server.calendar.month(@id, none)).days
  for who, line in @tally.lines {
    marks = days.map(day => day.entries.first_where(entry => entry.id == @ids[who])?.standing)
    expect marks[..line.past.size] == line.past
  }
}

fn Game.play_a_round(edit self, is_organizer_idle: Bool) {
  for who in 0..names.size {
    if is_organizer_idle and who == @tally.organizer { continue }
    odds = if @tally.today(@tally.lines[who]) == :missing { 7 } else { 2 }
    if @dice.below(10) < odds { @check_in(who) }
  }

  for who in 0..names.size {
    if @tally.lines[who].yesterday() != :missing { continue }
    for _ in 0..2 {
      giver = @dice.below(names.size)
      @compare_misses(giver)
      @cover(giver, who)
      if @dice.below(4) == 0 { @undo(giver) }
    }
  }

  for _ in 0..3 {
    @make_any_move()
    @compare_board()
  }
}

// Each day has a round just after its midnight, and another just before the next. For up to a week,
// the organizer doesn't check in.
test "four random weeks give the same answers and figures as a tally on paper" with scenarios {
  set_time_limit(5m)
  seed = each(0..18)
  place = Place.all[seed % Place.all.size]
  play(() => {
    var game = Game(place, seed)
    for day in 2..=29 {
      is_organizer_idle = seed <= day < seed + 7
      game.play_a_round(is_organizer_idle)
      set_clock(place.start_of(day + 1) - 1m)
      game.play_a_round(is_organizer_idle)
      set_clock(place.start_of(day + 1) + 1s)
      game.tally.pass_midnight()
      game.compare_board()
    }

    kill()
    start([])
    game.compare_board()
    game.compare_calendar()
  })
}

// ## The same, with standing offers

fn Game.change_offer(edit self, who: Int) {
  if not @tally.lines[who].can_act() { return }
  if @dice.below(6) == 0 {
    @clients[who].send(Server.offers.withdraw(@id))
    @tally.lines[who].offer = none
    return
  }

  shown = @clients[who].send(Server.offers.mine(@id))
  expect shown.terms?.keep_back == @tally.lines[who].offer?.keep_back
  var left_out = List<Int>()
  for other in 0..names.size {
    is_listed = shown.friends.any(it => it.id == @ids[other])
    if is_listed and @dice.below(4) == 0 { left_out.push(other) }
  }

  keep_back = KeepBack.of(@dice.below(3) / 2) else never
  terms = Terms { keep_back, left_out: left_out.map(other => @ids[other]) }
  _ = @clients[who].send(Server.offers.save(@id, Edit<Terms?>.of(shown.terms, terms)))
  @tally.lines[who].offer = Promise { keep_back, left_out }
}

fn Game.compare_forecast(self) {
  for who, line in @tally.lines {
    if not line.can_act() { continue }
    expected: Forecast = match @tally.offered_covers() {
      _ if not @tally.streak().is_on_the_line => :nothing_at_stake
      none => :needs_a_friend
      some(all) => :will_rescue(all.filter(it => it.0 == who).map(it => names[it.1]))
    }

    expect @clients[who].send(Server.offers.forecast(@id)) == expected
  }
}

// Gives the server a moment to act, and returns how many rescues that should bring.
fn Game.settle(edit self) -> Int {
  wait(3s)
  was_rescued = @tally.use_offers()
  @compare_board()
  if was_rescued { 1 } else { 0 }
}

// Everyone saves up for a fortnight, and then misses are common. Each evening has its check-ins and
// moves, after any of which offers may be able to act.
test "offers are used, and emails sent, just as on the tally" with scenarios {
  set_time_limit(5m)
  var rescues = 0
  for place in Place.all {
    play(() => {
      var game = Game(place, Int(place))
      since = checkpoint()
      for day in 2..=29 {
        for _ in 0..2 { game.change_offer(game.dice.below(names.size)) }
        game.compare_forecast()
        set_clock(place.start_of(day + 1) - 6h)
        game.tally.ask_for_help()
        rescues += game.settle()
        for who in 0..names.size {
          if day < 16 or game.dice.below(4) > 0 { game.check_in(who) }
          rescues += game.settle()
        }

        for _ in 0..3 {
          (who, other) = (game.dice.below(names.size), game.dice.below(names.size))
          match game.dice.below(4) {
            0 => if day >= 16 { game.make_any_move() }
            1 => game.cover(other, who)
            else => game.change_offer(who)
          }

          rescues += game.settle()
        }

        set_clock(place.start_of(day + 1) + 1s)
        game.tally.pass_midnight()
      }

      game.compare_calendar()
      expect mail_counts(since, names) == game.tally.lines.map(line => line.mails)
    })
  }

  expect rescues >= 15  // Otherwise this would hardly test offers.
}

// ## The same, with disabled accounts

fn Game.set_disabled(edit self, admin: TestClient, who: Int, is_disabled: Bool) {
  if @tally.lines[who].is_disabled == is_disabled { return }
  admin.send(Server.people.set_disabled(@ids[who], is_disabled))
  @tally.lines[who].is_disabled = is_disabled
  if not is_disabled { @clients[who] = signed_in(names[who]) }
}

// Returns whether enabling everyone would change the prospect of a rescue.
fn Game.hangs_on_an_account(self) -> Bool {
  var enabled = copy @tally
  for edit line in enabled.lines { line.is_disabled = false }
  enabled.prospect() != @tally.prospect()
}

// The tally only counts on covers and check-ins that it would accept. Everyone saves up for a week,
// and then misses are common, and anyone but the organizer may be disabled on any morning.
test "a rescue is only promised if those who can sign in could make it" with scenarios {
  set_time_limit(5m)
  var close_calls = 0
  for place in Place.all {
    play(() => {
      var game = Game(place, Int(place))
      (admin, since) = (signed_in("admin"), checkpoint())
      for day in 2..=29 {
        for who in 1..=3 {
          game.set_disabled(admin, who, day > 8 and game.dice.below(5) == 0)
        }

        game.change_offer(game.dice.below(names.size))
        for who in 0..=3 {
          if game.hangs_on_an_account() { close_calls += 1 }
          game.compare_board()
          game.compare_misses(who)
          if game.dice.below(3) == 0 { game.cover(who, game.dice.below(4)) }
          if day <= 8 or game.dice.below(6) > 0 { game.check_in(who) }
        }

        game.compare_forecast()
        set_clock(place.start_of(day + 1) - 6h)
        game.tally.ask_for_help()
        _ = game.settle()
        set_clock(place.start_of(day + 1) + 1s)
        game.tally.pass_midnight()
      }

      expect mail_counts(since, names) == game.tally.lines.map(line => line.mails)
    })
  }

  expect close_calls >= 20  // Otherwise this would hardly test disabled accounts.
}
