// The tally that a circle would keep on paper as the days go by, written from NOTES.md. It calls
// none of the server's code. People are positions in `lines`, and days are days of March.
import ./ledger { Standing }
import ./rescue { Effect, Prospect }
import ./streak { Streak }

pub table Answer | status: Int {
  done           | 200
  invalid        | 400
  signed_out     | 401
  forbidden      | 403
  not_found      | 404
}

// A pause that isn't over, or a request for one.
pub data Slip { first: Int, last: Int, is_granted: Bool }

pub data Promise { keep_back: Int, left_out: List<Int> }

// `past` has a mark for each day that's over.
pub data Line {
  is_member: Bool = false,
  is_disabled: Bool = false,
  is_in: Bool = false,
  punches: Int = 0,
  spare_days: Int = 0,
  slips: List<Slip> = [],
  past: List<Standing?> = [none],
  offer: Promise? = none,
  mails: Int = 0,
}

pub fn Line.yesterday(self) -> Standing? { @past[@past.size - 1] }

pub fn Line.can_act(self) -> Bool { @is_member and not @is_disabled }

// It begins on March 2. `run` is the streak up to the day before yesterday.
pub data Tally { lines: List<Line>, organizer: Int = 0, day: Int = 2, run: Int = 0, best: Int = 0 }

pub fn Tally.today(self, line: Line) -> Standing? {
  if not line.is_member { return none }
  if line.is_in { return :checked_in }
  if line.slips.any(slip => slip.is_granted and slip.first <= @day) { :paused } else { :missing }
}

// ## The streak

fn run_after(run: Int, marks: [Standing?]) -> Int {
  if marks.any(mark => mark == :missing) { return 0 }
  if marks.any(mark => mark is some(:checked_in | :covered)) { run + 1 } else { run }
}

pub fn Tally.streak(self) -> Streak {
  todays = run_after(0, @lines.map(line => @today(line)))
  days = run_after(@run, @lines.map(line => line.yesterday())) + todays
  best = max(@best, days)
  if @first_miss() is none or @prospect() is :out_of_reach {
    return Streak { days, best, if_rescued: none }
  }

  Streak {
    days: if @run > 0 { @run } else { todays },
    best,
    if_rescued: @run + 1 + todays,
    is_on_the_line: @run > 0,
  }
}

pub fn Tally.pass_midnight(edit self) {
  @run = run_after(@run, @lines.map(line => line.yesterday()))
  @best = max(@best, @run)
  (marks, tomorrow) = (@lines.map(line => @today(line)), @day + 1)
  @day = tomorrow
  for who, mark in marks {
    edit line = @lines[who]
    line.past.push(mark)
    line.is_in = false
    line.slips.retain(slip => slip.last >= tomorrow)
  }
}

// ## Check-ins and covers

pub fn Tally.check_in(edit self, who: Int) -> Answer {
  edit line = @lines[who]
  if line.is_disabled { return :signed_out }
  if not line.is_member { return :not_found }
  if line.is_in { return :invalid }
  line.is_in = true
  line.punches += 1
  if line.punches == 7 {
    line.punches = 0
    line.spare_days += 1
  }

  :done
}

pub fn Tally.undo(edit self, who: Int) -> Answer {
  edit line = @lines[who]
  if not line.is_member { return :not_found }
  if not line.is_in { return :done }
  if line.punches == 0 {
    if line.spare_days == 0 { return :invalid }
    line.punches = 7
    line.spare_days -= 1
  }

  line.is_in = false
  line.punches -= 1
  :done
}

fn Tally.first_miss(self) -> Int? { @lines.find_where(line => line.yesterday() == :missing) }

// Returns none if the cover isn't allowed.
fn Tally.after_cover(self, giver: Int, receiver: Int) -> Tally? {
  can_give = giver != receiver and @lines[giver].can_act() and @lines[giver].spare_days > 0
  if not can_give or @lines[receiver].yesterday() != :missing { return none }
  var after = copy self
  after.lines[giver].spare_days -= 1
  after.lines[receiver].past[@day - 2] = :covered
  after
}

// Tries every giver for every miss.
fn Tally.can_cover_all(self) -> Bool {
  receiver = @first_miss() else return true
  for giver in 0..@lines.size {
    if @after_cover(giver, receiver)?.can_cover_all() == true { return true }
  }

  false
}

pub fn Tally.prospect(self) -> Prospect {
  if @can_cover_all() { return :ready }
  var tonight = copy self
  for who in 0..@lines.size { _ = tonight.check_in(who) }
  if tonight.can_cover_all() { :after_check_ins } else { :out_of_reach }
}

pub fn Tally.effect(self, giver: Int, receiver: Int) -> Effect? {
  after = try @after_cover(giver, receiver)
  if after.first_miss() is none { return :saves_the_day }
  if after.prospect() is not :out_of_reach { return :helps }
  if @prospect() is :out_of_reach { :in_vain } else { :strands }
}

pub fn Tally.cover(edit self, giver: Int, receiver: Int, is_warned: Bool) -> Answer {
  if @lines[giver].is_disabled { return :signed_out }
  if not @lines[giver].is_member { return :not_found }
  after = @after_cover(giver, receiver) else return :invalid
  if after.prospect() is :out_of_reach and not is_warned { return :invalid }
  self = after
  :done
}

// ## Standing offers

// Returns each cover's giver and receiver, or none if offers can't make them all. It tries every
// giver for every miss, beginning with whoever has the most to spare.
pub fn Tally.offered_covers(self) -> List<(Int, Int)>? {
  receiver = @first_miss() else return []
  past = @lines[receiver].past
  if past.size >= 3 and past[past.size - 3] == :covered and past[past.size - 2] == :covered {
    return none
  }

  var willing = List<(Int, Int)>()
  for giver, line in @lines {
    offer = line.offer else continue
    if line.spare_days > offer.keep_back and not offer.left_out.has(receiver) {
      willing.push((offer.keep_back - line.spare_days, giver))
    }
  }

  for (_, giver) in willing.sorted() {
    after = @after_cover(giver, receiver) else continue
    if after.offered_covers() is some(rest) { return [(giver, receiver)] + rest }
  }

  none
}

// Returns whether any were used.
pub fn Tally.use_offers(edit self) -> Bool {
  if not @streak().is_on_the_line { return false }
  covers = @offered_covers() else return false
  for (giver, receiver) in covers { self = @after_cover(giver, receiver) else never }
  for who in 0..@lines.size {
    if covers.any(cover => cover.0 == who) { @lines[who].mails += 1 }
  }

  true
}

pub fn Tally.ask_for_help(edit self) {
  if not @streak().is_on_the_line or @offered_covers() is not none { return }
  for who in 0..@lines.size {
    for receiver in 0..@lines.size {
      if @after_cover(who, receiver) is none { continue }
      @lines[who].mails += 1
      break
    }
  }
}

// ## Pauses, arrivals and departures

pub fn Tally.add_slip(edit self, who: Int, slip: Slip) -> Answer {
  earliest = if slip.is_granted and who == @organizer { @day + 1 } else { @day }
  edit line = @lines[who]
  if not line.is_member { return :not_found }
  overlaps = line.slips.any(other => max(other.first, slip.first) <= min(other.last, slip.last))
  if slip.first < earliest or overlaps { return :invalid }
  line.slips.push(slip)
  if not slip.is_granted { @mail_request(who) }
  :done
}

fn Tally.mail_request(edit self, asker: Int) {
  is_away = @is_organizer_away()
  for who in 0..@lines.size {
    if who == asker or not @lines[who].is_member { continue }
    if who == @organizer or is_away { @lines[who].mails += 1 }
  }
}

// The organizer grants this person's oldest slip.
pub fn Tally.approve(edit self, who: Int) -> Answer {
  earliest = if who == @organizer { @day + 1 } else { @day }
  edit slip = @lines[who].slips[0]
  if slip.last < earliest { return :invalid }
  slip.first = max(slip.first, earliest)
  slip.is_granted = true
  @mail_answer(who)
  :done
}

pub fn Tally.decline(edit self, who: Int) {
  @lines[who].slips.remove(0)
  @mail_answer(who)
}

fn Tally.mail_answer(edit self, asker: Int) {
  if asker != @organizer { @lines[asker].mails += 1 }
}

// This person or the organizer ends their oldest slip.
pub fn Tally.end_slip(edit self, actor: Int, who: Int) -> Answer {
  slip = copy @lines[who].slips[0]
  if actor != who and slip.is_granted and slip.first <= @day {
    if slip.last == @day { return :invalid }
    @lines[who].slips[0].last = @day
  } else {
    @lines[who].slips.remove(0)
  }

  :done
}

pub fn Tally.admit(edit self, who: Int) {
  @lines[who].is_member = true
  @lines[who].slips = [Slip { first: @day, last: @day, is_granted: true }]
}

pub fn Tally.remove(edit self, actor: Int, who: Int) -> Answer {
  if not @lines[actor].is_member { return :not_found }
  if actor != who and actor != @organizer { return :forbidden }
  if not @lines[who].is_member { return :not_found }
  if who == @organizer { return :invalid }
  @lines[who].is_member = false
  @lines[who].slips = []
  @lines[who].offer = none
  :done
}

pub fn Tally.hand_over(edit self, who: Int) -> Answer {
  if not @lines[who].is_member { return :not_found }
  @organizer = who
  :done
}

pub fn Tally.is_organizer_away(self) -> Bool {
  line = @lines[@organizer]
  @today(line) == :missing
    and line.past.size >= 3
    and line.past[line.past.size - 3..].all(mark => mark is some(:missing | :covered))
}

pub fn Tally.take_over(edit self, who: Int) -> Answer {
  if not @lines[who].is_member { return :not_found }
  if not @is_organizer_away() or not @lines[who].is_in { return :forbidden }
  @organizer = who
  :done
}
