// How days add up to a streak.
import ./ledger { Standing }

// A day is `short` while someone is missing. On a day of `rest` nobody was due, so it neither adds
// to a streak nor ends one.
pub type Outcome = kept | rest | short

pub fn outcome_of(standings: [Standing]) -> Outcome {
  spec all_did_their_part = every it in standings { it is :paused or it is :checked_in | :covered }
  claim (result is :short) == not all_did_their_part
  claim (result is :rest) == every it in standings { it is :paused }

  if standings.has(:missing) { return :short }
  if standings.all(it => it is :paused) { :rest } else { :kept }
}

// The streak that these days end with.
pub spec fn kept_in_a_row(days: [Outcome]) -> Int {
  last = days.last() else return 0
  match last {
    :short => 0
    :rest => kept_in_a_row(days[..days.size - 1])
    :kept => kept_in_a_row(days[..days.size - 1]) + 1
  }
}

// The longest streak that any of these days ended with.
pub spec fn most_in_a_row(days: [Outcome]) -> Int {
  if days.is_empty() { return 0 }
  max(most_in_a_row(days[..days.size - 1]), kept_in_a_row(days))
}

// Returns the streak that these days end with, and the longest among them.
fn runs(days: [Outcome]) -> (Int, Int) {
  claim result.0 == kept_in_a_row(days) and result.1 == most_in_a_row(days)
  claim 0 <= result.0 <= result.1 <= days.count(day => day is :kept)

  var latest = 0, longest = 0
  for day in days {
    if day is :kept { latest += 1 }
    if day is :short { latest = 0 }
    longest = max(longest, latest)
  }

  (latest, longest)
}

// While yesterday can still be rescued, `if_rescued` is what that would make the streak. If there
// was one before yesterday, it's on the line, and `days` is what's at stake.
pub data Streak { days: Int, best: Int, if_rescued: Int?, is_on_the_line: Bool = false }

// Today ends no streak, since it isn't over.
pub fn Streak.new(
  earlier: [Outcome],
  yesterday: Outcome,
  today: Outcome,
  can_rescue: Bool,
) -> Streak {
  spec at_stake = kept_in_a_row(earlier)
  spec for_today = if today is :kept { 1 } else { 0 }
  claim result.days == match yesterday {
    :kept => at_stake + 1 + for_today
    :rest => at_stake + for_today
    :short => if can_rescue and at_stake > 0 { at_stake } else { for_today }
  }

  claim result.best == most_in_a_row(earlier + [yesterday, today])
  claim (result.if_rescued is not none) == (yesterday is :short and can_rescue)
  claim if result.if_rescued is some(promised) { promised == at_stake + 1 + for_today }
  claim result.is_on_the_line == (result.if_rescued is not none and at_stake > 0)

  // A circle is never credited with a day that it didn't keep.
  claim result.days <= result.best <= (earlier + [yesterday, today]).count(day => day is :kept)

  (run, longest) = runs(earlier)
  todays = if today is :kept { 1 } else { 0 }
  awaits_rescue = yesterday is :short and can_rescue
  var days = run + todays
  if yesterday is :kept { days += 1 }
  if yesterday is :short {
    days = if can_rescue { max(run, todays) } else { todays }
  }

  if_rescued = if awaits_rescue { some(run + 1 + todays) } else { none }
  Streak { days, best: max(longest, days), if_rescued, is_on_the_line: awaits_rescue and run > 0 }
}

// Nobody gives a spare day for a longer streak than they then get.
pub proof fn a_rescue_keeps_its_promise(earlier: [Outcome], today: Outcome, can_rescue: Bool) {
  claim Streak(earlier, :short, today, true).if_rescued
    == Streak(earlier, :kept, today, can_rescue).days
}
