import random

fn payer(id: Str, days: Int, left_out: [Text] = []) -> Payer { Payer { id, days, left_out } }

fn givers(payers: [Payer], misses: [Text]) -> List<Text>? {
  share_out(payers, misses).map(gifts => gifts.map(gift => gift.giver_id))
}

test "each miss goes to whoever then has the most days, and a tie to the first" {
  expect givers([payer("ann", 2), payer("bo", 2)], ["cy", "di"]) == ["ann", "bo"]
  expect givers([payer("ann", 1), payer("bo", 2)], ["cy", "di"]) == ["bo", "ann"]
  expect givers([payer("ann", 1), payer("bo", 3)], ["cy", "di", "ed"]) == ["bo", "bo", "ann"]
}

test "nobody pays for a miss if that would strand another" {
  expect givers([payer("ann", 1), payer("bo", 1, ["di"])], ["cy", "di"]) == ["bo", "ann"]
  expect givers([payer("ann", 1), payer("di", 1)], ["cy", "di"]) == ["di", "ann"]
}

test "nobody pays unless every miss is covered" {
  expect givers([], ["cy"]) is none
  expect givers([payer("ann", 1), payer("bo", -1)], ["cy", "di"]) is none
  expect givers([payer("cy", 9)], ["cy", "di"]) is none
  expect givers([payer("ann", 9, ["di"])], ["cy", "di"]) is none
}

// Trying every way would take over 10^10 steps to find that the last miss has no payer.
test "a full circle in which everyone missed is settled at once" {
  ids = List.filled_by(12, n => "friend {n}")
  expect share_out(ids.map(id => payer(id, 500)), ids)?.size == 12
  expect share_out(ids.map(id => payer(id, 500, ids[11..])), ids) is none
}

// Tries each payer for the first miss, from the richest down, and backs up at a dead end.
fn by_trial(payers: [Payer], misses: [Text]) -> List<Text>? {
  friend_id = misses.first() else return []
  for at in List.filled_by(payers.size, at => at).sorted_by(at => -payers[at].days) {
    giver = payers[at]
    if giver.days < 1 or giver.id == friend_id or giver.left_out.has(friend_id) { continue }
    var afterward: List<Payer> = payers
    afterward[at].days -= 1
    if by_trial(afterward, misses[1..]) is some(rest) { return [giver.id] + rest }
  }

  none
}

test "the payers are those that trying every way would find" {
  var dice = random.new(each(0..10)), rescues = 0
  for _ in 0..300 {
    ids = List.filled_by(2 + dice.below(6), n => "{n}")
    payers = ids.map(id => payer(id, dice.below(4) - 1, ids.filter(_ => dice.below(3) == 0)))
    misses = ids.filter(_ => dice.below(3) > 0)
    expected = by_trial(payers, misses)
    expect givers(payers, misses) == expected
    if misses.size > 2 and expected is not none { rescues += 1 }
  }

  expect rescues > 20  // Otherwise this would hardly test who pays.
}
