fn missed(spare_days: Int) -> Rescuer { Rescuer { has_missed: true, spare_days } }
fn came(spare_days: Int) -> Rescuer { Rescuer { has_missed: false, spare_days } }

// Tries every way of giving out the spare days.
fn has_a_plan(friends: [Rescuer]) -> Bool {
  receiver = friends.find_where(friend => friend.has_missed) else return true
  for giver, friend in friends {
    if giver == receiver or friend.spare_days == 0 { continue }
    var rest: List<Rescuer> = friends
    rest[giver].spare_days -= 1
    rest[receiver].has_missed = false
    if has_a_plan(rest) { return true }
  }

  false
}

test "the shortcut agrees with a search, for every circle of four with up to three days each" {
  for circle in 0..4096 {
    digits = [circle % 8, circle / 8 % 8, circle / 64 % 8, circle / 512]
    friends = digits.map(digit => Rescuer { has_missed: digit >= 4, spare_days: digit % 4 })
    expect (prospect(friends) is :ready) == has_a_plan(friends)
  }
}

test "your own spare days can't rescue you" {
  expect prospect([missed(5), came(0)]) is :out_of_reach
  expect prospect([missed(1), missed(1)]) is :ready
}

test "a spare day that a friend would earn today keeps hope alive" {
  expect prospect([missed(0), Rescuer { ..came(0), earns_one_today: true }]) is :after_check_ins
  expect prospect([Rescuer { ..missed(0), earns_one_today: true }, came(0)]) is :out_of_reach
}

test "a giver is told what their cover would do" {
  expect effect_of_cover([came(1), missed(0)], 0, 1) is :saves_the_day
  expect effect_of_cover([came(1), missed(0), missed(0)], 0, 1) is :in_vain

  // The second friend can cover the third, but not the other way round.
  friends = [came(1), missed(1), missed(0)]
  expect effect_of_cover(friends, 0, 1) is :helps
  expect effect_of_cover(friends, 0, 2) is :strands
}
