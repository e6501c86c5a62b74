// Hall's theorem, for the one case that `can_cover_all` needs.
part of rescue

spec fn total(friends: [Rescuer], later: Bool) -> Int {
  friends.sum(friend => funds(friend, later))
}

spec fn misses(friends: [Rescuer]) -> Int { friends.count(friend => friend.has_missed) }

spec fn are_solvent(friends: [Rescuer], later: Bool) -> Bool {
  every friend in friends { funds(friend, later) >= 0 }
}

spec fn is_enough(friends: [Rescuer], later: Bool) -> Bool {
  total(friends, later) >= misses(friends) and every friend in friends {
    if friend.has_missed { funds(friend, later) < total(friends, later) }
  }
}

proof fn counting_decides(covers: Int, friends: [Rescuer], later: Bool) {
  claim if are_solvent(friends, later) and covers >= misses(friends) {
    has_plan_of(covers, friends, later) == is_enough(friends, later)
  }

  decreases covers

  if covers <= 0 or not are_solvent(friends, later) or covers < misses(friends) { return }
  prove every giver in 0..friends.size {
    every receiver in 0..friends.size {
      if may_cover(friends, giver, receiver, later) {
        after = after_cover(friends, giver, receiver)
        has_plan_of(covers - 1, after, later) == is_enough(after, later)
          and (if is_enough(after, later) { is_enough(friends, later) })
      }
    }
  } by {
    counting_decides(covers - 1, after_cover(friends, giver, receiver), later)
  }

  if is_enough(friends, later) and misses(friends) > 0 { some_cover_is_safe(friends, later) }
}

proof fn one_cover(friends: [Rescuer], giver: Int, receiver: Int, later: Bool) {
  require are_solvent(friends, later) and may_cover(friends, giver, receiver, later)

  spec after = after_cover(friends, giver, receiver)
  claim total(after, later) == total(friends, later) - 1 and misses(after) == misses(friends) - 1
  claim are_solvent(after, later)
  claim if is_enough(after, later) { is_enough(friends, later) }
}

// If the others hold just one spare day for someone who missed, cover that person first. Otherwise
// any cover will do.
proof fn some_cover_is_safe(friends: [Rescuer], later: Bool) {
  require are_solvent(friends, later) and is_enough(friends, later) and misses(friends) > 0
  claim any giver in 0..friends.size {
    any receiver in 0..friends.size {
      may_cover(friends, giver, receiver, later)
        and is_enough(after_cover(friends, giver, receiver), later)
    }
  }

  all = total(friends, later)
  receiver = friends.find_where(it => it.has_missed and funds(it, later) == all - 1)
    else (friends.find_where(it => it.has_missed) else 0)
  prove friends[receiver].has_missed
  others = friends.without(receiver)
  found = others.find_where(it => funds(it, later) > 0) else {
    sum_bounds(others, friend => funds(friend, later), 0, 0)
    return
  }

  giver = if found < receiver { found } else { found + 1 }
  one_cover(friends, giver, receiver, later)
  prove every third in 0..friends.size {
    if third != giver and third != receiver {
      funds(friends[giver], later) + funds(friends[receiver], later) + funds(friends[third], later)
        <= all
    }
  } by {
    three_hold_no_more_than_all(friends, giver, receiver, third, later)
  }

  // So this giver and receiver are the pair that the claim asks for.
  prove is_enough(after_cover(friends, giver, receiver), later)
}

proof fn three_hold_no_more_than_all(friends: [Rescuer], a: Int, b: Int, c: Int, later: Bool) {
  require are_solvent(friends, later) and a != b and b != c and a != c
  require 0 <= a < friends.size and 0 <= b < friends.size and 0 <= c < friends.size
  claim funds(friends[a], later) + funds(friends[b], later) + funds(friends[c], later)
    <= total(friends, later)
}

proof fn checking_in_never_hurts(friends: [Rescuer]) {
  claim if is_enough(friends, false) { is_enough(friends, true) }
}

proof fn same_funds_same_answer(hopes: [Rescuer], friends: [Rescuer]) {
  require hopes.size == friends.size
  require every at, hope in hopes {
    hope.has_missed == friends[at].has_missed and funds(hope, false) == funds(friends[at], true)
  }

  claim total(hopes, false) == total(friends, true) and misses(hopes) == misses(friends)
  claim is_enough(hopes, false) == is_enough(friends, true)

  if hopes.size > 0 {
    same_funds_same_answer(hopes[..hopes.size - 1], friends[..friends.size - 1])
  }
}

proof fn no_cover_brings_a_plan(friends: [Rescuer], giver: Int, receiver: Int) {
  claim if none_in_debt(friends)
      and may_cover(friends, giver, receiver, false)
      and has_plan(after_cover(friends, giver, receiver), true) {
    has_plan(friends, true)
  }

  if none_in_debt(friends) and may_cover(friends, giver, receiver, false) {
    one_cover(friends, giver, receiver, true)
    counting_decides(friends.size, friends, true)  // Counting decides before the cover, and after.
    counting_decides(friends.size, after_cover(friends, giver, receiver), true)
  }
}
