// Whether a circle's spare days are enough to rescue yesterday.
part proofs/rescue

// What one friend needs from a rescue, and can bring to it. `earns_one_today` is for someone whose
// check-in today, if they make it, would be their seventh.
pub data Rescuer { has_missed: Bool, spare_days: Int, earns_one_today: Bool = false }

pub type Prospect = ready | after_check_ins | out_of_reach

// What a friend has to give, now or else `later`, once everyone has checked in today.
spec fn funds(friend: Rescuer, later: Bool) -> Int {
  friend.spare_days + if later and friend.earns_one_today { 1 } else { 0 }
}

// `giver` and `receiver` are positions in `friends`.
pub spec fn may_cover(friends: [Rescuer], giver: Int, receiver: Int, later: Bool) -> Bool {
  0 <= giver < friends.size
    and 0 <= receiver < friends.size
    and giver != receiver
    and funds(friends[giver], later) > 0
    and friends[receiver].has_missed
}

pub spec fn after_cover(friends: [Rescuer], giver: Int, receiver: Int) -> [Rescuer] {
  require 0 <= giver < friends.size
    and 0 <= receiver < friends.size
    and friends[giver].spare_days >= 0

  friends
    .with_item_at(giver, Rescuer { ..friends[giver], spare_days: friends[giver].spare_days - 1 })
    .with_item_at(receiver, Rescuer { ..friends[receiver], has_missed: false })
}

// Whether some series of up to this many covers leaves nobody missing.
spec fn has_plan_of(covers: Int, friends: [Rescuer], later: Bool) -> Bool {
  decreases covers

  if every friend in friends { not friend.has_missed } { return true }
  covers > 0 and any giver in 0..friends.size {
    any receiver in 0..friends.size {
      may_cover(friends, giver, receiver, later)
        and has_plan_of(covers - 1, after_cover(friends, giver, receiver), later)
    }
  }
}

pub spec fn has_plan(friends: [Rescuer], later: Bool) -> Bool {
  opaque

  has_plan_of(friends.size, friends, later)
}

pub spec fn none_in_debt(friends: [Rescuer]) -> Bool {
  every friend in friends { friend.spare_days >= 0 }
}

pub fn prospect(friends: [Rescuer]) -> Prospect {
  claim if none_in_debt(friends) {
    (result is :ready) == has_plan(friends, later: false)
      and (result is not :out_of_reach) == has_plan(friends, later: true)
  }

  proof counting_decides(friends.size, friends, false)
  proof counting_decides(friends.size, friends, true)
  proof checking_in_never_hurts(friends)
  if can_cover_all(friends) { return :ready }
  hopes = friends.map(after_checking_in)
  proof same_funds_same_answer(hopes, friends)
  if can_cover_all(hopes) { :after_check_ins } else { :out_of_reach }
}

fn after_checking_in(friend: Rescuer) -> Rescuer {
  earned = if friend.earns_one_today { 1 } else { 0 }
  Rescuer { has_missed: friend.has_missed, spare_days: friend.spare_days + earned }
}

// It takes a spare day for each miss, and nobody who missed can be holding them all. That's enough,
// by Hall's theorem, since any two people who missed can draw on every spare day between them.
fn can_cover_all(friends: [Rescuer]) -> Bool {
  claim result == is_enough(friends, later: false)

  total = friends.sum(friend => friend.spare_days)
  missed = friends.filter(friend => friend.has_missed)
  total >= missed.size and missed.all(friend => friend.spare_days < total)
}

// What one cover would do for yesterday. It `strands` another miss if it uses the only spare day
// that could have gone there, and it's `in_vain` if the day is out of reach already.
pub type Effect = saves_the_day | helps | strands | in_vain

pub spec fn is_the_effect(effect: Effect, friends: [Rescuer], giver: Int, receiver: Int) -> Bool {
  opaque

  if none_in_debt(friends) and may_cover(friends, giver, receiver, later: false) {
    after = after_cover(friends, giver, receiver)
    (effect is :saves_the_day) == (every friend in after { not friend.has_missed })
      and (effect is :saves_the_day | :helps) == has_plan(after, later: true)
      and (effect is :in_vain) == not has_plan(friends, later: true)
  }
}

// `giver` and `receiver` are positions in `friends`.
pub fn effect_of_cover(friends: [Rescuer], giver: Int, receiver: Int) -> Effect {
  claim is_the_effect(result, friends, giver, receiver)

  proof no_cover_brings_a_plan(friends, giver, receiver)
  if prospect(friends) is :out_of_reach { return :in_vain }
  var afterward: List<Rescuer> = friends
  afterward[giver].spare_days -= 1
  afterward[receiver].has_missed = false
  if not afterward.any(friend => friend.has_missed) { return :saves_the_day }
  if prospect(afterward) is :out_of_reach { :strands } else { :helps }
}
