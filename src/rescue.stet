// Whether a circle's spare days are enough to rescue yesterday.

// `earns_one_today` is for someone whose check-in today, if they make it, would be their seventh.
pub data Friend { has_missed: Bool, spare_days: Int, earns_one_today: Bool = false }

pub type Prospect = ready | after_check_ins | out_of_reach

pub fn prospect(friends: [Friend]) -> Prospect {
  if can_cover_all(friends) { return :ready }
  if can_cover_all(friends.map(after_checking_in)) { :after_check_ins } else { :out_of_reach }
}

fn after_checking_in(friend: Friend) -> Friend {
  earned = if friend.earns_one_today { 1 } else { 0 }
  Friend { has_missed: friend.has_missed, spare_days: friend.spare_days + earned }
}

// It takes a spare day for each miss, and nobody who missed can be holding them all. That's enough,
// by Hall's theorem, since any two people who missed can draw on every spare day between them.
fn can_cover_all(friends: [Friend]) -> Bool {
  total = friends.sum(friend => friend.spare_days)
  missed = friends.filter(friend => friend.has_missed)
  total >= missed.size and missed.all(friend => friend.spare_days < total)
}

// What one cover would do for yesterday. It `strands` another miss if it uses the only spare day
// that could have gone there, and it's `in_vain` if the day is out of reach already.
pub type Effect = saves_the_day | helps | strands | in_vain

// `giver` and `receiver` are positions in `friends`.
pub fn effect_of_cover(friends: [Friend], giver: Int, receiver: Int) -> Effect {
  if prospect(friends) is :out_of_reach { return :in_vain }
  var afterward: List<Friend> = friends
  afterward[giver].spare_days -= 1
  afterward[receiver].has_missed = false
  if not afterward.any(friend => friend.has_missed) { return :saves_the_day }
  if prospect(afterward) is :out_of_reach { :strands } else { :helps }
}
