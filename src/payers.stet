// Whose standing offer pays for which miss.

// Someone whose offer works. `days` is how many spare days they have above what they keep back,
// which is negative if they have fewer.
pub data Payer { id: Text, days: Int, left_out: List<Text> }

pub data Gift { giver_id: Text, friend_id: Text }

fn count_from(gifts: [Gift], giver_id: Str) -> Int { gifts.count(it => it.giver_id == giver_id) }

fn Payer.days_left(self, gifts: [Gift]) -> Int { @days - count_from(gifts, @id) }

fn Payer.is_good_for(self, friend_id: Str) -> Bool {
  friend_id != @id and not @left_out.has(friend_id)
}

// Whether each gift is one that its giver has offered, and nobody gives more days than that.
pub spec fn were_offered(gifts: [Gift], payers: [Payer]) -> Bool {
  every gift in gifts {
    gift.giver_id != gift.friend_id
      and (any it in payers {
        it.id == gift.giver_id and not it.left_out.has(gift.friend_id)
      })
      and (any it in payers {
        it.id == gift.giver_id and count_from(gifts, it.id) <= it.days
      })
  }
}

// Returns a gift for each miss, or none if there's no way to cover them all. Each miss in turn goes
// to whoever has the most days left, and a tie goes to the earlier payer.
pub fn share_out(payers: [Payer], misses: [Text]) -> List<Gift>? {
  claim if result is some(gifts) {
    were_offered(gifts, payers)
      and gifts.size == misses.size
      and every at, gift in gifts { gift.friend_id == misses[at] }
  }

  var gifts = List<Gift>()
  for at, friend_id in misses {
    able = payers.filter(it => {
      it.is_good_for(friend_id)
        and it.days_left(gifts) > 0
        and can_cover(payers, copy gifts + [Gift { giver_id: it.id, friend_id }], misses[at + 1..])
    })

    giver_id = copy (try able.max_by(it => it.days_left(gifts))).id
    gifts.push(Gift { giver_id, friend_id })
  }

  gifts
}

// One spare day, of the payer at this position, and the miss that it has been set aside for.
data SpareDay { payer: Int, miss: Int? = none }

// Whether the days that are left after these gifts can cover all of these misses. Since an offer
// can leave friends out, counting isn't enough, and trying every way could take hours. So this
// matches misses to days, by augmenting paths.
fn can_cover(payers: [Payer], gifts: [Gift], misses: [Text]) -> Bool {
  var days = List<SpareDay>()
  for at, payer in payers {
    for _ in 0..min(payer.days_left(gifts), misses.size) { days.push(SpareDay { payer: at }) }
  }

  for miss in 0..misses.size {
    var is_tried = List.filled(days.size, false)
    if not set_aside(payers, misses, miss, edit days, edit is_tried) { return false }
  }

  true
}

// Finds a day for this miss, if need be by finding another for the miss that has it.
fn set_aside(
  payers: [Payer],
  misses: [Text],
  miss: Int,
  edit days: List<SpareDay>,
  edit is_tried: List<Bool>,
) -> Bool {
  for at in 0..days.size {
    if is_tried[at] or not payers[days[at].payer].is_good_for(misses[miss]) { continue }
    is_tried[at] = true
    holder = copy days[at].miss

    // allow(may-not-terminate): Each call first marks a day that hadn't been tried.
    if holder is some(other) and not set_aside(payers, misses, other, edit days, edit is_tried) {
      continue
    }

    days[at].miss = miss
    return true
  }

  false
}
