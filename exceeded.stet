// The arithmetic of the level that's exceeded for some part of the time.

import ./average { Share, Weight, has_bound, total_weight }
import ./decibels { Decibels }
import ./magnitude { Magnitude, Side }

pub type Percent = Int where 0 <= it <= 100

// Returns the lowest value that at most `percent` of the weight is higher than. It's a bound if any
// share is one, unless its upper end is silence.
pub fn exceeded(shares: [Share], percent: Percent) -> Magnitude {
  require not shares.is_empty()

  claim are_ends_exceeded(result, shares, percent)
  claim result is :silence or (result is :bound(_, _)) == has_bound(shares)

  Magnitude.from_ends(() => has_bound(shares), side => exceeded_end(shares, percent, side))
}

// One end of a share. An end of none is silence.
data Ranked { end: Decibels?, rank: i128, weight: Weight }

inline fn exceeded_end(shares: [Share], percent: Percent, side: Side) -> Decibels? {
  require not shares.is_empty()

  claim is_exceeded(result, shares, percent, side)

  var ranked = shares.map(share => Ranked {
    end: share.end(side),
    rank: rank_of(share.end(side)),
    weight: share.weight,
  })

  spec unsorted = ranked
  ranked.sort_with((a, b) => a.rank > b.rank)

  // Steps down from the highest end, for as long as the weight that's left behind is allowed.
  allowed = total_weight(shares) * percent / 100
  var at = 0, passed: i128 = 0
  while at < ranked.size - 1 and passed + ranked[at].weight <= allowed {
    invariant 0 <= at < ranked.size
      and passed == ranked[..at].sum(one => one.weight)
      and passed <= allowed

    passed += ranked[at].weight
    at += 1
  }

  proof weight_over_is_at_most_passed(ranked, at)
  prove every share in shares {
    if rank_of(share.end(side)) < ranked[at].rank {
      ranked_weight_over(ranked, rank_of(share.end(side))) >= passed + ranked[at].weight
    }
  } by {
    if rank_of(share.end(side)) < ranked[at].rank {
      weight_over_lower(ranked, at, rank_of(share.end(side)))
    }
  }

  prove every share in shares {
    weight_over(share.end(side), shares, side)
      == ranked_weight_over(ranked, rank_of(share.end(side)))
  } by {
    sorting_keeps_weight_over(unsorted, ranked, rank_of(share.end(side)))
    ranking_keeps_weight_over(shares, unsorted, share.end(side), side)
  }

  ranked[at].end
}

// Returns an end in billionths of a billionth of a decibel, with silence below them all. Unlike the
// differences of floats, these are sure to put any ends in one order.
fn rank_of(end: Decibels?) -> i128 {
  claim never panics

  decibels = end else return i128.min_value()
  rest = (decibels.rest * 1e18).to_int() else panic("the rest is at most a hundredth")
  i128(decibels.whole.units) * 10_000_000_000_000_000 + rest
}

// If the upper end is silence, so is the lower.
pub spec fn are_ends_exceeded(value: Magnitude, shares: [Share], percent: Int) -> Bool {
  is_exceeded(value.upper_end(), shares, percent, :upper)
    and (value is :silence or is_exceeded(value.lower_end(), shares, percent, :lower))
}

// Whether this is the lowest of the shares' ends that at most `percent` of the weight is higher
// than.
spec fn is_exceeded(end: Decibels?, shares: [Share], percent: Int, side: Side) -> Bool {
  allowed = percent * shares.sum(share => share.weight)
  shares.any(share => identical(share.end(side), end))
    and 100 * weight_over(end, shares, side) <= allowed
    and every share in shares {
      if rank_of(share.end(side)) < rank_of(end) {
        100 * weight_over(share.end(side), shares, side) > allowed
      }
    }
}

spec fn weight_over(end: Decibels?, shares: [Share], side: Side) -> Int {
  shares.sum(share => if rank_of(share.end(side)) > rank_of(end) { share.weight } else { 0 })
}

spec fn ranked_weight_over(ranked: [Ranked], rank: Int) -> Int {
  ranked.sum(one => if one.rank > rank { one.weight } else { 0 })
}

spec fn is_descending(ranked: [Ranked]) -> Bool {
  every i in 1..ranked.size { ranked[i - 1].rank >= ranked[i].rank }
}

proof fn weight_over_is_at_most_passed(ranked: [Ranked], at: Int) {
  require is_descending(ranked), 0 <= at < ranked.size

  claim ranked_weight_over(ranked, ranked[at].rank) <= ranked[..at].sum(one => one.weight)
}

proof fn weight_over_lower(ranked: [Ranked], at: Int, rank: Int) {
  require is_descending(ranked), 0 <= at < ranked.size, rank < ranked[at].rank

  claim ranked_weight_over(ranked, rank) >= ranked[..at].sum(one => one.weight) + ranked[at].weight
}

proof fn sorting_keeps_weight_over(unsorted: [Ranked], sorted: [Ranked], rank: Int) {
  require is_permutation(sorted, unsorted)

  claim ranked_weight_over(sorted, rank) == ranked_weight_over(unsorted, rank)
}

proof fn ranking_keeps_weight_over(shares: [Share], ranked: [Ranked], end: Decibels?, side: Side) {
  require ranked.size == shares.size
  require every i, share in shares {
    ranked[i].rank == rank_of(share.end(side)) and ranked[i].weight == share.weight
  }

  claim weight_over(end, shares, side) == ranked_weight_over(ranked, rank_of(end))

  last = shares.size - 1
  if last >= 0 {
    ranking_keeps_weight_over(shares[..last], ranked[..last], end, side)
  }
}
