// The arithmetic of the level that's exceeded for some part of the time.

import ./average { Share, Weight, has_bound, total_weight }
import ./decibels { Decibels }
import ./magnitude { Magnitude }

pub type Percent = Int where 0 <= it <= 100

// Returns the lowest value that at most `percent` of the weight is higher than. It's a bound if any
// share is one, unless its upper end is silence.
pub fn exceeded(shares: [Share], percent: Percent) -> Magnitude {
  require not shares.is_empty()

  upper = exceeded_end(shares, percent, share => share.magnitude.ceiling()) else return :silence
  if not has_bound(shares) { return :known(upper) }
  :bound(exceeded_end(shares, percent, share => share.magnitude.floor()), upper)
}

// One end of a share. An end of none is silence.
data Ranked { end: Decibels?, rank: i128, weight: Weight }

fn exceeded_end(
  shares: [Share],
  percent: Percent,
  end_of: pure fn(Share) -> Decibels?,
) -> Decibels? {
  require not shares.is_empty()

  var ranked = shares.map(share => Ranked {
    end: end_of(share),
    rank: rank_of(end_of(share)),
    weight: share.weight,
  })

  ranked.sort_with((a, b) => a.rank > b.rank)

  // Steps down from the highest end, for as long as the weight that's left behind is allowed.
  allowed = total_weight(shares) * percent / 100
  var at = 0, passed: i128 = 0
  while at < ranked.size - 1 and passed + ranked[at].weight <= allowed {
    passed += ranked[at].weight
    at += 1
  }

  ranked[at].end
}

// Returns an end in billionths of a billionth of a decibel, with silence below them all. Unlike the
// differences of floats, these are sure to put any ends in one order.
fn rank_of(end: Decibels?) -> i128 {
  decibels = end else return i128.min_value()
  rest = (decibels.rest * 1e18).to_int() else panic("the rest is at most a hundredth")
  i128(decibels.whole.units) * 10_000_000_000_000_000 + rest
}
