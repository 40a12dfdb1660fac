// The one scale that all of a chart's roses are drawn to.
import ./rose { Rose }

// A petal's seconds, out of its rose's. Seasons differ in how much of them was observed, so it's
// shares that are compared and not hours.
data Share { part: Size, whole: Size } where part <= whole, whole > 0

pub data Scale { percent_per_ring: Int, rings: Int } where percent_per_ring >= 1, rings >= 1

pub fn fitting(roses: [Rose]) -> Scale {
  var shares = List<Share>()
  for rose in roses {
    if rose.observed() == 0 { continue }
    for petal in rose.petals() {
      shares.push(Share { part: petal.sum(), whole: rose.observed() })
    }
  }

  covering(shares)
}

fn covering(shares: [Share]) -> Scale {
  // No petal passes the outer ring, and no ring is wasted.
  claim every share in shares {
    share.part * 100 <= result.percent_per_ring * result.rings * share.whole
  }

  claim result.rings == 1 or any share in shares {
    share.part * 100 > result.percent_per_ring * (result.rings - 1) * share.whole
  }

  var needed = 1
  for at, share in shares {
    invariant needed >= 1
    invariant every done in shares[..at] { done.part * 100 <= needed * done.whole }
    invariant needed == 1
      or any done in shares[..at] { done.part * 100 > (needed - 1) * done.whole }

    needed = max(needed, (share.part * 100).ceil_div(share.whole))
  }

  percent_per_ring = round_step(needed)
  Scale { percent_per_ring, rings: needed.ceil_div(percent_per_ring) }
}

// The smallest round step that takes at most five rings.
table round_step(percent: Int) -> Int {
  1..=5   => 1
  6..=10  => 2
  11..=15 => 3
  16..=25 => 5
  26..=50 => 10
  else    => 20
}

// How far `seconds` of a rose reach, from 0 at the hub to 1 at the outer ring.
pub fn Scale.reach(self, seconds: Int, rose: Rose) -> F64 {
  100.0 * F64(seconds) / F64(rose.observed()) / F64(@percent_per_ring * @rings)
}
