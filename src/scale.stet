// The one scale that all of a chart's roses are drawn to.
import ./rose { Rose }

// A petal's seconds, out of its rose's. Seasons differ in how much of them was observed, so it's
// shares that are compared and not hours.
data Share { part: Size, whole: Size } where part <= whole, whole > 0

pub data Scale { percent_per_ring: Int, rings: Int } where percent_per_ring >= 1, rings >= 1

// Whether every petal of a rose ends at or inside a ring.
spec fn Scale.fits_within(self, rose: Rose, ring: Int) -> Bool {
  observed = rose.cells.sum() + rose.calm
  observed == 0 or every sector in 0..rose.sector_count() {
    rose.petal(sector).sum() * 100 <= @percent_per_ring * ring * observed
  }
}

pub spec fn Scale.fits(self, rose: Rose) -> Bool { @fits_within(rose, @rings) }

spec fn share_of(share: Share, rose: Rose, sector: Int) -> Bool {
  share.part == rose.petal(sector).sum() and share.whole == rose.cells.sum() + rose.calm
}

spec fn are_listed(shares: [Share], rose: Rose, sectors: Int) -> Bool {
  rose.cells.sum() + rose.calm == 0
    or every sector in 0..sectors { shares.any(share => share_of(share, rose, sector)) }
}

spec fn are_petals(shares: [Share], roses: [Rose]) -> Bool {
  every share in shares {
    any rose in roses {
      any sector in 0..rose.sector_count() { share_of(share, rose, sector) }
    }
  }
}

pub fn fitting(roses: [Rose]) -> Scale {
  // No petal of any rose passes the outer ring, and some petal needs that ring.
  claim every rose in roses { result.fits(rose) }
  claim result.rings == 1 or any rose in roses { not result.fits_within(rose, result.rings - 1) }

  var shares = List<Share>()
  for at, rose in roses {
    invariant every done in roses[..at] { are_listed(shares, done, done.sector_count()) }
    invariant are_petals(shares, roses)

    if rose.observed() == 0 { continue }
    for sector, petal in rose.petals() {
      invariant every done in roses[..at] { are_listed(shares, done, done.sector_count()) }
      invariant are_listed(shares, rose, sector) and are_petals(shares, roses)

      shares.push(Share { part: petal.sum(), whole: rose.observed() })
    }
  }

  covering(shares)
}

fn covering(shares: [Share]) -> Scale {
  // No petal passes the outer ring, and no ring is wasted.
  claim every share in shares {
    share.part * 100 <= result.percent_per_ring * result.rings * share.whole
  }

  claim result.rings == 1 or any share in shares {
    share.part * 100 > result.percent_per_ring * (result.rings - 1) * share.whole
  }

  var needed = 1
  for at, share in shares {
    invariant needed >= 1
    invariant every done in shares[..at] { done.part * 100 <= needed * done.whole }
    invariant needed == 1
      or any done in shares[..at] { done.part * 100 > (needed - 1) * done.whole }

    needed = max(needed, (share.part * 100).ceil_div(share.whole))
  }

  percent_per_ring = round_step(needed)
  Scale { percent_per_ring, rings: needed.ceil_div(percent_per_ring) }
}

// The smallest round step that takes at most five rings.
table round_step(percent: Int) -> Int {
  1..=5   => 1
  6..=10  => 2
  11..=15 => 3
  16..=25 => 5
  26..=50 => 10
  else    => 20
}

// How far `seconds` of a rose reach, from 0 at the hub to 1 at the outer ring.
pub fn Scale.reach(self, seconds: Int, rose: Rose) -> F64 {
  // Nothing is drawn past the outer ring.
  spec observed = rose.cells.sum() + rose.calm
  proved require observed > 0 and 0 <= seconds * 100 <= @percent_per_ring * @rings * observed

  100.0 * F64(seconds) / F64(rose.observed()) / F64(@percent_per_ring * @rings)
}
