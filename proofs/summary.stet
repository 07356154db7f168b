// Why a step toward another summary gives the weighted mean of the two.
part of summary

// Says whether this is `share` of the way from `a` to `b`, up to rounding.
spec fn Coordinate.is_between(self, a: Coordinate, b: Coordinate, share: F64) -> Bool {
  every scale: F64 {
    if a.fits(scale) and b.fits(scale) {
      (@value - (a.value * (1.0 - share) + b.value * share)).abs() <= 5e-15 * scale
        and @residue.abs() <= 1e-15 * scale
    }
  }
}

// Two rounded shares may not add up to 1, but they're near enough.
spec fn are_shares(p: F64, q: F64) -> Bool {
  0.0 <= p <= 1.0 and 0.0 <= q <= 1.0 and (p + q - 1.0).abs() <= 1e-15
}

proof fn either_step_gives_mean(mean: Coordinate, a: Coordinate, p: F64, b: Coordinate, q: F64) {
  require are_shares(p, q), mean.is_between(a, b, q) or mean.is_between(b, a, p)

  claim mean.is_mean_of(a, p, b, q)

  prove every scale: F64 {
    if a.fits(scale) and b.fits(scale) {
      (mean.value - (a.value * p + b.value * q)).abs() <= 1e-14 * scale
    }
  } by {
    weights_agree(mean.value, a.value, p, b.value, q, scale)
    weights_agree(mean.value, b.value, q, a.value, p, scale)
  }
}

proof fn weights_agree(mean: F64, a: F64, p: F64, b: F64, q: F64, scale: F64) {
  require are_shares(p, q), 1e-30 <= scale <= 1e30, a.abs() <= scale, b.abs() <= scale

  claim if (mean - (a * (1.0 - q) + b * q)).abs() <= 5e-15 * scale {
    (mean - (a * p + b * q)).abs() <= 1e-14 * scale
  }
}
