// Bounds on the rounding of single numbers, for the proof in convexity.stet.
//
// Each lemma takes one small step, and gets its bounds as parameters where it can, since the prover
// loses its way in a long formula or among tiny constants.

// The prover only follows rounding for numbers that are far from overflow and underflow.
pub spec fn is_moderate(extent: F64) -> Bool { 1e-25 <= extent <= 1e35 }

pub spec fn mix(from: F64, to: F64, fraction: F64) -> F64 { from + (to - from) * fraction }

// Whether `value` is about this fraction of the way from `from` to `to`, and all three are small.
pub spec fn is_mix(value: F64, from: F64, to: F64, fraction: F64, limit: F64, error: F64) -> Bool {
  value.abs() <= limit
    and from.abs() <= limit
    and to.abs() <= limit
    and (value - mix(from, to, fraction)).abs() <= error
}

pub proof fn mix_is_bounded(from: F64, to: F64, fraction: F64, limit: F64) {
  require 1e-25 <= limit <= 1e36, from.abs() <= limit, to.abs() <= limit, 0.0 <= fraction <= 1.0

  claim mix(from, to, fraction).abs() <= limit * 1.001
}

// Moving both ends by a rounding step moves what's between them by little more.
pub proof fn mixing_keeps_near(a: F64, b: F64, from: F64, to: F64, fraction: F64, extent: F64) {
  require is_moderate(extent), 0.0 <= fraction <= 1.0
  require a.abs() <= extent, b.abs() <= extent, from.abs() <= extent, to.abs() <= extent
  require (a - from).abs() <= extent * 3e-16, (b - to).abs() <= extent * 3e-16

  claim (mix(a, b, fraction) - mix(from, to, fraction)).abs() <= extent * 1e-14

  differences_are_near(a, b, from, to, extent, extent * 3e-16)
  gap = extent * 3e-16 * 2.01 + extent * 2e-15
  scaling_keeps_near(fraction, b - a, to - from, extent * 2.1, gap)
  scaling_keeps_small(fraction, b - a, extent * 2.1)
  scaling_keeps_small(fraction, to - from, extent * 2.1)
  scaled_gap = gap * 1.01 + extent * 2.1 * 1.1e-15
  sums_are_near(
    a,
    fraction * (b - a),
    from,
    fraction * (to - from),
    extent * 2.2,
    extent * 3e-16,
    scaled_gap,
  )
  prove (extent * 3e-16 + scaled_gap) * 1.01 + extent * 2.2 * 1.5e-15 <= extent * 1e-14
}

// A place's offset along a page's axis is the sum of two of these terms.
pub proof fn term_is_linear(
  factor: F64,
  center: F64,
  from: F64,
  to: F64,
  fraction: F64,
  spot: F64,
  extent: F64,
) {
  require is_moderate(extent), 0.0 <= fraction <= 1.0, factor.abs() <= 1.001
  require from.abs() <= extent, to.abs() <= extent, center.abs() <= extent * 2.0
  require spot.abs() <= extent * 1.001, (spot - mix(from, to, fraction)).abs() <= extent * 1e-14

  claim is_mix(
    factor * (spot - center),
    factor * (from - center),
    factor * (to - center),
    fraction,
    extent * 3.1,
    extent * 5e-14,
  )

  exact_term_is_linear(factor, center, from, to, fraction, extent)
  mix_is_bounded(from, to, fraction, extent)
  differences_are_near(center, spot, center, mix(from, to, fraction), extent * 2.0, extent * 1e-14)
  offset_gap = extent * 1e-14 * 2.01 + extent * 2.0 * 2e-15
  scaling_keeps_near(
    factor,
    spot - center,
    mix(from, to, fraction) - center,
    extent * 3.01,
    offset_gap,
  )
  scaling_keeps_small(factor, spot - center, extent * 3.01)
  scaling_keeps_small(factor, from - center, extent * 3.01)
  scaling_keeps_small(factor, to - center, extent * 3.01)
  gap = offset_gap * 1.01 + extent * 3.01 * 1.1e-15
  exact = factor * (mix(from, to, fraction) - center)
  mixed = mix(factor * (from - center), factor * (to - center), fraction)
  errors_add_up(factor * (spot - center), exact, mixed, extent * 3.2, gap, extent * 1.2e-14)
  prove (gap + extent * 1.2e-14) * 1.001 + extent * 3.2 * 1e-15 <= extent * 5e-14
}

proof fn exact_term_is_linear(
  factor: F64,
  center: F64,
  from: F64,
  to: F64,
  fraction: F64,
  extent: F64,
) {
  require is_moderate(extent), 0.0 <= fraction <= 1.0, factor.abs() <= 1.001
  require from.abs() <= extent, to.abs() <= extent, center.abs() <= extent * 2.0

  spec term = factor * (mix(from, to, fraction) - center)
  claim (term - mix(factor * (from - center), factor * (to - center), fraction)).abs()
    <= extent * 1.2e-14
}

pub proof fn sum_is_linear(
  x: F64,
  from_x: F64,
  to_x: F64,
  y: F64,
  from_y: F64,
  to_y: F64,
  fraction: F64,
  limit: F64,
  error: F64,
) {
  require 1e-25 <= limit <= 1e36, 1e-50 <= error <= limit, 0.0 <= fraction <= 1.0
  require is_mix(x, from_x, to_x, fraction, limit, error),
    is_mix(y, from_y, to_y, fraction, limit, error)

  claim is_mix(
    x + y,
    from_x + from_y,
    to_x + to_y,
    fraction,
    limit * 2.1,
    error * 2.01 + limit * 1e-14,
  )
}

pub proof fn difference_is_linear(
  x: F64,
  from_x: F64,
  to_x: F64,
  y: F64,
  from_y: F64,
  to_y: F64,
  fraction: F64,
  limit: F64,
  error: F64,
) {
  require 1e-25 <= limit <= 1e36, 1e-50 <= error <= limit, 0.0 <= fraction <= 1.0
  require is_mix(x, from_x, to_x, fraction, limit, error),
    is_mix(y, from_y, to_y, fraction, limit, error)

  claim is_mix(
    x - y,
    from_x - from_y,
    to_x - to_y,
    fraction,
    limit * 2.1,
    error * 2.01 + limit * 1e-14,
  )
}

// A later fraction is further toward `to`, give or take the errors of both.
pub proof fn mixes_keep_order(
  from: F64,
  to: F64,
  a: F64,
  earlier: F64,
  b: F64,
  later: F64,
  extent: F64,
) {
  require is_moderate(extent), 0.0 <= earlier <= later <= 1.0
  require is_mix(a, from, to, earlier, extent * 7.0, extent * 2e-13)
  require is_mix(b, from, to, later, extent * 7.0, extent * 2e-13)

  claim if from <= to { a <= b + extent * 2e-13 * 2.5 } else { b <= a + extent * 2e-13 * 2.5 }

  mix_is_monotonic(from, to, earlier, later)
  mix_is_bounded(from, to, earlier, extent * 7.0)
  keeps_order(a, mix(from, to, earlier), b, mix(from, to, later), extent * 7.0, extent * 2e-13)
}

proof fn mix_is_monotonic(from: F64, to: F64, earlier: F64, later: F64) {
  require from.abs() <= 1e40, to.abs() <= 1e40, 0.0 <= earlier <= later <= 1.0

  claim if from <= to {
    mix(from, to, earlier) <= mix(from, to, later)
  } else {
    mix(from, to, later) <= mix(from, to, earlier)
  }
}

proof fn keeps_order(a: F64, exact_a: F64, b: F64, exact_b: F64, limit: F64, error: F64) {
  require 1e-25 <= limit <= 1e36, limit * 1e-14 <= error <= limit
  require a.abs() <= limit,
    b.abs() <= limit,
    exact_a.abs() <= limit * 1.001,
    exact_b.abs() <= limit * 1.001
  require (a - exact_a).abs() <= error, (b - exact_b).abs() <= error

  claim if exact_a <= exact_b { a <= b + error * 2.5 }
  claim if exact_b <= exact_a { b <= a + error * 2.5 }
}

// These two carry an order from the ground to the paper, whose shorter side is `shorter`.
pub proof fn dividing_keeps_order(a: F64, b: F64, scale: F64, shorter: F64, extent: F64) {
  require is_moderate(extent), 1e-12 <= scale <= 1e12, 1e-12 <= shorter <= 1e12
  require extent * 3e-8 <= shorter * scale
  require a.abs() <= extent * 7.0, b.abs() <= extent * 7.0, a <= b + extent * 2e-13 * 2.5

  claim extent / scale <= shorter * 3.4e7
  claim (a / scale).abs() <= shorter * 3e8 and (b / scale).abs() <= shorter * 3e8
  claim a / scale <= b / scale + shorter * 5e-5
}

pub proof fn centering_keeps_order(
  a: F64,
  b: F64,
  side: F64,
  shorter: F64,
  margin: F64,
  tolerance: F64,
) {
  require 1e-12 <= shorter <= side <= 1e12, side <= shorter * 4e7, 0.0 <= margin <= shorter
  require 0.0 <= tolerance <= shorter * 1.1e-6
  require a.abs() <= shorter * 3e8, b.abs() <= shorter * 3e8, a <= b + shorter * 5e-5

  claim if b + side / 2.0 <= side - (margin - tolerance) {
    a + side / 2.0 <= side - (margin - shorter * 1e-4)
  }

  claim if margin - tolerance <= a + side / 2.0 { margin - shorter * 1e-4 <= b + side / 2.0 }
}

proof fn differences_are_near(a: F64, b: F64, from: F64, to: F64, limit: F64, gap: F64) {
  require 1e-25 <= limit <= 1e36, 1e-50 <= gap <= limit
  require a.abs() <= limit, b.abs() <= limit, from.abs() <= limit, to.abs() <= limit
  require (a - from).abs() <= gap, (b - to).abs() <= gap

  claim ((b - a) - (to - from)).abs() <= gap * 2.01 + limit * 2e-15
}

proof fn sums_are_near(a: F64, b: F64, from: F64, to: F64, limit: F64, first: F64, second: F64) {
  require 1e-25 <= limit <= 1e36, 1e-50 <= first <= limit, 1e-50 <= second <= limit
  require a.abs() <= limit, b.abs() <= limit, from.abs() <= limit, to.abs() <= limit
  require (a - from).abs() <= first, (b - to).abs() <= second

  claim ((a + b) - (from + to)).abs() <= (first + second) * 1.01 + limit * 1.5e-15
}

proof fn errors_add_up(a: F64, b: F64, c: F64, limit: F64, first: F64, second: F64) {
  require 1e-25 <= limit <= 1e37, 1e-50 <= first <= limit, 1e-50 <= second <= limit
  require a.abs() <= limit, b.abs() <= limit, c.abs() <= limit
  require (a - b).abs() <= first, (b - c).abs() <= second

  claim (a - c).abs() <= (first + second) * 1.001 + limit * 1e-15
}

proof fn scaling_keeps_near(factor: F64, a: F64, b: F64, limit: F64, gap: F64) {
  require 1e-25 <= limit <= 1e36, 1e-45 <= gap <= limit
  require factor.abs() <= 1.001, a.abs() <= limit, b.abs() <= limit, (a - b).abs() <= gap

  claim (factor * a - factor * b).abs() <= gap * 1.01 + limit * 1.1e-15

  scaling_distributes(factor, a, b, limit)
  scaling_keeps_small(factor, a - b, gap)
}

proof fn scaling_distributes(factor: F64, a: F64, b: F64, limit: F64) {
  require 1e-25 <= limit <= 1e36, factor.abs() <= 1.001, a.abs() <= limit, b.abs() <= limit

  claim (factor * a - factor * b - factor * (a - b)).abs() <= limit * 1e-15
}

proof fn scaling_keeps_small(factor: F64, a: F64, limit: F64) {
  require 1e-45 <= limit <= 1e36, factor.abs() <= 1.001, a.abs() <= limit

  claim (factor * a).abs() <= limit * 1.002
}

// A request whose tolerance is over a millionth of the room on a page is refused.
pub proof fn tolerance_is_small(shorter: F64, longer: F64, margin: F64, scale: F64, extent: F64) {
  require 1e-12 <= shorter <= longer <= 1e12, 1e-12 <= scale <= 1e12, 0.0 <= margin * 2.0 < shorter
  require longer * scale <= extent, extent * 4e-15 * 8.0 <= (shorter - margin * 2.0) * scale * 1e-6

  claim is_moderate(extent) and extent * 3e-8 <= shorter * scale
  claim longer <= shorter * 4e7 by { scale_cancels(shorter, longer, scale, extent) }
  claim 0.0 <= extent * 4e-15 * 8.0 / scale <= shorter * 1.1e-6
}

proof fn scale_cancels(shorter: F64, longer: F64, scale: F64, extent: F64) {
  require 1e-12 <= shorter <= longer <= 1e12, 1e-12 <= scale <= 1e12, is_moderate(extent)
  require longer * scale <= extent, extent * 3e-8 <= shorter * scale

  claim longer <= shorter * 4e7

  prove longer <= extent / scale * 1.001
}

pub proof fn half_is_less(half: F64, whole: F64) {
  require 1e-12 <= whole <= 1e12, 0.0 <= half, half * 2.0 < whole

  claim half <= whole and 0.0 <= half * 2.0
}

pub proof fn overlap_leaves_no_gap(end: F64, start: F64, overlap: F64) {
  require end - start >= overlap, overlap >= 0.0

  claim start <= end
}

pub proof fn lost_step_is_short(so_far: F64, step: F64, extent: F64) {
  require is_moderate(extent), 0.0 <= so_far <= extent, step >= 0.0, not (so_far + step > so_far)

  claim step <= extent * 3e-16
}

pub proof fn fractions_rise(start: F64, earlier: F64, later: F64, end: F64) {
  require 0.0 <= start <= earlier <= later < end <= 1e35

  claim 0.0 <= (earlier - start) / (end - start) <= (later - start) / (end - start) <= 1.0
  claim if earlier == start { (earlier - start) / (end - start) == 0.0 }
}
