part of scale

// A line that's under another at both ends is under it all the way.
proof fn lines_never_cross(
  design: Design,
  width: Width,
  low: (TextSize, TextSize),
  high: (TextSize, TextSize),
) {
  require low.0 <= high.0 and low.1 <= high.1
  claim blend(design, width, low.0, low.1) <= blend(design, width, high.0, high.1)
}

proof fn steps_never_shrink(screen: Screen, low: Step, high: Step) {
  require low <= high
  decreases high - low
  claim unrounded_size(screen, low) <= unrounded_size(screen, high)

  if low < high { steps_never_shrink(screen, low, high - 1) }
}

// Whether one size is this many percent larger than another, or within `slack` units of that.
spec fn exceeds(high: Pixels, low: Pixels, percent: Int, slack: Int) -> Bool {
  (high.units + slack) * 100 >= low.units * (100 + percent)
}

// Rounding takes up to 5,000 units off the higher size. It adds as many to the lower, which counts
// up to one and a half times.
proof fn screen_keeps_its_gap(screen: Screen, low: Step, high: Step, gap: Percent) {
  require low < high and screen.ratio.units >= 1000 + 10 * gap
  claim exceeds(step_size(screen, high), step_size(screen, low), gap, 12_501)

  steps_never_shrink(screen, low + 1, high)
  prove exceeds(unrounded_size(screen, low + 1), unrounded_size(screen, low), gap, 1)
}

proof fn lines_keep_their_gap(
  design: Design,
  width: Width,
  low: (TextSize, TextSize),
  high: (TextSize, TextSize),
  gap: Percent,
) {
  require exceeds(high.0, low.0, gap, 12_501) and exceeds(high.1, low.1, gap, 12_501)
  claim exceeds(
    blend(design, width, high.0, high.1),
    blend(design, width, low.0, low.1),
    gap,
    12_502,
  )

  span = design.wide.width - design.narrow.width
  covered = (width - design.narrow.width).clamp(0, span)

  // Each end keeps its gap when it's weighted, and so their sum does.
  mul_monotonic(low.0.units * (100 + gap), (high.0.units + 12_501) * 100, span - covered)
  mul_monotonic(low.1.units * (100 + gap), (high.1.units + 12_501) * 100, covered)
  shares_keep_their_gap(
    low.0.units * (span - covered) + low.1.units * covered,
    high.0.units * (span - covered) + high.1.units * covered,
    span,
    gap,
  )
}

proof fn shares_keep_their_gap(low: Int, high: Int, parts: Int, gap: Percent) {
  require low >= 0 and high >= 0 and parts > 0
  require (high + 12_501 * parts) * 100 >= low * (100 + gap)
  claim (high / parts + 12_502) * 100 >= low / parts * (100 + gap)
}

// Each step drops less than a unit, and a step up may double what was dropped before it.
spec fn most_dropped(step: Int) -> Int {
  if step > 0 { Int(2).power(step) - 1 } else { -step }
}

spec fn falls_short(units: Int, ideal: Fraction, by_at_most: Int) -> Bool {
  ideal.bottom > 0 and units * ideal.bottom <= ideal.top <= (units + by_at_most) * ideal.bottom
}

proof fn little_is_dropped(screen: Screen, step: Step) {
  decreases max(step, -step)
  claim falls_short(
    unrounded_size(screen, step).units,
    ideal_size(screen, step),
    most_dropped(step),
  )

  if step == 0 { return }
  before = if step > 0 { step - 1 } else { step + 1 }
  ratio = screen.ratio.units
  little_is_dropped(screen, before)
  one_step_drops_little(
    unrounded_size(screen, before).units,
    ideal_size(screen, before),
    if step > 0 {
      Fraction { top: ratio, bottom: 1000 }
    } else {
      Fraction { top: 1000, bottom: ratio }
    },
    most_dropped(before),
    most_dropped(step),
  )
}

proof fn one_step_drops_little(
  units: Int,
  ideal: Fraction,
  factor: Fraction,
  before: Int,
  after: Int,
) {
  require units >= 0 and factor.top > 0 and factor.bottom > 0
  require falls_short(units, ideal, before) and before * factor.top <= (after - 1) * factor.bottom

  spec next = units * factor.top / factor.bottom
  claim falls_short(
    next,
    Fraction { top: ideal.top * factor.top, bottom: ideal.bottom * factor.bottom },
    after,
  )

  mul_monotonic(next * factor.bottom, units * factor.top, ideal.bottom)
}
