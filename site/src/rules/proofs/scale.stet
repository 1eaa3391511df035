part of scale

// A line that's under another at both ends is under it all the way.
proof fn lines_never_cross(
  design: Design,
  width: Width,
  low: (TextSize, TextSize),
  high: (TextSize, TextSize),
) {
  require low.0 <= high.0 and low.1 <= high.1
  claim blend(design, width, low.0, low.1) <= blend(design, width, high.0, high.1)
}

proof fn steps_never_shrink(screen: Screen, low: Step, high: Step) {
  require low <= high
  decreases high - low
  claim unrounded_size(screen, low) <= unrounded_size(screen, high)

  if low < high { steps_never_shrink(screen, low, high - 1) }
}

// Each step drops less than a unit, and a step up may double what was dropped before it.
spec fn most_dropped(step: Int) -> Int {
  if step > 0 { Int(2).power(step) - 1 } else { -step }
}

spec fn falls_short(units: Int, ideal: Fraction, by_at_most: Int) -> Bool {
  ideal.bottom > 0 and units * ideal.bottom <= ideal.top <= (units + by_at_most) * ideal.bottom
}

proof fn little_is_dropped(screen: Screen, step: Step) {
  decreases max(step, -step)
  claim falls_short(
    unrounded_size(screen, step).units,
    ideal_size(screen, step),
    most_dropped(step),
  )

  if step == 0 { return }
  before = if step > 0 { step - 1 } else { step + 1 }
  ratio = screen.ratio.units
  little_is_dropped(screen, before)
  one_step_drops_little(
    unrounded_size(screen, before).units,
    ideal_size(screen, before),
    if step > 0 {
      Fraction { top: ratio, bottom: 1000 }
    } else {
      Fraction { top: 1000, bottom: ratio }
    },
    most_dropped(before),
    most_dropped(step),
  )
}

proof fn one_step_drops_little(
  units: Int,
  ideal: Fraction,
  factor: Fraction,
  before: Int,
  after: Int,
) {
  require units >= 0 and factor.top > 0 and factor.bottom > 0
  require falls_short(units, ideal, before) and before * factor.top <= (after - 1) * factor.bottom

  spec next = units * factor.top / factor.bottom
  claim falls_short(
    next,
    Fraction { top: ideal.top * factor.top, bottom: ideal.bottom * factor.bottom },
    after,
  )

  mul_monotonic(next * factor.bottom, units * factor.top, ideal.bottom)
}
