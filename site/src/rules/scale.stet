// How large each kind of text is at each width.
import ./design { Design, Percent, Screen, Width }
import ./pixels { Pixels, TextSize }
import ./roles { Role, Step }

must not panic

part proofs/scale

// Rounding can leave a size short of a smaller one times their ratio. For ratios up to 1.5, it's by
// less than this. At the range's ends such a shortfall has four places, so the fifth avoids a tie.
pub const rounding_loss: Pixels = 0.01255

// The size of a role's text on a screen of this width.
pub fn size_at(design: Design, role: Role, width: Width) -> TextSize {
  claim result >= pixels.exactly(design.minimum)

  // The minimum and Largest H1 are all that take a size off the scale, and the minimum comes last.
  claim result.units == max(limited_size(design, role, width).units, design.minimum.units * 10_000)

  // No heading of any level is larger than Largest H1, unless the minimum is too.
  claim if role is not :body | :caption and design.largest_h1 is some(limit) {
    result <= pixels.exactly(max(limit, design.minimum))
  }

  max(limited_size(design, role, width), pixels.exactly(design.minimum))
}

// The size on the scale, or Largest H1 for a heading that would be larger.
pub fn limited_size(design: Design, role: Role, width: Width) -> TextSize {
  spec wanted = fluid_size(design, role, width).units
  claim if role is not :body | :caption and design.largest_h1 is some(limit) {
    result.units == if wanted > limit.units * 10_000 { limit.units * 10_000 } else { wanted }
  } else {
    result.units == wanted
  }

  size = fluid_size(design, role, width)
  limit = design.size_limit_of(role) else return size
  min(size, pixels.exactly(limit))
}

// The size that the scale asks for, before Largest H1 and the minimum are applied. It follows a
// straight line from the narrow screen to the wide one, and is level beyond them.
pub fn fluid_size(design: Design, role: Role, width: Width) -> TextSize {
  claim if width <= design.narrow.width {
    result == step_size(design.narrow, design.steps.step(role))
  }

  claim if width >= design.wide.width { result == step_size(design.wide, design.steps.step(role)) }

  // Between the screens, it has made the same share of its growth as the width has, to within a
  // millionth of a pixel.
  spec first = step_size(design.narrow, design.steps.step(role)).units
  spec last = step_size(design.wide, design.steps.step(role)).units
  spec range = design.wide.width - design.narrow.width
  claim if design.narrow.width <= width <= design.wide.width {
    -range < (result.units - first) * range - (last - first) * (width - design.narrow.width) <= 0
  }

  // So it never overshoots the size at either end.
  claim min(first, last) <= result.units <= max(first, last)

  step = design.steps.step(role)
  blend(design, width, step_size(design.narrow, step), step_size(design.wide, step))
}

fn blend(design: Design, width: Width, narrow: TextSize, wide: TextSize) -> TextSize {
  span = design.wide.width - design.narrow.width
  covered = (width - design.narrow.width).clamp(0, span)
  Pixels.units((narrow.units * (span - covered) + wide.units * covered) / span)
}

// A step's size is rounded to a hundredth of a pixel, so that the style rules can give it exactly.
pub fn step_size(screen: Screen, step: Step) -> TextSize {
  // It's the base times the ratio to the power of the step, to within 0.0053 px.
  spec ideal = ideal_size(screen, step)
  claim (result.units - 5300) * ideal.bottom < ideal.top < (result.units + 5300) * ideal.bottom
  claim result.units % 10_000 == 0

  proof little_is_dropped(screen, step)
  pixels.exactly(pixels.rounded(unrounded_size(screen, step)))
}

spec data Fraction { top: Int, bottom: Int }

// A step's size with no rounding at all, in millionths of a pixel.
spec fn ideal_size(screen: Screen, step: Int) -> Fraction {
  (base, ratio) = (screen.base.units * 10_000, screen.ratio.units)
  if step >= 0 {
    return Fraction { top: base * ratio.power(step), bottom: Int(1000).power(step) }
  }

  Fraction { top: base * Int(1000).power(-step), bottom: ratio.power(-step) }
}

fn unrounded_size(screen: Screen, step: Step) -> TextSize {
  decreases max(step, -step)
  claim result.units <= 40_000_000 * Int(2).power(step)

  if step == 0 { return pixels.exactly(screen.base) }
  if step > 0 {
    return Pixels.units(unrounded_size(screen, step - 1).units * screen.ratio.units / 1000)
  }

  Pixels.units(unrounded_size(screen, step + 1).units * 1000 / screen.ratio.units)
}

// A higher heading is never smaller than a lower one, at any width.
pub proof fn headings_keep_their_order(design: Design, higher: Role, lower: Role, width: Width) {
  require higher.outranks(lower)
  claim size_at(design, higher, width) >= size_at(design, lower, width)

  (high, low) = (design.steps.step(higher), design.steps.step(lower))
  steps_never_shrink(design.narrow, low, high)
  steps_never_shrink(design.wide, low, high)
  lines_never_cross(
    design,
    width,
    (step_size(design.narrow, low), step_size(design.wide, low)),
    (step_size(design.narrow, high), step_size(design.wide, high)),
  )
}

// If both ratios add this many percent, so does going up a step at any width, but for rounding.
pub proof fn steps_keep_their_gap(
  design: Design,
  higher: Role,
  lower: Role,
  width: Width,
  gap: Percent,
) {
  require min(design.narrow.ratio, design.wide.ratio).units >= 1000 + 10 * gap
  require design.steps.step(higher) > design.steps.step(lower)
  claim exceeds(
    fluid_size(design, higher, width),
    fluid_size(design, lower, width),
    gap,
    rounding_loss.units,
  )

  // It holds on both screens, and so on the straight line between them.
  (high, low) = (design.steps.step(higher), design.steps.step(lower))
  screen_keeps_its_gap(design.narrow, low, high, gap)
  screen_keeps_its_gap(design.wide, low, high, gap)
  lines_keep_their_gap(
    design,
    width,
    (step_size(design.narrow, low), step_size(design.wide, low)),
    (step_size(design.narrow, high), step_size(design.wide, high)),
    gap,
  )
}
