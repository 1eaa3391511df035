// How large each kind of text is at each width.
import ./design { Design, Screen, Width }
import ./pixels { Pixels, TextSize }
import ./roles { Role, Step }

must not panic

// The size of a role's text on a screen of this width.
pub fn size_at(design: Design, role: Role, width: Width) -> TextSize {
  claim result >= pixels.exactly(design.minimum)

  max(fluid_size(design, role, width), pixels.exactly(design.minimum))
}

// The size that the scale asks for, before the minimum is applied. It follows a straight line from
// the narrow screen to the wide one, and is level beyond them.
pub fn fluid_size(design: Design, role: Role, width: Width) -> TextSize {
  claim if width <= design.narrow.width {
    result == step_size(design.narrow, design.steps.step(role))
  }

  claim if width >= design.wide.width { result == step_size(design.wide, design.steps.step(role)) }

  step = design.steps.step(role)
  blend(design, width, step_size(design.narrow, step), step_size(design.wide, step))
}

fn blend(design: Design, width: Width, narrow: TextSize, wide: TextSize) -> TextSize {
  span = design.wide.width - design.narrow.width
  covered = (width - design.narrow.width).clamp(0, span)
  Pixels.units((narrow.units * (span - covered) + wide.units * covered) / span)
}

// A step's size is rounded to a hundredth of a pixel, so that the style rules can give it exactly.
pub fn step_size(screen: Screen, step: Step) -> TextSize {
  pixels.exactly(pixels.rounded(unrounded_size(screen, step)))
}

fn unrounded_size(screen: Screen, step: Step) -> TextSize {
  decreases max(step, -step)
  claim result.units <= 40_000_000 * Int(2).power(step)

  if step == 0 { return pixels.exactly(screen.base) }
  if step > 0 {
    return Pixels.units(unrounded_size(screen, step - 1).units * screen.ratio.units / 1000)
  }

  Pixels.units(unrounded_size(screen, step + 1).units * 1000 / screen.ratio.units)
}

// A higher heading is never smaller than a lower one, at any width.
pub proof fn headings_keep_their_order(design: Design, higher: Role, lower: Role, width: Width) {
  require higher.outranks(lower)
  claim size_at(design, higher, width) >= size_at(design, lower, width)

  (high, low) = (design.steps.step(higher), design.steps.step(lower))
  steps_never_shrink(design.narrow, low, high)
  steps_never_shrink(design.wide, low, high)
  lines_never_cross(
    design,
    width,
    (step_size(design.narrow, low), step_size(design.wide, low)),
    (step_size(design.narrow, high), step_size(design.wide, high)),
  )
}

// A line that's under another at both ends is under it all the way.
proof fn lines_never_cross(
  design: Design,
  width: Width,
  low: (TextSize, TextSize),
  high: (TextSize, TextSize),
) {
  require low.0 <= high.0 and low.1 <= high.1
  claim blend(design, width, low.0, low.1) <= blend(design, width, high.0, high.1)
}

proof fn steps_never_shrink(screen: Screen, low: Step, high: Step) {
  require low <= high
  decreases high - low
  claim unrounded_size(screen, low) <= unrounded_size(screen, high)

  if low < high { steps_never_shrink(screen, low, high - 1) }
}
