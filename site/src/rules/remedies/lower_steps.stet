// The remedy by steps for headings that don't fit.
import ../design { Design, Width }
import ../headings { Headings }
import ../roles { Role, Step, Steps }

must not panic

// The ratios stay. Each level gets the highest step that it may have, of those on which its
// headings fit.
pub spec fn goes_no_further(chosen: Design, after: Design, measured: Headings) -> Bool {
  (after.narrow, after.wide) == (chosen.narrow, chosen.wide) and every role: Role {
    if role.is_heading() {
      highest = highest_allowed(role, chosen.steps, after.steps)
      is_highest_to_fit(after.steps.step(role), highest, chosen, measured, role)
    }
  }
}

spec fn highest_allowed(role: Role, before: Steps, after: Steps) -> Int {
  if role == :h1 { return before.h1 }
  above = Role.all[Int(role) - 1]
  gap = if before.step(above) == before.step(role) { 0 } else { 1 }
  min(before.step(role), after.step(above) - gap)
}

spec fn is_highest_to_fit(
  step: Step,
  highest: Int,
  chosen: Design,
  measured: Headings,
  role: Role,
) -> Bool {
  step <= highest and every tried: Step {
    if step < tried <= highest { not fits_on_step(chosen, measured, role, tried) }
  }
}

pub fn propose(chosen: Design, measured: Headings) -> Design? {
  claim if result is some(after) { goes_no_further(chosen, after, measured) }

  own = chosen.steps
  h1 = try fitting_step(chosen, measured, :h1, own.h1)
  h2 = try fitting_step(chosen, measured, :h2, highest_below(h1, own.h1, own.h2))
  h3 = try fitting_step(chosen, measured, :h3, highest_below(h2, own.h2, own.h3))
  h4 = try fitting_step(chosen, measured, :h4, highest_below(h3, own.h3, own.h4))
  h5 = try fitting_step(chosen, measured, :h5, highest_below(h4, own.h4, own.h5))
  h6 = try fitting_step(chosen, measured, :h6, highest_below(h5, own.h5, own.h6))
  Design { ..chosen, steps: Steps { ..own, h1, h2, h3, h4, h5, h6 } }
}

// A level stays below the one above it, or no higher if they shared a step.
fn highest_below(above: Step, above_before: Step, own: Step) -> Int {
  min(own, if own == above_before { above } else { above - 1 })
}

// The first step from `highest` down at which a level's headings fit across the range.
fn fitting_step(chosen: Design, measured: Headings, role: Role, highest: Int) -> Step? {
  claim if result is some(found) { is_highest_to_fit(found, highest, chosen, measured, role) }

  var step = try Step.of(highest)
  while not fits_on_step(chosen, measured, role, step) { step = try Step.of(step - 1) }

  step
}

fn fits_on_step(chosen: Design, measured: Headings, role: Role, step: Step) -> Bool {
  claim result == every width: Width {
    if chosen.narrow.width <= width <= chosen.wide.width {
      measured.level_fits(Design { ..chosen, steps: chosen.steps.moved(role, step) }, role, width)
    }
  }

  trial = Design { ..chosen, steps: chosen.steps.moved(role, step) }
  for width in chosen.narrow.width..=chosen.wide.width {
    if not measured.level_fits(trial, role, width) { return false }
  }

  true
}
