// The remedy for a collapse: separate steps, and higher ratios.
import ../design { Design, Ratio, Screen, Width }
import ../roles { Steps }
import ../trouble
import ./ratio_trial { with_ratio }

must not panic

// A ratio is raised only to the first step of 0.005 that clears the collapse on its own screen.
pub spec fn goes_no_further(chosen: Design, after: Design) -> Bool {
  is_first_to_clear(after, after.narrow, chosen.narrow.ratio)
    and is_first_to_clear(after, after.wide, chosen.wide.ratio)
}

// Whether this screen's ratio is some steps up from `start`, and each earlier one has a collapse.
spec fn is_first_to_clear(chosen: Design, screen: Screen, start: Ratio) -> Bool {
  screen.ratio >= start and (screen.ratio - start).units % 5 == 0 and every ratio: Ratio {
    if start <= ratio < screen.ratio and (ratio - start).units % 5 == 0 {
      lower = Screen { ..screen, ratio }
      trial = if screen == chosen.narrow {
        Design { ..chosen, narrow: lower }
      } else {
        Design { ..chosen, wide: lower }
      }

      trouble.has_collapse(trial, screen.width)
    }
  }
}

pub fn propose(chosen: Design) -> Design? {
  claim if result is some(after) { goes_no_further(chosen, after) }

  var mended = Design { ..chosen, steps: try separate_steps(chosen) }
  narrow = try least_ratio(mended, mended.narrow.width, mended.narrow.ratio)
  wide = try least_ratio(mended, mended.wide.width, mended.wide.ratio)
  mended.narrow.ratio = narrow
  mended.wide.ratio = wide
  mended
}

// No ratio can part two headings that share a step, so the higher one is moved up.
fn separate_steps(chosen: Design) -> Steps? {
  var steps = chosen.steps
  for pair in reverse trouble.compared_pairs(chosen) {
    if steps.step(pair.higher) == steps.step(pair.lower) {
      steps = steps.moved(pair.higher, try roles.Step.of(steps.step(pair.lower) + 1))
    }
  }

  steps
}

// The first ratio from `start` up that keeps the headings apart at one end of the range.
fn least_ratio(chosen: Design, end: Width, start: Ratio) -> Ratio? {
  var ratio = start
  while trouble.has_collapse(with_ratio(chosen, ratio), end) {
    invariant ratio >= start and (ratio - start).units % 5 == 0
    invariant every tried: Ratio {
      if start <= tried < ratio and (tried - start).units % 5 == 0 {
        trouble.has_collapse(with_ratio(chosen, tried), end)
      }
    }

    ratio = try Ratio.of(ratio + 0.005)
  }

  ratio
}
