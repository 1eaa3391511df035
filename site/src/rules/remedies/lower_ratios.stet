// The remedy by ratio for headings that don't fit.
import ../design { Design, Ratio, Screen }
import ../headings { Headings }
import ./ratio_trial { with_ratio }

must not panic

// The steps stay. A ratio is lowered only to the first step of 0.005 at which all the headings fit
// on its screen.
pub spec fn goes_no_further(chosen: Design, after: Design, measured: Headings) -> Bool {
  after.steps == chosen.steps
    and is_first_to_fit(after.narrow.ratio, chosen, measured, chosen.narrow)
    and is_first_to_fit(after.wide.ratio, chosen, measured, chosen.wide)
}

// Whether this ratio is some steps down from the screen's own, and no earlier one fits.
spec fn is_first_to_fit(ratio: Ratio, chosen: Design, measured: Headings, screen: Screen) -> Bool {
  ratio <= screen.ratio and (screen.ratio - ratio).units % 5 == 0 and every tried: Ratio {
    if ratio < tried <= screen.ratio and (screen.ratio - tried).units % 5 == 0 {
      not measured.all_fit(with_ratio(chosen, tried), screen.width)
    }
  }
}

pub fn propose(chosen: Design, measured: Headings) -> Design? {
  claim if result is some(after) { goes_no_further(chosen, after, measured) }

  var mended = chosen
  mended.narrow.ratio = try fitting_ratio(chosen, measured, chosen.narrow)
  mended.wide.ratio = try fitting_ratio(chosen, measured, chosen.wide)
  mended
}

// The first ratio from this screen's own down at which all the headings fit on it.
fn fitting_ratio(chosen: Design, measured: Headings, screen: Screen) -> Ratio? {
  claim if result is some(found) { is_first_to_fit(found, chosen, measured, screen) }

  var ratio = screen.ratio
  while not measured.all_fit(with_ratio(chosen, ratio), screen.width) {
    ratio = try Ratio.of(ratio - 0.005)
  }

  ratio
}
