// Changes that would clear a kind of trouble. A search proposes one, and it's only offered if it
// works at every width in the range.
import ./design { Design, Ratio, Screen, Width }
import ./headings { Headings }
import ./lines
import ./pixels
import ./roles { Role, Step, Steps }
import ./scale
import ./trouble { Finding, Measures, Trouble }

must not panic

table Method      | clears: Trouble {
  open_headings   | :collapse
  lower_ratios    | :misfit
  lower_steps     | :misfit
  narrower_column | :long_lines
}

// `warnings` has the widths that it would newly mark.
pub data Remedy { label: Text, mended: Design, warnings: List<Finding> }

pub fn remedies_for(kind: Trouble, chosen: Design, measures: Measures) -> List<Remedy> {
  // So all that's claimed of `remedy_by` holds of each one that's offered.
  claim every remedy in result {
    any method: Method {
      method.clears == kind and remedy_by(method, chosen, measures) == remedy
    }
  }

  claim terminates

  Method.all.filter(it => it.clears == kind).filter_map(it => remedy_by(it, chosen, measures))
}

fn remedy_by(method: Method, chosen: Design, measures: Measures) -> Remedy? {
  claim if result is some(remedy) {
    every width: Width {
      not (chosen.narrow.width <= width <= chosen.wide.width
        and trouble.occurs(method.clears, remedy.mended, measures, width))
    }
  }

  // It never gets there by lowering the designer's standards.
  claim if result is some(remedy) {
    remedy.mended.limits == chosen.limits and remedy.mended.minimum == chosen.minimum
  }

  // Largest H1 stays as the designer left it.
  claim if result is some(remedy) { remedy.mended.largest_h1 == chosen.largest_h1 }

  // It doesn't move the range away from the trouble.
  claim if result is some(remedy) {
    remedy.mended.narrow.width == chosen.narrow.width
      and remedy.mended.wide.width == chosen.wide.width
  }

  // It changes only what its label can name: the column, or the headings' steps and the ratios.
  claim if result is some(Remedy { mended: after, .. }) {
    if method == :narrower_column {
      after == Design { ..chosen, widest_column: after.widest_column }
    } else {
      after == Design { ..chosen, narrow: after.narrow, wide: after.wide, steps: after.steps }
        and (after.narrow.base, after.wide.base) == (chosen.narrow.base, chosen.wide.base)
        and (after.steps.body, after.steps.caption) == (chosen.steps.body, chosen.steps.caption)
    }
  }

  // A ratio is raised only to the first step of 0.005 that clears the collapse on its own screen.
  claim if method == :open_headings and result is some(Remedy { mended: after, .. }) {
    is_first_to_clear(after, after.narrow, chosen.narrow.ratio)
      and is_first_to_clear(after, after.wide, chosen.wide.ratio)
  }

  // The column is the widest ten of pixels that the longest line allowed would fill, wherever lines
  // run long.
  claim if method == :narrower_column and result is some(Remedy { mended: after, .. }) {
    after.widest_column % 10 == 0
      and is_filled(after.widest_column, chosen, measures)
      and (after.widest_column + 10 > chosen.widest_column
        or not is_filled(after.widest_column + 10, chosen, measures))
  }

  // Lowering the ratios leaves the steps, and lowering the steps leaves the ratios.
  claim if result is some(Remedy { mended: after, .. }) {
    (method != :lower_ratios or after.steps == chosen.steps)
      and (method != :lower_steps or (after.narrow, after.wide) == (chosen.narrow, chosen.wide))
  }

  // A ratio is lowered only to the first step of 0.005 at which all the headings fit on its screen.
  claim if method == :lower_ratios and result is some(Remedy { mended: after, .. }) {
    is_first_to_fit(after.narrow.ratio, chosen, measures.headings, chosen.narrow)
      and is_first_to_fit(after.wide.ratio, chosen, measures.headings, chosen.wide)
  }

  // Each level gets the highest step that it may have, of those on which its headings fit.
  claim if method == :lower_steps and result is some(Remedy { mended: after, .. }) {
    every role: Role {
      if role.is_heading() {
        is_highest_to_fit(
          after.steps.step(role),
          highest_allowed(role, chosen.steps, after.steps),
          chosen,
          measures.headings,
          role,
        )
      }
    }
  }

  // Afterward, the ruler newly marks just the widths that it warned of.
  claim if result is some(remedy) {
    every kind: Trouble {
      every width: Width {
        trouble.marks(remedy.warnings, kind, width)
          == (trouble.marks(trouble.findings(remedy.mended, measures), kind, width)
            and not trouble.marks(trouble.findings(chosen, measures), kind, width))
      }
    }
  }

  // The page waits for this search at every change.
  claim terminates

  mended = try match method {
    :open_headings => with_open_headings(chosen)
    :lower_ratios => with_lower_ratios(chosen, measures.headings)
    :lower_steps => with_lower_steps(chosen, measures.headings)
    :narrower_column => with_narrower_column(chosen, measures)
  }

  if not trouble.spans_with(method.clears, mended, measures).is_empty() { return none }
  warnings = trouble.brought_on(chosen, mended, measures)
  Remedy { label: describe_change(method, chosen, mended), mended, warnings }
}

// Whether this screen's ratio is some steps up from `start`, and each earlier one has a collapse.
spec fn is_first_to_clear(chosen: Design, screen: Screen, start: Ratio) -> Bool {
  screen.ratio >= start and (screen.ratio - start).units % 5 == 0 and every ratio: Ratio {
    if start <= ratio < screen.ratio and (ratio - start).units % 5 == 0 {
      lower = Screen { ..screen, ratio }
      trial = if screen == chosen.narrow {
        Design { ..chosen, narrow: lower }
      } else {
        Design { ..chosen, wide: lower }
      }

      trouble.has_collapse(trial, screen.width)
    }
  }
}

// Whether this ratio is some steps down from the screen's own, and no earlier one fits.
spec fn is_first_to_fit(ratio: Ratio, chosen: Design, measured: Headings, screen: Screen) -> Bool {
  ratio <= screen.ratio and (screen.ratio - ratio).units % 5 == 0 and every tried: Ratio {
    if ratio < tried <= screen.ratio and (screen.ratio - tried).units % 5 == 0 {
      not measured.all_fit(with_ratio(chosen, tried), screen.width)
    }
  }
}

spec fn highest_allowed(role: Role, before: Steps, after: Steps) -> Int {
  if role == :h1 { return before.h1 }
  above = Role.all[Int(role) - 1]
  gap = if before.step(above) == before.step(role) { 0 } else { 1 }
  min(before.step(role), after.step(above) - gap)
}

spec fn is_highest_to_fit(
  step: Step,
  highest: Int,
  chosen: Design,
  measured: Headings,
  role: Role,
) -> Bool {
  step <= highest and every tried: Step {
    if step < tried <= highest { not fits_on_step(chosen, measured, role, tried) }
  }
}

// Whether the longest line allowed would fill this column, at each width where lines run long.
spec fn is_filled(column: Int, chosen: Design, measures: Measures) -> Bool {
  every width: Width {
    if chosen.narrow.width <= width <= chosen.wide.width
        and trouble.occurs(:long_lines, chosen, measures, width) {
      size = scale.size_at(chosen, :body, width)
      column * 1_000_000_000 <= chosen.limits.longest_line * size.units * measures.character.units
    }
  }
}

fn with_open_headings(chosen: Design) -> Design? {
  claim if result is some(after) {
    is_first_to_clear(after, after.narrow, chosen.narrow.ratio)
      and is_first_to_clear(after, after.wide, chosen.wide.ratio)
  }

  var mended = Design { ..chosen, steps: try separate_steps(chosen) }
  narrow = try least_ratio(mended, mended.narrow.width, mended.narrow.ratio)
  wide = try least_ratio(mended, mended.wide.width, mended.wide.ratio)
  mended.narrow.ratio = narrow
  mended.wide.ratio = wide
  mended
}

// No ratio can part two headings that share a step, so the higher one is moved up.
fn separate_steps(chosen: Design) -> Steps? {
  var steps = chosen.steps
  for pair in reverse trouble.compared_pairs(chosen) {
    if steps.step(pair.higher) == steps.step(pair.lower) {
      steps = steps.moved(pair.higher, try roles.Step.of(steps.step(pair.lower) + 1))
    }
  }

  steps
}

// The first ratio from `start` up that keeps the headings apart at one end of the range.
fn least_ratio(chosen: Design, end: Width, start: Ratio) -> Ratio? {
  var ratio = start
  while trouble.has_collapse(with_ratio(chosen, ratio), end) {
    invariant ratio >= start and (ratio - start).units % 5 == 0
    invariant every tried: Ratio {
      if start <= tried < ratio and (tried - start).units % 5 == 0 {
        trouble.has_collapse(with_ratio(chosen, tried), end)
      }
    }

    ratio = try Ratio.of(ratio + 0.005)
  }

  ratio
}

fn with_ratio(chosen: Design, ratio: Ratio) -> Design {
  Design {
    ..chosen,
    narrow: Screen { ..chosen.narrow, ratio },
    wide: Screen { ..chosen.wide, ratio },
  }
}

fn with_lower_ratios(chosen: Design, measured: Headings) -> Design? {
  var mended = chosen
  mended.narrow.ratio = try fitting_ratio(chosen, measured, chosen.narrow)
  mended.wide.ratio = try fitting_ratio(chosen, measured, chosen.wide)
  mended
}

// The first ratio from this screen's own down at which all the headings fit on it.
fn fitting_ratio(chosen: Design, measured: Headings, screen: Screen) -> Ratio? {
  claim if result is some(found) { is_first_to_fit(found, chosen, measured, screen) }

  var ratio = screen.ratio
  while not measured.all_fit(with_ratio(chosen, ratio), screen.width) {
    ratio = try Ratio.of(ratio - 0.005)
  }

  ratio
}

fn with_lower_steps(chosen: Design, measured: Headings) -> Design? {
  own = chosen.steps
  h1 = try fitting_step(chosen, measured, :h1, own.h1)
  h2 = try fitting_step(chosen, measured, :h2, highest_below(h1, own.h1, own.h2))
  h3 = try fitting_step(chosen, measured, :h3, highest_below(h2, own.h2, own.h3))
  h4 = try fitting_step(chosen, measured, :h4, highest_below(h3, own.h3, own.h4))
  h5 = try fitting_step(chosen, measured, :h5, highest_below(h4, own.h4, own.h5))
  h6 = try fitting_step(chosen, measured, :h6, highest_below(h5, own.h5, own.h6))
  Design { ..chosen, steps: Steps { ..own, h1, h2, h3, h4, h5, h6 } }
}

// A level stays below the one above it, or no higher if they shared a step.
fn highest_below(above: Step, above_before: Step, own: Step) -> Int {
  min(own, if own == above_before { above } else { above - 1 })
}

// The first step from `highest` down at which a level's headings fit across the range.
fn fitting_step(chosen: Design, measured: Headings, role: Role, highest: Int) -> Step? {
  claim if result is some(found) { is_highest_to_fit(found, highest, chosen, measured, role) }

  var step = try Step.of(highest)
  while not fits_on_step(chosen, measured, role, step) { step = try Step.of(step - 1) }

  step
}

fn fits_on_step(chosen: Design, measured: Headings, role: Role, step: Step) -> Bool {
  claim result == every width: Width {
    if chosen.narrow.width <= width <= chosen.wide.width {
      measured.level_fits(Design { ..chosen, steps: chosen.steps.moved(role, step) }, role, width)
    }
  }

  trial = Design { ..chosen, steps: chosen.steps.moved(role, step) }
  for width in chosen.narrow.width..=chosen.wide.width {
    if not measured.level_fits(trial, role, width) { return false }
  }

  true
}

// The widest column, in tens of pixels, that's within the limit wherever lines now run long.
fn with_narrower_column(chosen: Design, measures: Measures) -> Design? {
  claim if result is some(after) {
    is_filled(after.widest_column, chosen, measures)
      and (after.widest_column + 10 > chosen.widest_column
        or not is_filled(after.widest_column + 10, chosen, measures))
  }

  var widest = pixels.whole(chosen.widest_column)
  for width in chosen.narrow.width..=chosen.wide.width {
    invariant every earlier: Width {
      if chosen.narrow.width <= earlier < width
          and trouble.occurs(:long_lines, chosen, measures, earlier) {
        widest <= lines.limit_at(chosen, measures.character, earlier)
      }
    }

    invariant widest == pixels.whole(chosen.widest_column) or any earlier: Width {
      chosen.narrow.width <= earlier < width
        and trouble.occurs(:long_lines, chosen, measures, earlier)
        and widest == lines.limit_at(chosen, measures.character, earlier)
    }

    if trouble.occurs(:long_lines, chosen, measures, width) {
      widest = min(widest, lines.limit_at(chosen, measures.character, width))
    }
  }

  Design { ..chosen, widest_column: try Width.of(widest.to_int(:floor) / 10 * 10) }
}

fn describe_change(method: Method, before: Design, after: Design) -> Text {
  if method == :lower_steps { return describe_steps(before.steps, after.steps) }
  var changes = List<Text>()
  if after.steps != before.steps { changes.push("the headings on separate steps") }
  if after.narrow.ratio != before.narrow.ratio {
    changes.push("the narrow ratio to {pixels.trimmed(after.narrow.ratio)}")
  }

  if after.wide.ratio != before.wide.ratio {
    changes.push("the wide ratio to {pixels.trimmed(after.wide.ratio)}")
  }

  if after.widest_column != before.widest_column {
    changes.push("the column to {after.widest_column} px")
  }

  "Set {changes.join(" and ")}"
}

// Such as "Set H1 to step 4, H2 to 3 and H6 to −1".
fn describe_steps(before: Steps, after: Steps) -> Text {
  moved = Role.all.filter(role => after.step(role) != before.step(role))
  var label = "Set"
  for i, role in moved {
    joint = if i == 0 { "" } else if i == moved.size - 1 { " and" } else { "," }
    step = "{after.step(role)}".replace("-", "−")
    label.add("{joint} {role.label} to {if i == 0 { "step " } else { "" }}{step}")
  }

  label
}
