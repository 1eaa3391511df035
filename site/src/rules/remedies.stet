// Changes that would clear a kind of trouble. A search proposes one, and it's only offered if it
// works at every width in the range.
import ./design { Design, Ratio, Screen, Width }
import ./lines
import ./pixels
import ./roles { Steps }
import ./scale
import ./trouble { Measures, Trouble }

must not panic

pub data Remedy { label: Text, mended: Design }

pub fn remedy_for(kind: Trouble, chosen: Design, measures: Measures) -> Remedy? {
  claim if result is some(remedy) {
    every width: Width {
      not (chosen.narrow.width <= width <= chosen.wide.width
        and trouble.occurs(kind, remedy.mended, measures, width))
    }
  }

  // It never gets there by lowering the designer's standards.
  claim if result is some(remedy) {
    remedy.mended.limits == chosen.limits and remedy.mended.minimum == chosen.minimum
  }

  // Nor does it move the range away from the trouble.
  claim if result is some(remedy) {
    remedy.mended.narrow.width == chosen.narrow.width
      and remedy.mended.wide.width == chosen.wide.width
  }

  // It changes only what its label can name: the column, or the headings' steps and the ratios.
  claim if result is some(Remedy { mended: after, .. }) {
    if kind == :long_lines {
      after == Design { ..chosen, widest_column: after.widest_column }
    } else {
      after == Design { ..chosen, narrow: after.narrow, wide: after.wide, steps: after.steps }
        and (after.narrow.base, after.wide.base) == (chosen.narrow.base, chosen.wide.base)
        and (after.steps.body, after.steps.caption) == (chosen.steps.body, chosen.steps.caption)
    }
  }

  // A ratio is raised only to the first step of 0.005 that clears the collapse on its own screen.
  claim if kind == :collapse and result is some(Remedy { mended: after, .. }) {
    is_first_to_clear(after, after.narrow, chosen.narrow.ratio)
      and is_first_to_clear(after, after.wide, chosen.wide.ratio)
  }

  // The column is the widest ten of pixels that the longest line allowed would fill, wherever lines
  // run long.
  claim if kind == :long_lines and result is some(Remedy { mended: after, .. }) {
    after.widest_column % 10 == 0
      and is_filled(after.widest_column, chosen, measures)
      and (after.widest_column + 10 > chosen.widest_column
        or not is_filled(after.widest_column + 10, chosen, measures))
  }

  // The page waits for this search at every change.
  claim terminates

  mended = try match kind {
    :collapse => with_open_headings(chosen)
    :long_lines => with_narrower_column(chosen, measures)
    :misfit | :short_lines | :held => none
  }

  if not trouble.spans_with(kind, mended, measures).is_empty() { return none }
  Remedy { label: describe_change(chosen, mended), mended }
}

// Whether this screen's ratio is some steps up from `start`, and each earlier one has a collapse.
spec fn is_first_to_clear(chosen: Design, screen: Screen, start: Ratio) -> Bool {
  screen.ratio >= start and (screen.ratio - start).units % 5 == 0 and every ratio: Ratio {
    if start <= ratio < screen.ratio and (ratio - start).units % 5 == 0 {
      lower = Screen { ..screen, ratio }
      trial = if screen == chosen.narrow {
        Design { ..chosen, narrow: lower }
      } else {
        Design { ..chosen, wide: lower }
      }

      trouble.has_collapse(trial, screen.width)
    }
  }
}

// Whether the longest line allowed would fill this column, at each width where lines run long.
spec fn is_filled(column: Int, chosen: Design, measures: Measures) -> Bool {
  every width: Width {
    if chosen.narrow.width <= width <= chosen.wide.width
        and trouble.occurs(:long_lines, chosen, measures, width) {
      size = scale.size_at(chosen, :body, width)
      column * 1_000_000_000 <= chosen.limits.longest_line * size.units * measures.character.units
    }
  }
}

fn with_open_headings(chosen: Design) -> Design? {
  var mended = Design { ..chosen, steps: try separate_steps(chosen) }
  narrow = try least_ratio(mended, mended.narrow.width, mended.narrow.ratio)
  wide = try least_ratio(mended, mended.wide.width, mended.wide.ratio)
  mended.narrow.ratio = narrow
  mended.wide.ratio = wide
  mended
}

// No ratio can part two headings that share a step, so the higher one is moved up.
fn separate_steps(chosen: Design) -> Steps? {
  var steps = chosen.steps
  for pair in reverse trouble.compared_pairs(chosen) {
    if steps.step(pair.higher) == steps.step(pair.lower) {
      steps = steps.moved(pair.higher, try roles.Step.of(steps.step(pair.lower) + 1))
    }
  }

  steps
}

// The first ratio from `start` up that keeps the headings apart at one end of the range.
fn least_ratio(chosen: Design, end: Width, start: Ratio) -> Ratio? {
  var ratio = start
  while trouble.has_collapse(with_ratio(chosen, ratio), end) {
    invariant ratio >= start and (ratio - start).units % 5 == 0
    invariant every tried: Ratio {
      if start <= tried < ratio and (tried - start).units % 5 == 0 {
        trouble.has_collapse(with_ratio(chosen, tried), end)
      }
    }

    ratio = try Ratio.of(ratio + 0.005)
  }

  ratio
}

fn with_ratio(chosen: Design, ratio: Ratio) -> Design {
  Design {
    ..chosen,
    narrow: Screen { ..chosen.narrow, ratio },
    wide: Screen { ..chosen.wide, ratio },
  }
}

// The widest column, in tens of pixels, that's within the limit wherever lines now run long.
fn with_narrower_column(chosen: Design, measures: Measures) -> Design? {
  var widest = pixels.whole(chosen.widest_column)
  for width in chosen.narrow.width..=chosen.wide.width {
    invariant every earlier: Width {
      if chosen.narrow.width <= earlier < width
          and trouble.occurs(:long_lines, chosen, measures, earlier) {
        widest <= lines.limit_at(chosen, measures.character, earlier)
      }
    }

    invariant widest == pixels.whole(chosen.widest_column) or any earlier: Width {
      chosen.narrow.width <= earlier < width
        and trouble.occurs(:long_lines, chosen, measures, earlier)
        and widest == lines.limit_at(chosen, measures.character, earlier)
    }

    if trouble.occurs(:long_lines, chosen, measures, width) {
      widest = min(widest, lines.limit_at(chosen, measures.character, width))
    }
  }

  Design { ..chosen, widest_column: try Width.of(widest.to_int(:floor) / 10 * 10) }
}

fn describe_change(before: Design, after: Design) -> Text {
  var changes = List<Text>()
  if after.steps != before.steps { changes.push("the headings on separate steps") }
  if after.narrow.ratio != before.narrow.ratio {
    changes.push("the narrow ratio to {pixels.trimmed(after.narrow.ratio)}")
  }

  if after.wide.ratio != before.wide.ratio {
    changes.push("the wide ratio to {pixels.trimmed(after.wide.ratio)}")
  }

  if after.widest_column != before.widest_column {
    changes.push("the column to {after.widest_column} px")
  }

  "Set {changes.join(" and ")}"
}
