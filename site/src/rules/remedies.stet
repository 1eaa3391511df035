// Changes that would clear a kind of trouble. A search proposes one, and it's only offered if it
// works at every width in the range.
import ./design { Design, Ratio, Width }
import ./lines { CharacterWidth }
import ./pixels
import ./roles { Steps }
import ./trouble { Trouble }

must not panic

pub data Remedy { label: Text, mended: Design }

pub fn remedy_for(kind: Trouble, chosen: Design, character: CharacterWidth) -> Remedy? {
  claim if result is some(remedy) {
    every width: Width {
      not (chosen.narrow.width <= width <= chosen.wide.width
        and trouble.occurs(kind, remedy.mended, character, width))
    }
  }

  // It never gets there by lowering the designer's standards.
  claim if result is some(remedy) {
    remedy.mended.limits == chosen.limits and remedy.mended.minimum == chosen.minimum
  }

  // Nor does it move the range away from the trouble.
  claim if result is some(remedy) {
    remedy.mended.narrow.width == chosen.narrow.width
      and remedy.mended.wide.width == chosen.wide.width
  }

  // It changes only what its label can name: the column, or the headings' steps and the ratios.
  claim if result is some(Remedy { mended: after, .. }) {
    if kind == :long_lines {
      after == Design { ..chosen, widest_column: after.widest_column }
    } else {
      after == Design { ..chosen, narrow: after.narrow, wide: after.wide, steps: after.steps }
        and (after.narrow.base, after.wide.base) == (chosen.narrow.base, chosen.wide.base)
        and (after.steps.body, after.steps.caption) == (chosen.steps.body, chosen.steps.caption)
    }
  }

  // The page waits for this search at every change.
  claim terminates

  mended = try match kind {
    :collapse => with_open_headings(chosen)
    :long_lines => with_narrower_column(chosen, character)
    :short_lines | :held => none
  }

  if not trouble.spans_with(kind, mended, character).is_empty() { return none }
  Remedy { label: describe_change(chosen, mended), mended }
}

fn with_open_headings(chosen: Design) -> Design? {
  var mended = Design { ..chosen, steps: try separate_steps(chosen) }
  narrow = try least_ratio(mended, mended.narrow.width, mended.narrow.ratio)
  wide = try least_ratio(mended, mended.wide.width, mended.wide.ratio)
  mended.narrow.ratio = narrow
  mended.wide.ratio = wide
  mended
}

// No ratio can part two headings that share a step, so the higher one is moved up.
fn separate_steps(chosen: Design) -> Steps? {
  var steps = chosen.steps
  for pair in reverse trouble.compared_pairs(chosen) {
    if steps.step(pair.higher) == steps.step(pair.lower) {
      steps = steps.moved(pair.higher, try roles.Step.of(steps.step(pair.lower) + 1))
    }
  }

  steps
}

// The first ratio from `start` up that keeps the headings apart at one end of the range.
fn least_ratio(chosen: Design, end: Width, start: Ratio) -> Ratio? {
  var trial = copy chosen, ratio = start
  loop {
    trial.narrow.ratio = ratio
    trial.wide.ratio = ratio
    if not trouble.has_collapse(trial, end) { return ratio }
    ratio = try Ratio.of(ratio + 0.005)
  }
}

// The widest column, in tens of pixels, that's within the limit wherever lines now run long.
fn with_narrower_column(chosen: Design, character: CharacterWidth) -> Design? {
  var widest = pixels.whole(chosen.widest_column)
  for width in chosen.narrow.width..=chosen.wide.width {
    if trouble.occurs(:long_lines, chosen, character, width) {
      widest = min(widest, lines.limit_at(chosen, character, width))
    }
  }

  Design { ..chosen, widest_column: try Width.of(widest.to_int(:floor) / 10 * 10) }
}

fn describe_change(before: Design, after: Design) -> Text {
  var changes = List<Text>()
  if after.steps != before.steps { changes.push("the headings on separate steps") }
  if after.narrow.ratio != before.narrow.ratio {
    changes.push("the narrow ratio to {pixels.trimmed(after.narrow.ratio)}")
  }

  if after.wide.ratio != before.wide.ratio {
    changes.push("the wide ratio to {pixels.trimmed(after.wide.ratio)}")
  }

  if after.widest_column != before.widest_column {
    changes.push("the column to {after.widest_column} px")
  }

  "Set {changes.join(" and ")}"
}
