// The remedy for long lines.
import ../design { Design, Width }
import ../lines
import ../pixels
import ../scale
import ../trouble { Measures }

must not panic

// The column is the widest ten of pixels that the longest line allowed would fill, wherever lines
// run long.
pub spec fn goes_no_further(chosen: Design, after: Design, measures: Measures) -> Bool {
  after.widest_column % 10 == 0
    and is_filled(after.widest_column, chosen, measures)
    and (after.widest_column + 10 > chosen.widest_column
      or not is_filled(after.widest_column + 10, chosen, measures))
}

// Whether the longest line allowed would fill this column, at each width where lines run long.
spec fn is_filled(column: Int, chosen: Design, measures: Measures) -> Bool {
  every width: Width {
    if chosen.narrow.width <= width <= chosen.wide.width
        and trouble.occurs(:long_lines, chosen, measures, width) {
      size = scale.size_at(chosen, :body, width)
      column * 1_000_000_000 <= chosen.limits.longest_line * size.units * measures.character.units
    }
  }
}

pub fn propose(chosen: Design, measures: Measures) -> Design? {
  claim if result is some(after) { goes_no_further(chosen, after, measures) }

  var widest = pixels.whole(chosen.widest_column)
  for width in chosen.narrow.width..=chosen.wide.width {
    invariant every earlier: Width {
      if chosen.narrow.width <= earlier < width
          and trouble.occurs(:long_lines, chosen, measures, earlier) {
        widest <= lines.limit_at(chosen, measures.character, earlier)
      }
    }

    invariant widest == pixels.whole(chosen.widest_column) or any earlier: Width {
      chosen.narrow.width <= earlier < width
        and trouble.occurs(:long_lines, chosen, measures, earlier)
        and widest == lines.limit_at(chosen, measures.character, earlier)
    }

    if trouble.occurs(:long_lines, chosen, measures, width) {
      widest = min(widest, lines.limit_at(chosen, measures.character, width))
    }
  }

  Design { ..chosen, widest_column: try Width.of(widest.to_int(:floor) / 10 * 10) }
}
