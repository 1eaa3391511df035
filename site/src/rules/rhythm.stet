// Line heights and the space between blocks, and how they snap to the baseline grid.
import ./design { Design, Gap, Leading, Rhythm, Width }
import ./pixels { Length, Pixels, TextSize }
import ./roles { Role }
import ./scale

must not panic

// Round numbers often give a length that's exactly between two grid lines, and a browser's floats
// could then go either way. The style rules add this too, so that such a tie always goes up.
// At the range's ends a length has four places, so with a fifth this makes no tie of its own there.
pub const tie_break: Pixels = 0.00105

// How one role's text is set at one width.
pub data Style { size: TextSize, line_height: Length, above: Length, below: Length }

pub fn style_at(design: Design, role: Role, width: Width) -> Style {
  spec unit = design.rhythm.grid_unit * 1_000_000
  claim result.size == scale.size_at(design, role, width)
  claim result.size.units >= design.minimum.units * 10_000
  claim if design.rhythm.has_grid { result.line_height.units % unit == 0 }
  claim if design.rhythm.has_grid {
    result.above.units % unit == 0 and result.below.units % unit == 0
  }

  // However coarse the grid is, it never squeezes a line to less than the size of its text.
  claim result.line_height >= result.size

  // Each length comes from the setting that the designer chose for it.
  spec chosen = design.rhythm
  claim if role is :body | :caption {
    follows_leading(chosen, result.line_height, result.size, chosen.body_leading)
      and result.above == 0
      and follows(chosen, result.below, result.size, chosen.below_paragraph)
  } else {
    follows_leading(chosen, result.line_height, result.size, chosen.heading_leading)
      and follows(chosen, result.above, result.size, chosen.above_heading)
      and follows(chosen, result.below, result.size, chosen.below_heading)
  }

  rhythm = design.rhythm
  size = scale.size_at(design, role, width)
  Style {
    size,
    line_height: line_height(rhythm, size, leading(rhythm, role)),
    above: snapped(rhythm, times(size, gap_above(rhythm, role))),
    below: snapped(rhythm, times(size, gap_below(rhythm, role))),
  }
}

// Whether a length is this multiple of a size. It's exact to a millionth of a pixel with the grid
// off. With it on, it's within half a unit, and what's within 0.00105 px of a tie has gone up.
spec fn follows(rhythm: Rhythm, length: Pixels, size: Pixels, multiple: Gap) -> Bool {
  excess = length.units - size.units * multiple.units / 100
  half = rhythm.grid_unit * 500_000
  if rhythm.has_grid { -half < excess - 1050 <= half } else { excess == 0 }
}

// On the grid, a line that would be no taller than its text goes up to the first unit that's
// taller.
spec fn follows_leading(rhythm: Rhythm, line: Pixels, size: Pixels, multiple: Leading) -> Bool {
  if not rhythm.has_grid { return follows(rhythm, line, size, multiple) }
  spare = line.units - size.units - 1050
  is_raised =
    spare <= rhythm.grid_unit * 1_000_000 and line.units * 100 > size.units * multiple.units
  spare > 0 and (follows(rhythm, line, size, multiple) or is_raised)
}

pub fn leading(rhythm: Rhythm, role: Role) -> Leading {
  if role.is_heading() { rhythm.heading_leading } else { rhythm.body_leading }
}

pub fn gap_above(rhythm: Rhythm, role: Role) -> Gap {
  if role.is_heading() { rhythm.above_heading } else { 0 }
}

pub fn gap_below(rhythm: Rhythm, role: Role) -> Gap {
  if role.is_heading() { rhythm.below_heading } else { rhythm.below_paragraph }
}

fn line_height(rhythm: Rhythm, size: TextSize, multiple: Leading) -> Length {
  claim result >= size

  wanted = times(size, multiple)
  if not rhythm.has_grid { return wanted }

  // Snapping takes off at most half a unit, so start at least that far above the text's size.
  snapped(rhythm, max(wanted, size + half_unit(rhythm)))
}

pub fn half_unit(rhythm: Rhythm) -> Pixels { Pixels.units(rhythm.grid_unit * 500_000) }

// The nearest whole number of grid units, or the length itself if the grid is off.
fn snapped(rhythm: Rhythm, length: Length) -> Pixels {
  claim if rhythm.has_grid {
    result.units % (rhythm.grid_unit * 1_000_000) == 0
  } else {
    result == length
  }

  claim -rhythm.grid_unit * 500_000 <= result.units - length.units
  claim result.units - length.units <= rhythm.grid_unit * 500_000 + tie_break.units

  if not rhythm.has_grid { return length }
  unit = pixels.whole(rhythm.grid_unit)
  unit * (((length + tie_break).units + unit.units / 2) / unit.units)
}

fn times(size: TextSize, multiple: Gap) -> Length {
  Pixels.units(size.units * multiple.units / 100)
}
