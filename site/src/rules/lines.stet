// How long the lines of body text are.
import ./design { Design, Thousandths, Width }
import ./pixels { Pixels }
import ./scale

must not panic

// The average width of a character in the body's font, as a share of the font's size. At the
// upper limit, not even one would fit in the widest column at the smallest size.
pub type CharacterWidth = Thousandths where 0 < it <= 1000

// The width in pixels of the column that the text is set in.
pub fn column_at(design: Design, width: Width) -> Int {
  claim 0 < result <= design.widest_column and result + 2 * design.margin <= width

  min(width - 2 * design.margin, design.widest_column)
}

// How many average characters fit on a line of body text.
pub fn length_at(design: Design, character: CharacterWidth, width: Width) -> Int {
  size = scale.size_at(design, :body, width)

  // Both sides of the division are in billionths of a pixel.
  column_at(design, width) * 1_000_000_000 / (size.units * character.units)
}

// How far across the column the longest line that's allowed would reach.
pub fn limit_at(design: Design, character: CharacterWidth, width: Width) -> Pixels {
  size = scale.size_at(design, :body, width)
  Pixels.units(size.units * character.units * design.limits.longest_line / 1000)
}
