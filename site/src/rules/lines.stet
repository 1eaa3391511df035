// How long the lines of body text are.
import ./design { Design, Thousandths, Width }
import ./pixels { Pixels }
import ./scale

must not panic

// The average width of a character in the body's font, as a share of the font's size. At the
// upper limit, not even one would fit in the widest column at the smallest size.
pub type CharacterWidth = Thousandths where 0 < it <= 1000

// The width in pixels of the column that the text is set in.
pub fn column_at(design: Design, width: Width) -> Int {
  claim 0 < result <= design.widest_column and result + 2 * design.margin <= width
  claim result == design.widest_column or result + 2 * design.margin == width

  min(width - 2 * design.margin, design.widest_column)
}

// Whether this many average characters of body text fit between the margins, and in the column.
pub spec fn fits(count: Int, design: Design, character: CharacterWidth, width: Width) -> Bool {
  billionths = count * scale.size_at(design, :body, width).units * character.units
  billionths <= (width - 2 * design.margin) * 1_000_000_000
    and billionths <= design.widest_column * 1_000_000_000
}

// How many average characters fit on a line of body text.
pub fn length_at(design: Design, character: CharacterWidth, width: Width) -> Int {
  claim result >= 0
  claim every count: Int { fits(count, design, character, width) == (count <= result) }

  size = scale.size_at(design, :body, width)

  // Both sides of the division are in billionths of a pixel.
  column_at(design, width) * 1_000_000_000 / (size.units * character.units)
}

// How far across the column the longest line that's allowed would reach.
pub fn limit_at(design: Design, character: CharacterWidth, width: Width) -> Pixels {
  spec each_one = scale.size_at(design, :body, width).units * character.units
  claim 0 <= design.limits.longest_line * each_one - result.units * 1000 < 1000

  size = scale.size_at(design, :body, width)
  Pixels.units(size.units * character.units * design.limits.longest_line / 1000)
}
