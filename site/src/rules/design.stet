// Everything that a designer chooses. The limits are on the types, so a design that's read from
// storage or from a link is held to them too.
import json { Json }
import ./roles { Role, Steps }
import ./typefaces { Typeface }

pub type Hundredths = Decimal(2)
pub type Thousandths = Decimal(3)

pub const least_width = 200
pub const greatest_width = 3840
pub const most_lines = 10

// These five are in CSS pixels.
pub type Width = Int where least_width <= it <= greatest_width
pub type FontSize = Hundredths where 6 <= it <= 40
pub type SizeLimit = Hundredths where 20 <= it <= 400
pub type GridUnit = Int where 2 <= it <= 16
pub type Margin = Int where 0 <= it <= 80

// A ratio below 1 would turn the scale upside down.
pub type Ratio = Thousandths where 1 <= it <= 2

// These two are multiples of the text's own size.
pub type Leading = Hundredths where 1 <= it <= 2.5
pub type Gap = Hundredths where 0 <= it <= 4

pub type Percent = Int where 1 <= it <= 50
pub type LineLength = Int where 10 <= it <= 160
pub type HeadingCount = Int where 2 <= it <= 6
pub type LineCount = Int where 1 <= it <= most_lines

// The scale at one end of the range of widths.
pub data Screen { width: Width, base: FontSize, ratio: Ratio }

pub data Rhythm {
  body_leading: Leading = 1.5,
  heading_leading: Leading = 1.15,
  above_heading: Gap = 1.25,
  below_heading: Gap = 0.5,
  below_paragraph: Gap = 1,
  has_grid: Bool = true,
  grid_unit: GridUnit = 4,
}

// What the designer counts as trouble.
pub data Limits {
  // How much larger than the next one a heading has to be.
  contrast: Percent = 15,
  // How many levels of heading are compared, from H1 down.
  headings: HeadingCount = 4,
  // The most lines that a heading may take.
  heading_lines: LineCount = 4,
  longest_line: LineLength = 80,
  shortest_line: LineLength = 30,
}

// The defaults look right on a laptop and fail elsewhere, so that a first visit has something to
// find.
pub data Design {
  narrow: Screen = Screen { width: 320, base: 17, ratio: 1.1 },
  wide: Screen = Screen { width: 1440, base: 22, ratio: 1.25 },
  steps: Steps = Steps {},
  minimum: FontSize = 13,
  largest_h1: SizeLimit? = none,
  rhythm: Rhythm = Rhythm {},
  heading_face: Typeface = :grotesque,
  body_face: Typeface = :book,
  widest_column: Width = 660,
  margin: Margin = 20,
  limits: Limits = Limits {},
} where narrow.width < wide.width

pub Screen is Json
pub Rhythm is Json
pub Limits is Json
pub Design is Json

pub fn Design.face_of(self, role: Role) -> Typeface {
  if role.is_heading() { @heading_face } else { @body_face }
}

// The lower headings stop at Largest H1 too, or they could outgrow the H1.
pub fn Design.size_limit_of(self, role: Role) -> SizeLimit? {
  if role.is_heading() { @largest_h1 } else { none }
}
