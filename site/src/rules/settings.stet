// A design's numbers by name, so that one kind of field can show and change any of them.
import ./design { Design, Hundredths, Thousandths }
import ./pixels

must not panic

// A value has to be a multiple of `finest`, and a slider moves by `notch`.
pub table Setting | label: Str | unit: Str | least: Thousandths | most: Thousandths
    | finest: Thousandths | notch: Thousandths {
  narrow_width    | "Narrow width"    | "px" | 200 | 3840 | 1     | 10
  narrow_base     | "Narrow base"     | "px" | 6   | 40   | 0.01  | 0.5
  narrow_ratio    | "Narrow ratio"    | "×"  | 1   | 2    | 0.001 | 0.005
  wide_width      | "Wide width"      | "px" | 200 | 3840 | 1     | 10
  wide_base       | "Wide base"       | "px" | 6   | 40   | 0.01  | 0.5
  wide_ratio      | "Wide ratio"      | "×"  | 1   | 2    | 0.001 | 0.005
  minimum         | "Minimum size"    | "px" | 6   | 40   | 0.01  | 0.5
  largest_h1      | "Largest H1"      | "px" | 20  | 400  | 0.01  | 0.5
  grid_unit       | "Grid unit"       | "px" | 2   | 16   | 1     | 1
  body_leading    | "Body leading"    | "×"  | 1   | 2.5  | 0.01  | 0.05
  heading_leading | "Heading leading" | "×"  | 1   | 2.5  | 0.01  | 0.05
  above_heading   | "Above heading"   | "em" | 0   | 4    | 0.01  | 0.05
  below_heading   | "Below heading"   | "em" | 0   | 4    | 0.01  | 0.05
  below_paragraph | "Below paragraph" | "em" | 0   | 4    | 0.01  | 0.05
  widest_column   | "Widest column"   | "px" | 200 | 3840 | 1     | 10
  margin          | "Side margins"    | "px" | 0   | 80   | 1     | 1
  contrast        | "Heading gap"     | "%"  | 1   | 50   | 1     | 1
  headings        | "Levels compared" | ""   | 2   | 6    | 1     | 1
  heading_lines   | "Heading lines"   | ""   | 1   | 10   | 1     | 1
  longest_line    | "Longest line"    | ""   | 10  | 160  | 1     | 1
  shortest_line   | "Shortest line"   | ""   | 10  | 160  | 1     | 1
}

pub type Refusal = not_a_number | out_of_range | too_fine | widths_cross

// Only Largest H1 can be empty.
pub fn Setting.value_in(self, chosen: Design) -> Thousandths? {
  match self {
    :narrow_width => from_whole(chosen.narrow.width)
    :narrow_base => from_hundredths(chosen.narrow.base)
    :narrow_ratio => chosen.narrow.ratio
    :wide_width => from_whole(chosen.wide.width)
    :wide_base => from_hundredths(chosen.wide.base)
    :wide_ratio => chosen.wide.ratio
    :minimum => from_hundredths(chosen.minimum)
    :largest_h1 => from_hundredths(try chosen.largest_h1)
    :grid_unit => from_whole(chosen.rhythm.grid_unit)
    :body_leading => from_hundredths(chosen.rhythm.body_leading)
    :heading_leading => from_hundredths(chosen.rhythm.heading_leading)
    :above_heading => from_hundredths(chosen.rhythm.above_heading)
    :below_heading => from_hundredths(chosen.rhythm.below_heading)
    :below_paragraph => from_hundredths(chosen.rhythm.below_paragraph)
    :widest_column => from_whole(chosen.widest_column)
    :margin => from_whole(chosen.margin)
    :contrast => from_whole(chosen.limits.contrast)
    :headings => from_whole(chosen.limits.headings)
    :heading_lines => from_whole(chosen.limits.heading_lines)
    :longest_line => from_whole(chosen.limits.longest_line)
    :shortest_line => from_whole(chosen.limits.shortest_line)
  }
}

inline fn from_whole(number: Int) -> Thousandths { Thousandths.units(number * 1000) }

inline fn from_hundredths(number: Hundredths) -> Thousandths {
  Thousandths.units(number.units * 10)
}

// The design with this setting changed to what was typed.
pub fn Setting.entered(self, chosen: Design, typed: Str) -> Design {
  // Emptying Largest H1 takes the limit off, and nothing else does.
  claim if self == :largest_h1 and typed.is_blank() {
    succeeds and result == Design { ..chosen, largest_h1: none }
  } else if succeeds and chosen.largest_h1 is not none {
    result.largest_h1 is not none
  }

  if self == :largest_h1 and typed.is_blank() { return Design { ..chosen, largest_h1: none } }
  digits = typed.trim().replace(",", ".")
  number = (digits.strip_suffix(@unit) else digits).trim()
  if number.to_float() is none { fail Refusal.not_a_number }
  value = Thousandths.read(number)
    else fail if number.has('.') { Refusal.too_fine } else { Refusal.out_of_range }

  @set_in(chosen, value)
}

fn Setting.set_in(self, chosen: Design, value: Thousandths) -> Design {
  spec narrow = if self == :narrow_width { value.units } else { chosen.narrow.width * 1000 }
  spec wide = if self == :wide_width { value.units } else { chosen.wide.width * 1000 }
  claim succeeds
    == (@least <= value <= @most and value.units % @finest.units == 0 and narrow < wide)

  // The setting gets exactly that value, and no other setting changes.
  claim if succeeds {
    every other: Setting {
      other.value_in(result) == if other == self { value } else { other.value_in(chosen) }
    }
  }

  claim if succeeds {
    result.steps == chosen.steps
      and result.rhythm.has_grid == chosen.rhythm.has_grid
      and (result.heading_face, result.body_face) == (chosen.heading_face, chosen.body_face)
  }

  if not (@least <= value <= @most) { fail Refusal.out_of_range }
  if value.units % @finest.units != 0 { fail Refusal.too_fine }
  if self == :narrow_width and value >= from_whole(chosen.wide.width) { fail Refusal.widths_cross }
  if self == :wide_width and value <= from_whole(chosen.narrow.width) { fail Refusal.widths_cross }

  var changed = chosen
  @store(edit changed, value)
  changed
}

fn Setting.store(self, edit chosen: Design, value: Thousandths) {
  require @least <= value <= @most
  require if self == :narrow_width { value.units / 1000 < chosen.wide.width }
  require if self == :wide_width { value.units / 1000 > chosen.narrow.width }

  whole = value.units / 1000
  hundredths = Hundredths.units(value.units / 10)
  match self {
    :narrow_width => chosen.narrow.width = whole
    :narrow_base => chosen.narrow.base = hundredths
    :narrow_ratio => chosen.narrow.ratio = value
    :wide_width => chosen.wide.width = whole
    :wide_base => chosen.wide.base = hundredths
    :wide_ratio => chosen.wide.ratio = value
    :minimum => chosen.minimum = hundredths
    :largest_h1 => chosen.largest_h1 = hundredths
    :grid_unit => chosen.rhythm.grid_unit = whole
    :body_leading => chosen.rhythm.body_leading = hundredths
    :heading_leading => chosen.rhythm.heading_leading = hundredths
    :above_heading => chosen.rhythm.above_heading = hundredths
    :below_heading => chosen.rhythm.below_heading = hundredths
    :below_paragraph => chosen.rhythm.below_paragraph = hundredths
    :widest_column => chosen.widest_column = whole
    :margin => chosen.margin = whole
    :contrast => chosen.limits.contrast = whole
    :headings => chosen.limits.headings = whole
    :heading_lines => chosen.limits.heading_lines = whole
    :longest_line => chosen.limits.longest_line = whole
    :shortest_line => chosen.limits.shortest_line = whole
  }
}

pub fn Setting.explain(self, refusal: Refusal) -> Text {
  match refusal {
    :not_a_number | :out_of_range =>
      "Enter a number from {pixels.trimmed(@least)} to {pixels.trimmed(@most)}."
    :too_fine if @finest == 1 => "Enter a whole number."
    :too_fine => "Round it to the nearest {pixels.trimmed(@finest)}."
    :widths_cross => "The narrow screen has to be narrower than the wide one."
  }
}

// Typographers name their ratios after musical intervals.
pub table Interval | label: Str         | ratio: Thousandths {
  minor_second     | "Minor second"     | 1.067
  major_second     | "Major second"     | 1.125
  minor_third      | "Minor third"      | 1.2
  major_third      | "Major third"      | 1.25
  perfect_fourth   | "Perfect fourth"   | 1.333
  augmented_fourth | "Augmented fourth" | 1.414
  perfect_fifth    | "Perfect fifth"    | 1.5
  golden_ratio     | "Golden ratio"     | 1.618
}
