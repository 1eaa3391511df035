// The screen width that's being previewed.
import ../rules/design { Width }

pub var width: Width = 768

// Goes to the nearest width that can be previewed.
pub fn show(wanted: Int) {
  @width = wanted.clamp(design.least_width, design.greatest_width)
}
