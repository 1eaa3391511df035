import ./examples { largest, plain, settled, smallest }

test "without the grid, lengths are plain multiples of the size" {
  design = Design { ..plain, rhythm: Rhythm { has_grid: false } }
  expect style_at(design, :h4, 600) == Style { size: 30, line_height: 34.5, above: 37.5, below: 15 }
  expect style_at(design, :body, 600) == Style { size: 17, line_height: 25.5, above: 0, below: 17 }
}

test "with the grid, each goes to the nearest grid line" {
  expect style_at(plain, :h4, 600) == Style { size: 30, line_height: 36, above: 36, below: 16 }
  expect style_at(plain, :body, 600) == Style { size: 17, line_height: 24, above: 0, below: 16 }
}

test "a line height that's between two grid lines goes up" {
  expect style_at(plain, :body, 1200).line_height == 32
}

test "a coarse grid doesn't round a line down to less than its text" {
  design = Design { ..plain, rhythm: Rhythm { grid_unit: 16, body_leading: 1 } }
  expect style_at(design, :body, 600).line_height == 32
}

test "each leading and gap goes to its own length" {
  rhythm = Rhythm {
    body_leading: 1.6,
    heading_leading: 1.1,
    above_heading: 2,
    below_heading: 0.3,
    below_paragraph: 0.7,
    has_grid: false,
  }

  design = Design { ..plain, rhythm }
  expect style_at(design, :h6, 400) == Style { size: 16, line_height: 17.6, above: 32, below: 4.8 }
  expect style_at(design, :caption, 400)
    == Style { size: 12.8, line_height: 20.48, above: 0, below: 8.96 }
}

test "a limited H1's lengths come from the size that it ends up with" {
  var design = Design { ..settled, largest_h1: 62 }
  expect style_at(design, :h1, 1440) == Style { size: 62, line_height: 72, above: 76, below: 32 }
  design.rhythm.has_grid = false
  expect style_at(design, :h1, 1440)
    == Style { size: 62, line_height: 71.3, above: 77.5, below: 31 }
}

test "the largest and the smallest designs can be set" {
  expect style_at(largest, :h1, 3840)
    == Style { size: 10_240, line_height: 25_600, above: 40_960, below: 40_960 }
  expect style_at(smallest, :h1, 200) == Style { size: 6, line_height: 8, above: 0, below: 0 }
}
