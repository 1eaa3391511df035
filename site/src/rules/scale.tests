import ./examples { plain, settled }

test "each step multiplies the base by the ratio" {
  expect Role.all.map(role => size_at(plain, role, 400))
    == [48.83, 39.06, 31.25, 25, 20, 16, 16, 12.8]
  expect Role.all.map(role => size_at(plain, role, 1200))
    == [151.88, 101.25, 67.5, 45, 30, 20, 20, 13.33]
}

test "a size follows a straight line between the screens, and is level beyond them" {
  expect size_at(plain, :h4, 600) == 30 and size_at(plain, :h4, 801) == 35.025
  expect size_at(plain, :h4, 200) == 25 and size_at(plain, :h4, 3840) == 45
}

test "the minimum holds a size only where the scale would go under it" {
  design = Design { ..plain, minimum: 18 }
  expect size_at(design, :body, 600) == 18 and size_at(design, :body, 1000) == 19
}

test "the H1 stops at Largest H1, wherever the scale would make it larger" {
  design = Design { ..settled, largest_h1: 62 }
  expect [320, 880, 1208, 1209, 1440, 3840].map(width => pixels.text(size_at(design, :h1, width)))
    == ["42.3", "54.72", "61.99", "62", "62", "62"]
  expect size_at(Design { ..settled, largest_h1: 100 }, :h1, 1440) == 67.14
}

test "an H1 that shrinks as the screen grows is stopped at the narrow end" {
  design = Design { narrow: Screen { width: 320, base: 24, ratio: 1.25 }, largest_h1: 70 }
  expect [320, 880, 1440].map(width => size_at(design, :h1, width)) == [70, 70, 67.14]
}

test "lower headings don't pass Largest H1, but the body and captions may" {
  design = Design { ..plain, steps: plain.steps.moved(:body, 4).moved(:caption, 3), largest_h1: 50 }
  expect Role.all.map(role => size_at(design, role, 1200)) == [50, 50, 50, 45, 30, 20, 101.25, 67.5]
}

test "the minimum outranks Largest H1" {
  expect size_at(Design { ..plain, minimum: 24, largest_h1: 20 }, :h1, 1200) == 24
}

fn float_size(screen: Screen, step: Step) -> F64 {
  F64(screen.base.units) / 100.0 * (F64(screen.ratio.units) / 1000.0).pow(F64(step))
}

test "sizes agree with the usual formula" (design: Design, role: Role, width: Width) {
  narrow = float_size(design.narrow, design.steps.step(role))
  wide = float_size(design.wide, design.steps.step(role))
  share = F64(width - design.narrow.width) / F64(design.wide.width - design.narrow.width)
  var expected = narrow + (wide - narrow) * share.clamp(0.0, 1.0)
  if role is not :body | :caption and design.largest_h1 is some(limit) {
    expected = min(expected, F64(limit.units) / 100.0)
  }

  expected = max(expected, F64(design.minimum.units) / 100.0)
  expect (F64(size_at(design, role, width).units) / 1e6 - expected).abs() < 0.006
}
