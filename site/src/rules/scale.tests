import ./examples { plain }

test "each step multiplies the base by the ratio" {
  expect Role.all.map(role => size_at(plain, role, 400))
    == [48.83, 39.06, 31.25, 25, 20, 16, 16, 12.8]
  expect Role.all.map(role => size_at(plain, role, 1200))
    == [151.88, 101.25, 67.5, 45, 30, 20, 20, 13.33]
}

test "a size follows a straight line between the screens, and is level beyond them" {
  expect size_at(plain, :h4, 600) == 30 and size_at(plain, :h4, 801) == 35.025
  expect size_at(plain, :h4, 200) == 25 and size_at(plain, :h4, 3840) == 45
}

test "the minimum holds a size only where the scale would go under it" {
  design = Design { ..plain, minimum: 18 }
  expect size_at(design, :body, 600) == 18 and size_at(design, :body, 1000) == 19
}

fn float_size(screen: Screen, step: Step) -> F64 {
  F64(screen.base.units) / 100.0 * (F64(screen.ratio.units) / 1000.0).pow(F64(step))
}

test "sizes agree with the usual formula" (design: Design, role: Role, width: Width) {
  narrow = float_size(design.narrow, design.steps.step(role))
  wide = float_size(design.wide, design.steps.step(role))
  share = F64(width - design.narrow.width) / F64(design.wide.width - design.narrow.width)
  expected =
    max(narrow + (wide - narrow) * share.clamp(0.0, 1.0), F64(design.minimum.units) / 100.0)
  expect (F64(size_at(design, role, width).units) / 1e6 - expected).abs() < 0.006
}
