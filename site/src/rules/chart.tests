import ./examples { plain }

expect [300, 400, 600, 1200, 2000].map(width => Chart(plain).x(width))
  == [0.0, 0.0, 25.0, 100.0, 100.0]

expect Chart(Design {}).ticks() == [400, 600, 800, 1000, 1200, 1400]

test "larger sizes are higher, and equal ratios are equally far apart" {
  [h1, h2, h3] =
    [Role.h1, :h2, :h3].map(role => Chart(plain).y(role, 1200)) else panic("three roles")
  expect h1 < h2 and ((h2 - h1) - (h3 - h2)).abs() < 0.01
}

test "curves that end together share a label" {
  expect Chart(plain).labels().map(label => label.text)
    == ["H1", "H2", "H3", "H4", "H5", "H6 Body", "Caption"]
}

test "every curve and tick is inside the chart" (design: Design, role: Role) {
  chart = Chart(design)
  expect chart.curve(role, chart.range()).all(point => 0.0 < point.y < 100.0)
  expect chart.ticks().all(tick => chart.range().has(tick))
}
