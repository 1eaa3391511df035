import ./pixels { Pixels }

// The proofs stop at the lengths, and this goes on to the digits that a designer takes away.
test "any design's CSV reads back as its lengths, to the nearest hundredth" (
  chosen: Design,
  width: Width,
) {
  csv = as_csv(chosen, [width])
  for i, role in Role.all {
    cells = csv.lines()[i + 1].split(',').list()
    expect cells[..3].join(" ") == "{width} {role.label} {chosen.steps.step(role)}"
    style = rhythm.style_at(chosen, role, width)
    for column, length in [style.size, style.line_height, style.above, style.below] {
      expect Pixels.read(cells[3 + column]) == Pixels.round(length, 2, :half_up)
    }
  }
}
