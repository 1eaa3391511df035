import ./design { Limits, Ratio, Screen }
import ./examples { measures, plain }

fn found(design: Design) -> List<Text> {
  findings(design, measures(0.5)).map(finding => "{finding.trouble.name} {finding.span.text()}")
}

expect found(plain).is_empty()

test "headings collapse until the gap between them has opened" {
  // Only H1 and H2 are compared. They go from 16 to 30 and from 16 to 20, and H1 is a quarter
  // larger once 16 + 14t = 20 + 5t. That's 4/9 of the way, at 755.6 px. It gains 9 px in 800, so
  // it's within the 0.01255 px that's allowed for rounding at 754.4.
  design = Design {
    ..plain,
    narrow: Screen { ..plain.narrow, ratio: 1 },
    steps: plain.steps.moved(:h1, 1).moved(:h2, 0),
    limits: Limits { ..plain.limits, contrast: 25, headings: 2 },
  }

  expect found(design) == ["collapse 400–754 px"]
}

test "headings don't collapse if the ratio is just the gap that was asked for" {
  for (ratio, contrast) in [(Ratio(1.15), 15), (Ratio(1.5), 50)] {
    design = Design {
      narrow: Screen { width: 320, base: 16, ratio },
      wide: Screen { width: 1440, base: 24, ratio },
      limits: Limits { contrast },
    }

    expect spans_with(:collapse, design, measures(0.5)).size == 0
  }
}

test "two headings on one step collapse everywhere, if they're compared" {
  design = Design { ..plain, steps: plain.steps.moved(:h5, 2) }
  expect found(design).is_empty()
  expect found(Design { ..design, limits: Limits { ..plain.limits, headings: 5 } })
    == ["collapse 400–1200 px"]
}

test "lines can be long in the middle of the range alone" {
  // 76 characters fit once w - 40 = 38 (14 + w / 200), at 706.2 px. The column is full at 760, and
  // they stop fitting when the text has grown past 720 / 38 px, at 989.5.
  design = Design { ..plain, limits: Limits { longest_line: 75 } }
  expect found(design) == ["long_lines 707–989 px"]
}

test "lines can be short at both ends" {
  design = Design { ..plain, limits: Limits { ..plain.limits, shortest_line: 76 } }
  expect found(design) == ["short_lines 400–706 px", "short_lines 990–1200 px"]
}

test "a caption is held until it has grown to the minimum" {
  // It goes from 12.8 to 13.33, and passes 13 at 701.9 px.
  expect found(Design { ..plain, minimum: 13 }) == ["held 400–701 px"]
}

test "reaching Largest H1 is no trouble, until the next heading comes too close" {
  // H2 goes from 39.06 to 101.25, and 110 is 15% more than it until 1128.1 px.
  expect found(Design { ..plain, largest_h1: 120 }).is_empty()
  expect found(Design { ..plain, largest_h1: 110 }) == ["collapse 1129–1200 px"]
}

test "headings are held wherever the minimum outranks Largest H1" {
  var design = Design { ..plain, minimum: 24, largest_h1: 24 }
  design.narrow.base = 30
  design.wide.base = 36
  expect spans_with(:held, design, measures(0.5)).is_empty()
  design.largest_h1 = 23.99
  expect spans_with(:held, design, measures(0.5)) == [chosen_range(design)]
}
