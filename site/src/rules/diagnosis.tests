import ./design { Screen }
import ./examples { measures, plain }
import ./roles { Steps }
import ./trouble { Trouble }

fn detail(kind: Trouble, design: Design) -> Text {
  finding = trouble.findings(design, measures(0.5)).first_where(it => it.trouble == kind)
    else panic("the design has no such trouble")
  diagnose(finding, design, measures(0.5)).detail
}

test "a collapse names the closest pair, even if that's the last one and at the wide end" {
  design = Design {
    ..plain,
    narrow: Screen { width: 1190, base: 20, ratio: 2 },
    wide: Screen { width: 1200, base: 20, ratio: 1.1 },
    steps: Steps { h1: 6, h2: 4, h3: 2, h4: 1, h5: 1 },
  }

  // H3 is 24.2 px there, and H4 is 22. H5 is closer still, but isn't compared.
  expect detail(:collapse, design)
    == "At 1200 px, H3 is only 10% larger than H4. You asked for a gap of 15%."
}

test "text that's held is named where it would be smallest, even if it isn't the caption" {
  design = Design { ..plain, steps: Steps { h6: -3 } }

  // It goes from 16 / 1.25³, which is 8.19, down to 20 / 1.5³.
  expect detail(:held, design) == "At 1200 px, H6 would be 5.93 px, so it’s held at 12."
}

test "the H1 is named as held where Largest H1 asks for less than any step does" {
  design = Design {
    ..plain,
    steps: Steps { h6: 1, body: 1, caption: 0 },
    minimum: 24,
    largest_h1: 20,
  }

  expect detail(:held, design) == "At 400 px, Caption would be 16 px, so it’s held at 24."
  expect detail(:held, Design { ..design, steps: Steps { h5: 2, h6: 2, body: 2, caption: 2 } })
    == "At 400 px, H1 would be 20 px, so it’s held at 24."
}

test "an overrun is given to a hundredth of a pixel, and never as none" {
  expect in_pixels(44_255_000_000_000) == "44.26" and in_pixels(4_999_999_999) == "less than 0.01"
}
