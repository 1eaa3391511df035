import ./design { Limits }
import ./diagnosis
import ./examples { measures, plain }

fn offer(kind: Trouble, chosen: Design) -> Text? { remedy_for(kind, chosen, measures(0.5))?.label }

test "only the ratios that are too small are raised" {
  expect offer(:collapse, Design { ..plain, limits: Limits { contrast: 30 } })
    == "Set the narrow ratio to 1.3"
  expect offer(:collapse, Design { limits: Limits { contrast: 30 } })
    == "Set the narrow ratio to 1.3 and the wide ratio to 1.3"
}

test "a ratio is raised only to the first step of 0.005 that clears the collapse" {
  expect offer(:collapse, Design { limits: Limits { contrast: 16 } })
    == "Set the narrow ratio to 1.16"
}

test "the column is narrowed only to the widest ten of pixels that the longest line would fill" {
  expect remedy_for(:long_lines, Design {}, measures(0.4))?.label == "Set the column to 580 px"
}

test "headings on one step are moved apart, if there's a step left" {
  mended = remedy_for(:collapse, Design { ..plain, steps: Steps { h4: 3 } }, measures(0.5))?.mended
  expect mended == Design { ..plain, steps: Steps { h1: 6, h2: 5, h3: 4, h4: 3 } }
  expect offer(:collapse, Design { ..plain, steps: Steps { h1: 8, h2: 8 } }) is none
}

test "nothing is offered if no column is narrow enough" {
  expect offer(:long_lines, Design { ..plain, limits: Limits { longest_line: 10 } }) is none
}

test "any design's findings can be explained and searched for a remedy" (chosen: Design) {
  for finding in trouble.findings(chosen, measures(0.45)) {
    expect finding.span.has(diagnosis.diagnose(finding, chosen, measures(0.45)).worst)
    remedy = remedy_for(finding.trouble, chosen, measures(0.45)) else continue
    expect remedy.label.starts_with("Set the ")
  }
}
