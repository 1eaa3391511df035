import ./design { Limits }
import ./diagnosis
import ./examples { even_heading, measures, plain, settled }
import ./roles { Role, Steps }

fn offer(kind: Trouble, chosen: Design) -> Text? {
  remedies_for(kind, chosen, measures(0.5)).first()?.label
}

test "only the ratios that are too small are raised" {
  expect offer(:collapse, Design { ..plain, limits: Limits { contrast: 30 } })
    == "Set the narrow ratio to 1.3"
  expect offer(:collapse, Design { limits: Limits { contrast: 30 } })
    == "Set the narrow ratio to 1.3 and the wide ratio to 1.3"
}

test "a ratio is raised only to the first step of 0.005 that clears the collapse" {
  expect offer(:collapse, Design { limits: Limits { contrast: 16 } })
    == "Set the narrow ratio to 1.16"
}

test "the column is narrowed only to the widest ten of pixels that the longest line would fill" {
  expect remedy_by(:narrower_column, Design {}, measures(0.4))?.label == "Set the column to 580 px"
}

test "headings on one step are moved apart, if there's a step left" {
  mended =
    remedy_by(:open_headings, Design { ..plain, steps: Steps { h4: 3 } }, measures(0.5))?.mended
  expect mended == Design { ..plain, steps: Steps { h1: 6, h2: 5, h3: 4, h4: 3 } }
  expect offer(:collapse, Design { ..plain, steps: Steps { h1: 8, h2: 8 } }) is none
}

test "nothing is offered if no column is narrow enough" {
  expect offer(:long_lines, Design { ..plain, limits: Limits { longest_line: 10 } }) is none
}

test "any design's findings can be explained and searched for a remedy" (chosen: Design) {
  for finding in trouble.findings(chosen, measures(0.45)) {
    expect finding.span.has(diagnosis.diagnose(finding, chosen, measures(0.45)).worst)
    for remedy in remedies_for(finding.trouble, chosen, measures(0.45)) {
      expect remedy.label.starts_with("Set the ")
    }
  }
}

fn offers(chosen: Design, role: Role, text: Str) -> List<Text> {
  remedies_for(:misfit, chosen, measures(0.4, all: [even_heading(role, text)])).map(it => it.label)
}

test "a ratio is lowered by steps of 0.005 from the designer's own, and never below 1" {
  var chosen = settled
  chosen.narrow.ratio = 1.203
  expect offers(chosen, :h1, "Environmental")[0] == "Set the narrow ratio to 1.158"

  // At 17.5 px, 26 characters take 273 of the 280 px. A ratio of 1.006 makes them too wide.
  chosen.narrow.base = 17.5
  expect offers(chosen, :h1, "x".repeat(26))[0].starts_with("Set the narrow ratio to 1.003 ")

  // These fit at a ratio of 1, which is no step from 1.203.
  chosen.narrow.base = 17.9
  expect offers(chosen, :h1, "x".repeat(26)).is_empty()
  chosen.narrow.ratio = 1.2
  expect offers(chosen, :h1, "x".repeat(26))[0].starts_with("Set the narrow ratio to 1 ")
}

test "lower steps keep apart the levels that were apart, and leave the higher ones" {
  expect offers(Design { ..settled, steps: Steps { h2: 5, h3: 5 } }, :h2, "Environmental")[1]
    == "Set H2 to step 4 and H3 to 4"
  expect offers(Design { ..settled, steps: Steps { h5: 2 } }, :h1, "Environmental")[1]
    == "Set H1 to step 4, H2 to 3, H3 to 2, H4 to 1 and H5 to 1"
}

test "there's no remedy by steps if the lower levels would run out of them" {
  expect offers(settled, :h1, "x".repeat(19))[1].ends_with("H5 to −2 and H6 to −3")
  expect offers(settled, :h1, "x".repeat(20)).size == 1
}
