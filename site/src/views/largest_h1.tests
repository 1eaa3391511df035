// Largest H1, from its field to all that shows it.
import test_tabs { BrowserTab, css }
import ../rules/design { Design }
import ../rules/examples { settled }
import ../rules/presets { Preset }
import ../rules/roles { Steps }
import ../state/fonts { Fonts }
import ./driving {
  EvenFonts, apply, enter, marks, misfits_at, offers, open_article, open_with, ratios, table_rows,
}

with test_tabs, Fonts = EvenFonts { regular: 0.4, bold: 0.6 }

const troubleshooting = "# Troubleshooting Your Connection"

fn open_limited(limit: Str, text: Str = "# Hello", chosen: Design = settled) -> BrowserTab {
  tab = open_article(text, chosen: chosen)
  enter(tab, "Largest H1", limit)
  tab
}

fn previewed_at(tab: BrowserTab, widths: [Int]) -> List<Text> {
  tab.click("Preview")
  widths.map(width => {
    enter(tab, "Screen width in pixels", "{width}")
    tab.texts(css(".tag"))[0].replace("H1 ", "")
  })
}

test "the preview, the steps and the table all show the limited H1, and it's no trouble" {
  tab = open_limited("62")
  expect previewed_at(tab, [320, 880, 1208, 1209, 1440, 3840])
    == ["42.3", "54.72", "61.99", "62", "62", "62"]
  expect tab.texts(css(".measures"))[0] == "62 / 72"
  expect tab.texts(css(".step-field small"))[..2] == ["42.3 → 62", "35.25 → 53.71"]
  expect table_rows(tab)[0] == "H1 | 5 | 42.3 → 62 | 48 → 72 | 52 → 76 | 20 → 32"
  expect tab.count(css(".mark")) == 0 and tab.count(css(".all-clear")) == 1
  tab.click("Baseline grid")
  expect table_rows(tab)[0] == "H1 | 5 | 42.3 → 62 | 48.65 → 71.3 | 52.88 → 77.5 | 21.15 → 31"
}

test "the H1's curve is level from where it reaches the limit" {
  curve = open_limited("62").attribute(css("polyline[data-role=h1]"), "points") else ""
  heights = curve.words().list().map(point => Text(point.cut(',').1 else ""))

  // There's a point at every 28 px, so these two are at 1188 and 1216.
  expect heights[31] != heights[32] and heights[32..].all(height => height == heights[32])
}

test "a limit that's never reached changes nothing" {
  text = each("# Hello", troubleshooting)
  tab = open_limited("100", text: text)
  expect previewed_at(tab, [1440]) == ["67.14"]
  limited = (table_rows(tab), tab.texts(css("[aria-label=Findings]")))
  enter(tab, "Largest H1", "")
  expect (table_rows(tab), tab.texts(css("[aria-label=Findings]"))) == limited
}

test "the limit holds on a narrow screen too" {
  var shrinking = settled
  shrinking.narrow.base = 24
  shrinking.narrow.ratio = 1.25
  expect previewed_at(open_limited("70", chosen: shrinking), [320, 880, 1440])
    == ["70", "70", "67.14"]
}

test "it takes a size from 20 to 400, with up to two decimals" {
  tab = open_with(settled)
  expect tab.value("Largest H1") == ""
  for taken in ["20", "400", "62.25"] {
    enter(tab, "Largest H1", taken)
    expect tab.value("Largest H1") == taken and tab.count(css(".number-field small")) == 0
  }

  out_of_range = "Enter a number from 20 to 400."
  for (refused, why) in [
    ("19.99", out_of_range),
    ("400.01", out_of_range),
    ("62.555", "Round it to the nearest 0.01."),
    ("big", out_of_range),
  ] {
    enter(tab, "Largest H1", refused)
    expect tab.texts(css(".number-field small")) == [why] and tab.value("Largest H1") == "62.25"
  }
}

test "emptying it takes the limit off, and Undo brings that back" {
  tab = open_limited("62")
  enter(tab, "Largest H1", "")
  expect previewed_at(tab, [1440]) == ["67.14"] and tab.count(css(".number-field small")) == 0
  tab.click("Undo")
  expect tab.value("Largest H1") == "62" and previewed_at(tab, [1440]) == ["62"]
  tab.click("Undo")
  expect tab.value("Largest H1") == "" and tab.is_disabled("Undo")
}

test "a preset empties it" {
  tab = open_limited("62")
  tab.click("Presets")
  tab.click(each(Preset.all).label)
  expect tab.value("Largest H1") == ""
}

const for_collapse = "Try steps that are further apart, or a lower minimum."

test "a collapse that it brings on has no remedy, and the advice names it" {
  tab = open_limited("56")
  expect tab.count(css(".mark")) == 1
  expect tab.name_of(css(".mark")) == "Headings collapse at 1137–1440 px"
  expect tab.count(css(".remedy")) == 0
  expect tab.texts(css(".finding small")) == ["{for_collapse} Or raise Largest H1."]
}

test "the advice doesn't name it while it's empty" {
  tab = open_with(Design { ..settled, steps: Steps { h1: 8, h2: 8 } })
  expect tab.texts(css(".finding.collapse small")) == [for_collapse]
}

test "an H2 that reaches it stops there too, and that's a collapse" {
  tab = open_limited("50")
  expect tab.texts(css(".step-field small"))[..3] == ["42.3 → 50", "35.25 → 50", "29.38 → 42.97"]
  expect tab.has_text(css(".finding.collapse"), "H1 is the same size as H2.")
}

test "the advice for held text says when the minimum outranks it" {
  tab = open_limited("23.99", chosen: Design { ..settled, minimum: 24 })
  expect tab.texts(css(".step-field small"))[0] == "24 → 24"
  expect tab.texts(css(".finding.held small"))
    == ["The minimum outranks Largest H1. Raise Largest H1, or lower the minimum."]
  enter(tab, "Largest H1", "30")
  expect tab.texts(css(".finding.held small"))
    == ["That’s safe to leave. A higher step would put it back on the scale."]
}

test "the marks, the remedies and their warnings go by Largest H1, and no remedy changes it" {
  tab = open_limited("62", text: troubleshooting)
  expect marks(tab) == misfits_at(["320–445"])
  by_ratio = "Set the narrow ratio to 1.125"
  by_steps = "Set H1 to step 3, H2 to 2, H3 to 1, H4 to 0, H5 to −1 and H6 to −2"
  expect offers(tab)[..3] == [by_ratio, "Would bring on: Headings collapse at 320–468 px", by_steps]
  apply(tab, by_ratio)
  expect ratios(tab) == "1.125 1.25" and marks(tab) == ["Headings collapse at 320–468 px"]
  expect tab.value("Largest H1") == "62"
  tab.click("Undo")
  apply(tab, by_steps)
  expect tab.value("Largest H1") == "62"
}

test "where a limited H1 overruns by the same at many widths, See it goes to the narrowest" {
  tab = open_limited("62.25", text: troubleshooting)
  expect marks(tab) == misfits_at(["320–445", "1219–1440"])
  expect tab.texts(css(".finding p"))[1]
    == "At 1220 px, “Troubleshooting” in an H1 is 0.25 px wider than the column."
  tab.click("See it at 1220 px")
  expect tab.value("Ruler") == "1220"
}
