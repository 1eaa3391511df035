// Headings that don't fit, from the ruler to their remedies.
import json
import test_tabs { BrowserTab, css, wait }
import ../rules/design { Design }
import ../rules/examples { settled }
import ../rules/roles { Steps }
import ../state/fonts { Fonts }
import ./driving {
  EvenFonts, apply, enter, marks, misfits_at, offers, open_article, paste_anywhere, ratios, steps,
}

with test_tabs, Fonts = EvenFonts { regular: 0.4, bold: 0.6 }

const troubleshooting = "# Troubleshooting Your Connection"
const council = "# Council Approves New Plan for the Old Waterfront"

test "a word that's wider than the column is marked, and quoted where it overruns the most" {
  tab = open_article(troubleshooting)
  expect marks(tab) == misfits_at(["320–445", "1219–1440"])
  expect tab.count(css(".lane.misfit .mark")) == 2
  expect tab.texts(css(".finding p")) == [
    "At 320 px, “Troubleshooting” in an H1 is 100.7 px wider than the column.",
    "At 1440 px, “Troubleshooting” in an H1 is 44.26 px wider than the column.",
  ]
  tab.click("See it at 1440 px")
  expect tab.value("Ruler") == "1440"
}

test "a heading that takes too many lines is marked, until Heading lines allows them" {
  tab = open_article(council)
  expect marks(tab) == misfits_at(["320–412", "1419–1440"])
  expect tab.texts(css(".finding p")) == [320, 1419].map(width => {
    "At {width} px, the H1 “{council[2..]}” takes 5 lines. You asked for at most 4."
  })

  expect tab.texts(css(".finding .link")) == ["See it at 320 px", "See it at 1419 px"]
  enter(tab, "Heading lines", "5")
  expect marks(tab).is_empty() and tab.count(css(".all-clear")) == 1
}

test "a line can end after a hyphen or a Chinese character, but not at a no-break space" {
  tab = open_article("# Getting\u{a0}Started")
  expect marks(tab) == misfits_at(["320–445", "1219–1440"])
  for text in [
    "# Self-Documenting Code",
    "# Getting Started",
    "# 流动字号让标题在每一种屏幕上都合适",
    "Antidisestablishmentarianismantidisestablishmentarianism is no heading.",
  ] {
    paste_anywhere(tab, text)
    expect marks(tab).is_empty() and tab.count(css(".all-clear")) == 1
  }
}

test "headings are measured again in a new heading font, and not in the body's"
    with Fonts = EvenFonts {} {
  tab = open_article("# Environmental Report")
  tab.type("Body font", "Monospace")
  expect tab.count(css(".misfit .mark")) == 0
  tab.type("Heading font", "Monospace")
  expect tab.name_of(css(".misfit .mark")) == "Headings don’t fit at 320–380 px"
}

test "a word that fits nowhere gets advice, and no remedy" {
  tab = open_article("# {"x".repeat(80)}")
  expect marks(tab) == misfits_at(["320–1440"])
  expect tab.texts(css(".finding button")) == ["See it at 1440 px"]
  expect tab.texts(css(".finding small"))
    == ["Try shorter words or headings, a narrower font, or a wider column."]
}

fn tinted_at(tab: BrowserTab, width: Int) -> List<Text> {
  enter(tab, "Screen width in pixels", "{width}")
  tab.texts(css(".block.misfit p"))
}

test "the preview tints just the headings that don't fit at its width, even beyond the range" {
  tab = open_article("# Environmental Report\n\nEnvironmental.\n\n## Environmental\n\n# Hello")
  expect marks(tab) == misfits_at(["320–380"])
  expect tinted_at(tab, 380) == ["Environmental Report"]
  expect tinted_at(tab, 381).is_empty()
  expect tinted_at(tab, 250) == ["Environmental Report", "Environmental"]
  paste_anywhere(tab, "Words.\n\n{council}\n\n# Hello")
  expect tinted_at(tab, 412) == [council[2..]] and tinted_at(tab, 413).is_empty()
}

const deep_heading = "# Hello\n\n{"Some words.\n\n".repeat(50)}###### Antidisestablishmentarianism"

fn is_in_view(tab: BrowserTab, target: Str) -> Bool {
  (stage, box) = (tab.bounding_box(css("#stage")), tab.bounding_box(css(target)))
  stage.y <= box.y and box.y + box.height <= stage.y + stage.height
}

test "a level that isn't compared counts too, and See it brings its heading into view" {
  set_time_limit(120s)
  (window, first_tab) = each((1600, "Preview"), (1600, "Table"), (360, "Findings"))
  tab = open_article(deep_heading)
  tab.resize(window, 800)
  expect marks(tab) == misfits_at(["320–326"]) and not is_in_view(tab, "[data-role=h6].block")
  tab.click(first_tab)
  expect tab.texts(css(".finding p"))
    == ["At 320 px, “Antidisestablishmentarianism” in an H6 is 5.6 px wider than the column."]
  tab.click("See it at 320 px")
  expect is_in_view(tab, ".block.misfit[data-role=h6]")
}

test "See it finds a heading at the article's end, in a preview that has yet to be scaled" {
  set_time_limit(120s)
  window = each(360, 1090, 2400)
  tab = open_article("{deep_heading}\n\n{troubleshooting}")
  tab.resize(window, 800)
  tab.click(if window < 1100 { "Findings" } else { "Table" })
  tab.click("See it at 1440 px")
  wait(100ms)
  expect is_in_view(tab, ".block.misfit")
}

test "either remedy leaves just the mark that it warned of, and Undo takes it back in one go" {
  tab = open_article(troubleshooting)
  by_ratio = "Set the narrow ratio to 1.125 and the wide ratio to 1.23"
  by_steps = "Set H1 to step 3, H2 to 2, H3 to 1, H4 to 0, H5 to −1 and H6 to −2"
  expect offers(tab) == [
    by_ratio,
    "Would bring on: Headings collapse at 320–503 px",
    by_steps,
    "Would bring on: Held at the minimum at 320–907 px",
  ]
  apply(tab, by_ratio)
  expect ratios(tab) == "1.125 1.23" and steps(tab) == "5 4 3 2 1 0 0 -1"
  expect marks(tab) == ["Headings collapse at 320–503 px"]
  tab.click("Undo")
  expect marks(tab) == misfits_at(["320–445", "1219–1440"])
  apply(tab, by_steps)
  expect ratios(tab) == "1.2 1.25" and steps(tab) == "3 2 1 0 -1 -2 0 -1"
  expect marks(tab) == ["Held at the minimum at 320–907 px"]
  tab.click("Undo")
  expect marks(tab) == misfits_at(["320–445", "1219–1440"]) and tab.is_disabled("Undo")
}

test "a remedy leaves alone the screen, or the levels, that it needn't change" {
  tab = open_article("# Environmental Report")
  expect offers(tab) == [
    "Set the narrow ratio to 1.16",
    "Set H1 to step 4, H2 to 3, H3 to 2, H4 to 1, H5 to 0 and H6 to −1",
  ]
  apply(tab, "Set the narrow ratio to 1.16")
  expect ratios(tab) == "1.16 1.25" and marks(tab).is_empty()

  steep = Design { ..settled, steps: Steps { h1: 6, h2: 3, h3: 2, h4: 1, h5: 0, h6: 0 } }
  tab.store(:local, "design", json.encode(steep))
  expect marks(tab) == misfits_at(["320–470", "1031–1440"])
  apply(tab, "Set H1 to step 4")
  expect steps(tab) == "4 3 2 1 0 0 0 -1"
}

test "no ratio mends a heading on step 0, but a lower step does" {
  tab = open_article(deep_heading)
  expect offers(tab) == ["Set H6 to step −1"] and tab.count(css(".finding > small")) == 0
  apply(tab, "Set H6 to step −1")
  expect steps(tab) == "5 4 3 2 1 -1 0 -1" and marks(tab).is_empty()
}

test "the remedies for a collapse and for long lines warn of headings that wouldn't fit" {
  tab = open_article("# Troubleshooting", chosen: Design {})
  (by_ratio, by_column) = ("Set the narrow ratio to 1.15", "Set the column to 580 px")
  expect tab.count(css(".lane.misfit .mark")) == 0
  expect offers(tab, kind: :collapse)
    == [by_ratio, "Would bring on: Headings don’t fit at 320–357 px"]
  expect offers(tab, kind: :long_lines)
    == [by_column, "Would bring on: Headings don’t fit at 1365–1440 px"]
  for (label, span) in [(by_ratio, "320–357"), (by_column, "1365–1440")] {
    tab.click(label)
    expect [tab.name_of(css(".misfit .mark"))] == misfits_at([span])
    tab.click("Undo")
  }

  paste_anywhere(tab, "# Hello")
  expect offers(tab, kind: :collapse) == [by_ratio]
    and offers(tab, kind: :long_lines) == [by_column]
}

test "a warning leaves out the widths that are marked already" {
  // The word takes 10.2 em, so it overruns 660 px once an H1 is larger than 64.7 px.
  tab = open_article("# Troubleshootings!", chosen: Design {})
  expect tab.name_of(css(".misfit .mark")) == "Headings don’t fit at 1372–1440 px"
  expect offers(tab, kind: :collapse)[1]
    == "Would bring on: Headings don’t fit at 320–418 px and 1358–1371 px"
  expect offers(tab, kind: :long_lines)[1] == "Would bring on: Headings don’t fit at 1151–1371 px"
}

test "the button that raises Levels compared has no warning" {
  tab = open_article(deep_heading, chosen: Design { ..settled, steps: Steps { h5: 0 } })
  expect tab.texts(css(".uncompared > :not(p)")) == ["Set Levels compared to 6"]
}

test "on a phone, the findings fit, and the needle's number is clear of the lanes" {
  tab = open_article(each(troubleshooting, "# {"x".repeat(80)}"))
  tab.resize(320, 740)
  tab.click("Findings")
  expect tab.count(css(".finding.misfit")) > 0 and not tab.overflows_horizontally(css(".panel"))
  number = tab.bounding_box(css(".needle span"))
  expect number.y + number.height <= tab.bounding_boxes(css(".lane"))[0].y
}
