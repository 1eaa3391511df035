// Headings that don't fit, from the ruler to their remedies.
import test_tabs { BrowserTab, css, wait }
import ../rules/design { Design }
import ../rules/examples { settled }
import ../rules/trouble { Trouble }
import ../state/fonts { Fonts }
import ./driving { EvenFonts, enter, open_with }

with test_tabs, Fonts = EvenFonts { regular: 0.4, bold: 0.6 }

const troubleshooting = "# Troubleshooting Your Connection"
const council = "# Council Approves New Plan for the Old Waterfront"

fn open_article(text: Str, chosen: Design = settled) -> BrowserTab {
  tab = open_with(chosen)
  tab.paste(css("h1"), text)
  tab
}

// What each of the ruler's marks is called.
fn marks(tab: BrowserTab) -> List<Text> {
  Trouble.all.flat_map(kind => {
    lane = ".lane.{kind.name}"
    List.filled_by(
      tab.count(css("{lane} .mark")),
      i => tab.name_of(css("{lane} :nth-child({i + 2})")),
    )
  })
}

fn misfits_at(spans: [Str]) -> List<Text> { spans.map(span => "Headings don’t fit at {span} px") }

test "a word that's wider than the column is marked, and quoted where it overruns the most" {
  tab = open_article(troubleshooting)
  expect marks(tab) == misfits_at(["320–445", "1219–1440"])
  expect tab.count(css(".lane.misfit .mark")) == 2
  expect tab.texts(css(".finding p")) == [
    "At 320 px, “Troubleshooting” in an H1 is 100.7 px wider than the column.",
    "At 1440 px, “Troubleshooting” in an H1 is 44.26 px wider than the column.",
  ]
  tab.click("See it at 1440 px")
  expect tab.value("Ruler") == "1440"
}

test "a heading that takes too many lines is marked, until Heading lines allows them" {
  tab = open_article(council)
  expect marks(tab) == misfits_at(["320–412", "1419–1440"])
  expect tab.texts(css(".finding p")) == [320, 1419].map(width => {
    "At {width} px, the H1 “{council[2..]}” takes 5 lines. You asked for at most 4."
  })

  expect tab.texts(css(".finding .link")) == ["See it at 320 px", "See it at 1419 px"]
  enter(tab, "Heading lines", "5")
  expect marks(tab).is_empty() and tab.count(css(".all-clear")) == 1
}

test "a line can end after a hyphen or a Chinese character, but not at a no-break space" {
  tab = open_article("# Getting\u{a0}Started")
  expect marks(tab) == misfits_at(["320–445", "1219–1440"])
  for text in [
    "# Self-Documenting Code",
    "# Getting Started",
    "# 流动字号让标题在每一种屏幕上都合适",
    "Antidisestablishmentarianismantidisestablishmentarianism is no heading.",
  ] {
    tab.paste(css("h1"), text)
    expect marks(tab).is_empty() and tab.count(css(".all-clear")) == 1
  }
}

test "headings are measured again in a new heading font, and not in the body's"
    with Fonts = EvenFonts {} {
  tab = open_article("# Environmental Report")
  tab.type("Body font", "Monospace")
  expect tab.count(css(".misfit .mark")) == 0
  tab.type("Heading font", "Monospace")
  expect tab.name_of(css(".misfit .mark")) == "Headings don’t fit at 320–380 px"
}

test "a word that fits nowhere gets advice, and no remedy" {
  tab = open_article("# {"x".repeat(80)}")
  expect marks(tab) == misfits_at(["320–1440"])
  expect tab.texts(css(".finding button")) == ["See it at 1440 px"]
  expect tab.texts(css(".finding small"))
    == ["Try shorter words or headings, a narrower font, or a wider column."]
}

fn tinted_at(tab: BrowserTab, width: Int) -> List<Text> {
  enter(tab, "Screen width in pixels", "{width}")
  tab.texts(css(".block.misfit p"))
}

test "the preview tints just the headings that don't fit at its width, even beyond the range" {
  tab = open_article("# Environmental Report\n\nEnvironmental.\n\n## Environmental\n\n# Hello")
  expect marks(tab) == misfits_at(["320–380"])
  expect tinted_at(tab, 380) == ["Environmental Report"]
  expect tinted_at(tab, 381).is_empty()
  expect tinted_at(tab, 250) == ["Environmental Report", "Environmental"]
  tab.paste(css("h1"), "Words.\n\n{council}\n\n# Hello")
  expect tinted_at(tab, 412) == [council[2..]] and tinted_at(tab, 413).is_empty()
}

const deep_heading = "# Hello\n\n{"Some words.\n\n".repeat(50)}###### Antidisestablishmentarianism"

fn is_in_view(tab: BrowserTab, target: Str) -> Bool {
  (stage, box) = (tab.bounding_box(css("#stage")), tab.bounding_box(css(target)))
  stage.y <= box.y and box.y + box.height <= stage.y + stage.height
}

test "a level that isn't compared counts too, and See it brings its heading into view" {
  (window, first_tab) = each((1600, "Preview"), (1600, "Table"), (360, "Findings"))
  tab = open_article(deep_heading)
  tab.resize(window, 800)
  expect marks(tab) == misfits_at(["320–326"]) and not is_in_view(tab, "[data-role=h6].block")
  tab.click(first_tab)
  expect tab.texts(css(".finding p"))
    == ["At 320 px, “Antidisestablishmentarianism” in an H6 is 5.6 px wider than the column."]
  tab.click("See it at 320 px")
  expect is_in_view(tab, ".block.misfit[data-role=h6]")
}

test "See it finds a heading at the article's end, in a preview that has yet to be scaled" {
  window = each(360, 1090, 2400)
  tab = open_article("{deep_heading}\n\n{troubleshooting}")
  tab.resize(window, 800)
  tab.click(if window < 1100 { "Findings" } else { "Table" })
  tab.click("See it at 1440 px")
  wait(100ms)
  expect is_in_view(tab, ".block.misfit")
}
