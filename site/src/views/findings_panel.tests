import test_tabs { BrowserTab, css }
import ../rules/design { Design, Limits, Screen }
import ../rules/examples { plain }
import ../rules/roles { Steps }
import ../state/fonts { Fonts }
import ./driving { EvenFonts, enter, open_fresh, open_with, paste_anywhere, steps }

with test_tabs, Fonts = EvenFonts {}

const no_trouble = "No trouble at any width in this range."
const all_clear = "{no_trouble} H1 to H4 were compared."

test "each finding says where it's worst, and can take the preview there" {
  limits = Limits { contrast: 30, longest_line: 75, shortest_line: 46 }
  tab = open_with(Design { ..plain, minimum: 13, limits })
  expect tab.texts(css(".finding p")) == [
    "At 400 px, H2 is only 24.9% larger than H3. You asked for a gap of 30%.",
    "At 750 px, a line holds about 80 characters. You asked for at most 75.",
    "At 400 px, a line holds about 45 characters. You asked for at least 46.",
    "At 400 px, Caption would be 12.8 px, so it’s held at 13.",
  ]
  expect not tab.is_visible(all_clear)
  tab.click("See it at 750 px")
  expect tab.texts(css(".line-length.long_lines")) == ["About 80 characters to a line"]
}

test "headings that the minimum makes equal are found" {
  tab = open_with(plain)
  expect tab.is_visible(all_clear)
  enter(tab, "Minimum size", "32")
  expect tab.has_text(css(".finding.collapse"), "At 400 px, H3 is the same size as H4.")
}

test "the ladder has the sizes, line heights and gaps at the previewed width" {
  tab = open_with(plain)
  tab.type("Ruler", "800")
  expect tab.texts(css(".measures")) == [
    "100.36 / 116", "70.16 / 80", "49.38 / 56", "35 / 40", "25 / 28", "18 / 20", "18 / 28",
    "13.07 / 20",
  ]
  expect tab.texts(css(".gap")) == ["+43.0%", "+42.0%", "+41.0%"]
}

test "the preview marks the headings that collapse, and the part of each line that's too long" {
  tab = open_with(Design { ..plain, limits: Limits { contrast: 42, longest_line: 75 } })
  tab.type("Ruler", "800")
  expect tab.texts(css(".tag.collapse")) == ["H3 49.38", "H4 35", "H3 49.38", "H4 35"]

  // The column is 720 px wide, and 75 characters take 675.
  tab.click("Actual size")
  expect tab.bounding_boxes(css(".overrun"))[0].width == 45.0
  tab.type("Ruler", "1200")
  expect tab.count(css(".tag.collapse, .overrun")) == 0
}

test "each remedy does what it says, and a double click applies only one" {
  tab = open_with(Design { ..plain, limits: Limits { contrast: 30, longest_line: 75 } })
  tab.double_click("Set the narrow ratio to 1.3")
  expect tab.value("Narrow ratio") == "1.3" and tab.texts(css(".finding h3")) == ["Lines run long"]

  // Lines first run long at 707 px, where 75 characters take 657.6.
  tab.click("Set the column to 650 px")
  expect tab.value("Widest column") == "650" and tab.is_visible(all_clear)
  tab.click("Undo")
  expect tab.texts(css(".finding header span")) == ["707–989 px"]
}

test "the remedy for two headings on one step moves them apart, and raises the ratio too" {
  tab = open_fresh()
  tab.type("H4 step", "3")
  label = "Set the headings on separate steps and the narrow ratio to 1.15"
  expect tab.texts(css(".finding.collapse .remedy")) == [label]
  tab.click(label)
  expect steps(tab) == "6 5 4 3 1 0 0 -1" and tab.count(css(".lane.collapse .mark")) == 0
}

fn paste_headings(tab: BrowserTab, levels: [Int]) {
  paste_anywhere(tab, levels.map(level => "{"#".repeat(level)} Tides").join("\n"))
}

test "the all-clear owns up to the headings that it didn't compare, and a button compares them" {
  tab = open_with(Design {
    narrow: Screen { width: 320, base: 17, ratio: 1.2 },
    steps: Steps { h5: 2, h6: 2 },
    widest_column: 560,
  })

  paste_headings(tab, [1, 2, 3, 4, 5, 6])
  expect tab.texts(css(".uncompared p")) == ["Your article’s H5 and H6 weren’t compared."]
  expect tab.has_text(css(".all-clear"), "H1 to H4 were compared.")
  tab.click("Set Levels compared to 6")
  expect tab.value("Levels compared") == "6" and tab.count(css(".all-clear, .uncompared")) == 0
  expect tab.name_of(css(".mark")) == "Headings collapse at 320–1440 px"
  tab.click("Undo")
  expect tab.value("Levels compared") == "4"

  paste_headings(tab, [1, 2, 3, 4])
  expect tab.count(css(".uncompared")) == 0
  paste_headings(tab, [1, 2, 3, 4, 5])
  expect tab.texts(css(".uncompared p")) == ["Your article’s H5 wasn’t compared."]
  tab.click("Set Levels compared to 5")
  expect tab.value("Levels compared") == "5"
}

test "each of the article's levels is compared or named, with other trouble or without" {
  set_time_limit(120s)
  minimum = each(plain.minimum, 13)
  tab = open_with(Design { ..plain, minimum })
  for levels in [List<Int>(), [1], [3, 2], [6, 1], [4, 5, 4, 3], [6, 5, 4, 3, 2, 1]] {
    paste_anywhere(tab, "Words.")
    paste_headings(tab, levels)
    for compared in 2..=6 {
      enter(tab, "Levels compared", "{compared}")
      notice = tab.texts(css(".uncompared")).join("")
      for level in 1..=6 {
        expect notice.contains("H{level}") == (level > compared and levels.has(level))
      }

      expect notice.is_empty() or notice.ends_with("Set Levels compared to {levels.max() else 0}")
      expect tab.texts(css(".all-clear"))
        == if minimum == 13 { [] } else { ["{no_trouble} H1 to H{compared} were compared."] }
    }
  }
}
