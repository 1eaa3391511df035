import test_tabs { css, role }
import ../rules/examples { plain }
import ../state/fonts { Fonts }
import ./driving { EvenFonts, enter, open_with }

with test_tabs, Fonts = EvenFonts {}

test "a base and a ratio can be typed, slid or named, and are kept after a reload" {
  tab = open_with(plain)
  enter(tab, "Narrow base", "10")
  tab.type("Narrow ratio slider", "2")
  tab.type("Wide ratio by name", "Minor third")
  tab.reload()
  expect tab.value("Wide ratio") == "1.2"
  expect tab.texts(css(".step-field small")) == [
    "320 → 49.77", "160 → 41.47", "80 → 34.56", "40 → 28.8", "20 → 24", "12 → 20", "12 → 20",
    "12 → 16.67",
  ]
}

test "a heading that's slid past another takes it along" {
  tab = open_with(plain)
  tab.type("H3 step", "6")
  expect tab.texts(css(".step-field b")) == ["6", "6", "6", "2", "1", "0", "0", "-1"]
}

test "a mistake is explained and changes nothing, and its message goes once it's mended" {
  tab = open_with(plain)
  enter(tab, "Narrow ratio", "0.9")
  expect tab.texts(css(".number-field small")) == ["Enter a number from 1 to 2."]
  expect tab.value("Narrow ratio") == "1.25"
  tab.type("Narrow ratio by name", "Golden ratio")
  enter(tab, "Narrow width", "1200")
  expect tab.texts(css(".number-field small"))
    == ["The narrow screen has to be narrower than the wide one."]
}

test "the ruler follows the range" {
  tab = open_with(plain)
  enter(tab, "Wide width", "560")
  expect tab.texts(css(".ticks span")).last() == "560" and tab.count(css(".needle.outside")) == 1
  enter(tab, "Wide width", "2000")
  expect tab.value("Ruler") == "768"
}

test "a wider body font shortens the lines, and a wider heading font doesn't" {
  tab = open_with(plain)
  enter(tab, "Longest line", "75")
  tab.type("Heading font", "Monospace")
  expect tab.count(css(".long_lines .mark")) == 1
  tab.type("Body font", "Monospace")
  expect tab.count(css(".long_lines .mark")) == 0
}

test "with the grid on, every block that's drawn starts and ends on a grid line" {
  tab = open_with(plain)
  tab.click("Actual size")
  enter(tab, "Grid unit", "7")
  for is_on in [true, false] {
    boxes = tab.bounding_boxes(css(".block"))
    expect boxes.all(box => (box.y - boxes[0].y) % 7.0 == 0.0 and box.height % 7.0 == 0.0) == is_on
    tab.click("Baseline grid")
  }
}

test "Heading lines takes a whole number from 1 to 10, and can be undone" {
  tab = open_with(plain)
  expect tab.value("Heading lines") == "4"
  for taken in ["1", "10"] {
    enter(tab, "Heading lines", taken)
    expect tab.value("Heading lines") == taken and tab.count(css(".number-field small")) == 0
  }

  out_of_range = "Enter a number from 1 to 10."
  for (refused, why) in [
    ("0", out_of_range),
    ("11", out_of_range),
    ("2.5", "Enter a whole number."),
  ] {
    enter(tab, "Heading lines", refused)
    expect tab.texts(css(".number-field small")) == [why] and tab.value("Heading lines") == "10"
  }

  tab.click("Undo")
  expect tab.value("Heading lines") == "1"
}
