import test_tabs { css }
import ../rules/design { Design }
import ../rules/examples
import ./driving { open_fresh, open_with, paste_anywhere }

with test_tabs

test "the article is set at the chosen width" {
  tab = open_fresh()
  tab.type("Screen width in pixels", "320")
  tab.press("enter")
  expect tab.texts(css(".tag"))[..5] == ["H1 27.38", "H2 24.89", "Body 17", "H3 22.63", "H4 20.57"]
  expect tab.bounding_box(css(".sheet")).width == 320.0
  expect tab.bounding_box(css("article")).width == 280.0

  // This heading has one line, and 22.63 × 1.15 is 26.02, which snaps to 28.
  expect tab.bounding_box(css("p", text: "Sizes are signposts")).height == 28.0
}

test "a width that's too small or too large goes to the nearest that can be shown" {
  tab = open_fresh()
  for (typed, shown) in [("5", "200"), ("99999", "3840")] {
    tab.type("Screen width in pixels", typed)
    tab.press("enter")
    expect tab.value("Screen width in pixels") == shown
  }
}

test "a wide screen is scaled to fit, unless its actual size is asked for" {
  tab = open_fresh()
  tab.click("Desktop")
  expect tab.bounding_box(css(".sheet")).width < tab.bounding_box(css("#stage")).width
  tab.click("Actual size")
  expect tab.bounding_box(css(".sheet")).width == 1920.0
  expect tab.texts(css("#zoom")) == ["1920 px, shown at 100%"]
}

test "the sheet's edge can be dragged, and Escape takes the drag back" {
  tab = open_fresh()
  tab.click("Phone")
  tab.point_at("Edge of the screen", 8.0, 100.0)
  tab.pointer_down()
  tab.point_at("Edge of the screen", 58.0, 100.0)
  expect tab.value("Screen width in pixels") == "460"
  tab.press("escape")
  tab.pointer_up()
  expect tab.value("Screen width in pixels") == "360"
}

test "each block gets its own role's font, size and spacing" {
  tab = open_with(examples.plain)
  tab.type("Ruler", "600")
  heading = tab.attribute(css("article > :nth-child(5)"), "style") else ""
  for part in [
    "Helvetica",
    "font-size: 30px",
    "line-height: 36px",
    "margin-top: 36px",
    "margin-bottom: 16px",
  ] {
    expect heading.contains(part)
  }

  body = tab.attribute(css("article > :nth-child(3)"), "style") else ""
  for part in ["Charter", "font-size: 17px", "line-height: 24px", "margin-top: 0px"] {
    expect body.contains(part)
  }
}

test "the length that's given for a line is the length that the browser sets" {
  tab = open_with(examples.plain)
  tab.type("Ruler", "800")
  tab.click("Actual size")
  for word in ["i ", "W "] {
    paste_anywhere(tab, word.repeat(3000))
    stated = tab.texts(css(".line-length"))[0].words().list()[1].to_float() else 0.0
    line_count = tab.bounding_box(css(".block")).height / 28.0

    // Lines end at whole words, and the last is only partly full.
    expect (6000.0 / line_count / stated - 1.0).abs() < 0.05
  }
}

test "nested items are indented, from text or from a web page" {
  tab = open_with(Design {})
  tab.type("Ruler", "320")
  page = "<h1>Shopping</h1><ul><li>Fruit<ul><li>Apples<ul><li>Cox</ul></ul><li>Bread</ul>"
  for html in ["", page] {
    paste_anywhere(tab, "# Shopping\n\n- Fruit\n  - Apples\n    - Cox\n- Bread", html: html)

    // An item's box holds its marker too, which takes 27.2 px.
    expect tab.bounding_boxes(css(".item")).map(box => (box.width - 27.2).to_fixed(1))
      == ["252.8", "225.6", "198.4", "252.8"]
  }
}

test "Grid lines rules the preview only while the grid is on, and stays ticked meanwhile" {
  tab = open_fresh()
  ruled = css(".sheet.ruled")
  expect tab.count(ruled) == 0
  tab.click("Grid lines")
  expect tab.count(ruled) == 1
  tab.click("Baseline grid")
  expect tab.count(ruled) == 0 and tab.is_disabled("Grid lines")
  tab.click("Baseline grid")
  expect tab.count(ruled) == 1 and tab.is_enabled("Grid lines")
}
