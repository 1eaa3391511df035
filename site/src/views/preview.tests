import test_tabs { BrowserTab, css, open_tab }

with test_tabs

fn open_preview() -> BrowserTab {
  tab = open_tab("/")
  tab.resize(1600, 900)
  tab
}

test "the article is set at the chosen width" {
  tab = open_preview()
  tab.type("Screen width in pixels", "320")
  tab.press("enter")
  expect tab.texts(css(".tag"))[..5] == ["H1 27.38", "H2 24.89", "Body 17", "H3 22.63", "H4 20.57"]
  expect tab.bounding_box(css(".sheet")).width == 320.0
  expect tab.bounding_box(css("article")).width == 280.0

  // This heading has one line, and 22.63 × 1.15 is 26.02, which snaps to 28.
  expect tab.bounding_box(css("p", text: "Sizes are signposts")).height == 28.0
}

test "a width that's too small or too large goes to the nearest that can be shown" {
  tab = open_preview()
  for (typed, shown) in [("5", "200"), ("99999", "3840")] {
    tab.type("Screen width in pixels", typed)
    tab.press("enter")
    expect tab.value("Screen width in pixels") == shown
  }
}

test "a wide screen is scaled to fit, unless its actual size is asked for" {
  tab = open_preview()
  tab.click("Desktop")
  expect tab.bounding_box(css(".sheet")).width < tab.bounding_box(css("#stage")).width
  tab.click("Actual size")
  expect tab.bounding_box(css(".sheet")).width == 1920.0
  expect tab.texts(css("#zoom")) == ["1920 px, shown at 100%"]
}

test "the sheet's edge can be dragged, and Escape takes the drag back" {
  tab = open_preview()
  tab.click("Phone")
  tab.point_at("Edge of the screen", 8.0, 100.0)
  tab.pointer_down()
  tab.point_at("Edge of the screen", 58.0, 100.0)
  expect tab.value("Screen width in pixels") == "460"
  tab.press("escape")
  tab.pointer_up()
  expect tab.value("Screen width in pixels") == "360"
}
