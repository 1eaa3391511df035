import test_tabs { css, wait }
import ../rules/design { Design, Limits }
import ../rules/examples { plain }
import ../state/fonts { Fonts }
import ./driving { EvenFonts, open_with }

with test_tabs, Fonts = EvenFonts {}

test "a mark lies over the widths that it's about" {
  tab = open_with(Design { ..plain, limits: Limits { longest_line: 75 } })
  expect tab.count(css(".mark")) == 1
  expect tab.name_of(css(".long_lines .mark")) == "Lines run long at 707–989 px"
  (ruler, mark) = (tab.bounding_box("Ruler"), tab.bounding_box(css(".mark")))
  expect (400.0 + 800.0 * (mark.x - ruler.x) / ruler.width).round() == 707.0
  expect (800.0 * mark.width / ruler.width).round() == 282.0
}

test "a press on the ruler previews that width, and the keys move on from it" {
  tab = open_with(plain)
  ruler = tab.bounding_box("Ruler")
  tab.point_at("Ruler", ruler.width / 2.0, 20.0)
  tab.pointer_down()
  tab.pointer_up()
  expect tab.value("Screen width in pixels") == "800"
  tab.press("right")
  expect tab.texts(css(".needle")) == ["801"]
}

test "each curve is drawn from its own sizes" {
  // The chart runs from 151.88 × 1.08 down to 12.8 / 1.08, and the body from 16 to 20.
  tab = open_with(plain)
  body = tab.attribute(css("polyline[data-role=body]"), "points") else ""
  expect body.starts_with("0.00,88.58 ") and body.ends_with(" 100.00,80.09")
}

test "the gap between each collapsed pair is shaded" {
  expect open_with(plain).count(css("polygon.collapse")) == 0
  expect open_with(Design {}).count(css("polygon.collapse")) == 3
}

test "a sweep crosses the range in eight seconds, and ends" {
  tab = open_with(plain)
  tab.set_frame_rate(4)
  tab.click("Sweep")
  wait(4s)
  expect 750 <= (tab.value("Ruler").to_int() else 0) <= 800
  wait(5s)
  expect tab.value("Ruler") == "1200" and tab.is_visible("Sweep")
}

test "a sweep gives way to whoever stops it or chooses a width" {
  tab = open_with(plain)
  tab.set_frame_rate(4)
  tab.click("Sweep")
  wait(1s)
  tab.click(each("Stop", "Tablet", "Screen width in pixels"))
  stopped_at = tab.value("Ruler")
  wait(2s)
  expect tab.value("Ruler") == stopped_at
}
