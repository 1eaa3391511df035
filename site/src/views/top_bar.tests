import test_tabs { open_tab }
import ../rules/examples { plain }
import ../state/fonts { Fonts }
import ./driving { EvenFonts, enter, open_with }

with test_tabs, Fonts = EvenFonts {}

test "a preset can be undone and redone, and choosing it twice is one step" {
  tab = open_with(plain)
  for _ in 0..2 {
    tab.click("Presets")
    tab.click("Poster")
  }

  expect tab.value("Wide width") == "1920"
  tab.press("ctrl+z")
  expect tab.value("Wide width") == "1200" and tab.is_disabled("Undo")
  tab.press("ctrl+shift+z")
  expect tab.value("Wide width") == "1920" and tab.is_disabled("Redo")
}

test "each drag of a slider is one step" {
  tab = open_with(plain)
  slider = each("Wide ratio slider", "H1 step")
  var stops: List<Text> = []
  for end in [10.0, 90.0] {
    stops.push(tab.value(slider))
    tab.point_at(slider, 40.0, 10.0)
    tab.pointer_down()
    tab.point_at(slider, 60.0, 10.0)
    tab.point_at(slider, end, 10.0)
    tab.pointer_up()
  }

  for stop in reverse stops {
    tab.click("Undo")
    expect tab.value(slider) == stop
  }

  expect tab.is_disabled("Undo")
}

test "Undo can't erase what another tab has done" {
  tab = open_with(plain)
  enter(tab, "Wide base", "21")
  other = open_tab("/")
  enter(other, "Narrow base", "15")
  expect tab.value("Narrow base") == "15" and tab.value("Wide base") == "21"
  expect tab.is_disabled("Undo")
}

test "a tab that slept through another's work doesn't write over it" {
  tab = open_with(plain)
  tab.hide()
  tab.store(:local, "design", `{"minimum":20}`, is_heard: false)
  tab.store(:local, "article", `"# Tides"`, is_heard: false)
  tab.show()
  enter(tab, "Side margins", "3")
  tab.click("Article")
  expect tab.value("Minimum size") == "20" and tab.value("Your article") == "# Tides"
}

test "coming back to a tab keeps its Undo, and any work that couldn't be saved" {
  tab = open_with(plain)
  tab.set_storage_full(each(false, true))
  enter(tab, "Side margins", "3")
  tab.click("Article")
  tab.type("Your article", "# Tides")
  tab.hide()
  tab.show()
  expect tab.value("Side margins") == "3" and tab.value("Your article") == "# Tides"
  expect tab.is_enabled("Undo")
}
