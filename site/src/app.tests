import test_tabs { css, open_blank_tab, open_tab }
import ./rules/examples { largest, smallest }
import ./views/driving { EvenFonts, open_with, table_rows }

with test_tabs, Fonts = EvenFonts {}

test "on a phone, every tab fits, and a finding leads back to the preview" {
  tab = open_blank_tab()
  tab.resize(360, 740)
  tab.visit("/")
  expect tab.value("Ruler") == "360"
  for name in ["Preview", "Article", "Table", "CSS", "Settings", "Findings"] {
    tab.click(name)
    expect not tab.overflows_horizontally(css("html"))
  }

  tab.click("See it at 320 px")
  expect tab.name_of(css(".desk")) == "The article at 320 px"
}

test "a window that grows moves the settings from their tab to the side" {
  tab = open_tab("/")
  tab.resize(800, 900)
  tab.click("Settings")
  tab.resize(1400, 900)
  expect tab.count("Narrow base") == 1 and tab.is_visible(css(".sheet"))
}

test "a saved design that breaks a rule gives way to the default" {
  tab = open_blank_tab()
  tab.store(:local, "design", `{"steps":{"h1":0}}`)
  tab.visit("/")
  expect tab.value("H1 step") == "5"
}

// The proofs are about the rules. This runs the views too, as JavaScript.
test "the largest and the smallest designs show in every tab" {
  (saved, size, line_height) = each((largest, "10240", "25600"), (smallest, "6", "8"))
  tab = open_with(saved)
  expect tab.texts(css(".tag"))[0] == "H1 {size}"
  expect tab.texts(css(".measures"))[0] == "{size} / {line_height}"
  expect tab.has_text(css(".finding.collapse"), "H1 is the same size as H2.")
  expect tab.count(css("polyline[data-role]")) == 8
  tab.click("Table")
  tab.click("This width")
  expect table_rows(tab)[0].split_text(" | ").list()[2..4] == [size, line_height]
  tab.click("CSS")
  expect tab.has_text(css(".handout"), "from {size}px to {size}px.")
}

test "random use never breaks the page" {
  set_time_limit(120s)
  open_tab("/").run_random_steps(120)
}
