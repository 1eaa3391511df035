import test_tabs { css, open_blank_tab, open_tab }
import ./views/driving { EvenFonts }

with test_tabs, Fonts = EvenFonts {}

test "on a phone, every tab fits, and a finding leads back to the preview" {
  tab = open_blank_tab()
  tab.resize(360, 740)
  tab.visit("/")
  expect tab.value("Ruler") == "360"
  for name in ["Preview", "Article", "Table", "CSS", "Settings", "Findings"] {
    tab.click(name)
    expect not tab.overflows_horizontally(css("html"))
  }

  tab.click("See it at 320 px")
  expect tab.name_of(css(".desk")) == "The article at 320 px"
}

test "a window that grows moves the settings from their tab to the side" {
  tab = open_tab("/")
  tab.resize(800, 900)
  tab.click("Settings")
  tab.resize(1400, 900)
  expect tab.count("Narrow base") == 1 and tab.is_visible(css(".sheet"))
}

test "a saved design that breaks a rule gives way to the default" {
  tab = open_blank_tab()
  tab.store(:local, "design", `{"steps":{"h1":0}}`)
  tab.visit("/")
  expect tab.value("H1 step") == "5"
}

test "random use never breaks the page" {
  set_time_limit(120s)
  open_tab("/").run_random_steps(120)
}
