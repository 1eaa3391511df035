import test_tabs { css, open_blank_tab, open_tab }
import ./rules/examples { largest, smallest }
import ./views/driving { EvenFonts, open_fresh, open_with, paste_anywhere, table_rows }

with test_tabs, Fonts = EvenFonts {}

test "the example in README.md runs as it's shown" {
  tab = open_fresh()
  paragraph = "Walk out an hour before low water, and come back when the gulls do."
  paste_anywhere(tab, "# Low Tide\n\n## When to go\n\n{paragraph}\n")
  expect tab.name_of(css(".collapse .mark")) == "Headings collapse at 320–574 px"
  tab.click("See it at 320 px")
  expect tab.texts(css(".tag")) == ["H1 27.38", "H2 24.89", "Body 17"]
  tab.click("Set the narrow ratio to 1.15")
  expect tab.count(css(".collapse .mark")) == 0
  expect tab.texts(css(".tag")) == ["H1 34.19", "H2 29.73", "Body 17"]
  expect table_rows(tab)[0] == "H1 | 5 | 34.19 → 67.14 | 40 → 76 | 44 → 84 | 16 → 32"
  tab.click("CSS")
  tab.click("Download CSS")
  expect tab.downloads()[0].text().contains("""
    .article h1 \{
      /* H1 is step 5, from 34.19px to 67.14px. */
      --size: calc(2.136875rem + 2.059375 * var(--fluid));
    """)
}

test "on a phone, every tab fits, and a finding leads back to the preview" {
  tab = open_blank_tab()
  tab.resize(360, 740)
  tab.visit("/")
  expect tab.value("Ruler") == "360"
  for name in ["Preview", "Article", "Table", "CSS", "Settings", "Findings"] {
    tab.click(name)
    expect not tab.overflows_horizontally(css("html"))
  }

  tab.click("See it at 320 px")
  expect tab.name_of(css(".desk")) == "The article at 320 px"
}

test "a window that grows moves the settings from their tab to the side" {
  tab = open_tab("/")
  tab.resize(800, 900)
  tab.click("Settings")
  tab.resize(1400, 900)
  expect tab.count("Narrow base") == 1 and tab.is_visible(css(".sheet"))
}

test "a saved design that breaks a rule gives way to the default" {
  tab = open_blank_tab()
  tab.store(:local, "design", `{"steps":{"h1":0}}`)
  tab.visit("/")
  expect tab.value("H1 step") == "5"
}

// The proofs are about the rules. This runs the views too, as JavaScript.
test "the largest and the smallest designs show in every tab" {
  (saved, size, line_height) = each((largest, "10240", "25600"), (smallest, "6", "8"))
  tab = open_with(saved)
  expect tab.texts(css(".tag"))[0] == "H1 {size}"
  expect tab.texts(css(".measures"))[0] == "{size} / {line_height}"
  expect tab.has_text(css(".finding.collapse"), "H1 is the same size as H2.")
  expect tab.count(css("polyline[data-role]")) == 8
  tab.click("Table")
  tab.click("This width")
  expect table_rows(tab)[0].split_text(" | ").list()[2..4] == [size, line_height]
  tab.click("CSS")
  expect tab.has_text(css(".handout"), "from {size}px to {size}px.")
}

test "random use never breaks the page" {
  set_time_limit(120s)
  open_tab("/").run_random_steps(120)
}
